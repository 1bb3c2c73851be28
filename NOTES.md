# Notes

## Open questions about the spec
None.

## Rules that must always hold
1. Nobody ends up with two values of a single-valued identifier, and two people with different
   account numbers are never made one because something weaker matches.
2. A value that I declared meaningless links nothing and is never stored or looked up, whatever blank
   characters surround it.
3. Shuffling my batch doesn't change which records are grouped together. Shuffling it, with the same
   ids, or shuffling my answers leaves the plan the same.
4. Every record that I send is decided exactly once, and I'm shown the identifiers that decided it.
5. A value that can't be shared is never given to a second entity. A merge only moves it, so it ends
   with at most one holder, or no more than it had.
6. Two rows with a value in common that can't be shared never go into different entities unless a
   stronger single-valued kind shows that those differ. Nor does a row go ahead apart from a stored
   holder of its value without such a difference. A holder doesn't count here if I struck its value,
   or if it gave the value up. Values that are withheld, given up or lent do show a difference.
7. If I store a plan and import the same batch again, with no answers and no conflict either time,
   each row with a meaningful identifier updates the entity that it went into, and adds nothing. If
   the batch is one row with a meaningful value that can't be shared, and I stored its creation or
   update, the second import has no conflict.
8. A placed row goes to the person I named or is in a conflict, never elsewhere. If every row is
   placed, only a mismatch makes a conflict. Short of a mismatch, a new person is created even if
   their rows give up every value.
9. No meaningful stored value is lost unless I struck it, and no repair has a value that I struck from
   its entity, or from one that it absorbs.
10. If a kind ignores case, changing the case of its values' letters A to Z, in a row, a stored entity
    or a strike, never changes the plan. In every rule here, those spellings are one value.

## Other rules that a user would notice
### Conflicts
- A match never replaces a single value, such as a corrected birth date, and never merges two stored
  entities, even if one of its links is stronger than the other. Each is a conflict, and so is a link
  to a stored entity that already has two single values.
- A conflict holds every record of its group, even one that would have been fine alone. So a record
  that's ambiguous by one kind holds up whatever a weaker kind links it to, even if that's everyone
  in the ambiguous match.
- Stored entities that have a value in common are left alone, unless the batch has that value too.
- Ids are sorted as text, in a decision and between decisions, so "10" comes before "2".

### Disputed values
- A value is *disputed*, and links nobody, if it has holders in several groups, its chain has a stronger
  mismatch, and it lies between two groups that each have a stored entity or a stronger single value.
- A chain doesn't go on from a group by a value that's overruled for that group. It does go on by the
  group's other values, and by that value from its other holders. What's then in no dispute links its
  holders, which may still end in `several_stored` or `several_values`.
- A group's *rivals* for a value are its other holders that have a stored entity or a stronger single
  value. The value is *overruled* for the group, which goes ahead without it, if for some stronger
  single-valued kind the group has exactly one value, at least one rival has that kind, and each
  rival either has only other values of it or is passed over. `overruled_by` is that one value, of the
  strongest such kind, and may be withheld itself.
- Every other holder of a disputed value is `ambiguous`, except one that has no rival and has a stored
  entity or a stronger single value itself, which keeps it.
- A rival is *passed over* if it has no stored entity, and no value of that kind or of a single-valued
  kind above it. It's still judged by the same rule itself.

### Answers
- Of several reasons to refuse a call, the first in this list is given: a merge into itself or into
  two others, a circle of merges, an invalid stored entity, an unknown stored id, an invalid row, an
  unknown row id, `several_values`, `placed_twice`, `strike_undone`, and a strike's `unknown_kind`, in
  the store and then in the batch.
- A struck value doesn't make its record invalid, so a value of an unranked kind can be struck. But a
  strike names an entity as it was passed, so such a value can't be struck from a survivor that lacks
  it, even if its duplicate has it.
- Merging an entity into two others is refused even if those two have one survivor.
- An entity with two single values is only refused if it's repaired, and not just for being named.
- A label is never compared with an id, so a new person may have a stored entity's id for a label.
- A row that gave a value up isn't listed in a link by it, or in a dispute between its other holders.
- An unplaced row with a given-up value that nobody has stored is `ambiguous` even if another value
  links it to one of those people, whose group is then in conflict too.
- A value is both given up and `withheld` if a placed row and an unplaced row of one group have it,
  and it's overruled for that group.
- A group with a new person and two stored entities has both `placed_apart` and `several_stored`.
