# idmatch

A Stet package that decides whether each incoming record creates, updates or conflicts with a stored
one, when it carries several exact identifiers of differing strength. You give it a policy, your
stored entities and a batch. It returns a plan, with the identifiers behind each decision, and you
do the storing.

Add it to your project with `stet add PATH/TO/THIS/FOLDER local/idmatch`, and then:

```stet
import local/idmatch { Kind, Policy, Record, resolve }

fn main() {
  // The strongest kind comes first.
  policy = Policy([
    Kind { name: "account", is_single_valued: true, meaningless: ["0000"] },
    Kind { name: "email", ignores_case: true },
    Kind { name: "phone", can_be_shared: true },
  ])

  stored = [Record("ann", [("account", "1001"), ("phone", "555-0101")])]
  batch = [
    Record("row 1", [("email", "Ann@Example.com")]),
    Record("row 2", [("account", "1001"), ("email", "ann@example.com")]),
    Record("row 3", [("account", "0000"), ("email", "di@example.com"), ("phone", "555-0101")]),
    Record("row 4", [("account", "1002"), ("account", "1003")]),
  ]

  plan = resolve(policy, stored, batch)
  for creation in plan.creations { Console.print("create {creation.identifiers}") }
  for update in plan.updates { Console.print("set {update.stored} to {update.identifiers}") }
  for conflict in plan.conflicts {
    Console.print("review {conflict.records.join(", ")}: {conflict.reasons}")
  }
}
```
```text
create [email di@example.com, phone 555-0101]
set ann to [account 1001, email ann@example.com, phone 555-0101]
review row 4: [one entity can't have account 1002 and account 1003]
```
[demo/main.stet](demo/main.stet) is a longer example, which prints the evidence too.

## Using it
- **Values are compared exactly,** unless their kind [ignores case](#ignoring-letter-case). Format
  your phone numbers first, in the lists of meaningless values too.
- **Blanks around a placeholder don't count.** A value is meaningless if it equals one that its kind
  declares, once [blank characters](#blank-characters) are taken off both ends of each. So "n/a"
  covers "n/a ". Every other value is compared and reported with its blanks, so "a" isn't "a ".
- **Ids only name records,** and are never matched. `resolve` fails with `InvalidRecord` if a list
  repeats an id, or has a value of a kind that you didn't rank.
- **You needn't load the whole store.** The entities that hold any of
  `identifiers_to_look_up(policy, batch)` give the same plan. Load all of their identifiers.
- **A plan is for the store as you passed it,** so load, resolve and save in one transaction.
- **A row that's imported alone can be imported again.** If it has a meaningful value that can't be
  shared, and you stored its creation or update, it then updates that entity and adds nothing.
- **So can a batch, if neither import has a conflict or any answers.** Each row with a meaningful
  identifier then updates the entity that it went into, and adds nothing.
- **If either import has a conflict, the second can move a row.** Even a row that's in no conflict
  itself may go into another entity, or be created again. To keep it from going elsewhere,
  [place](#answering-a-conflict) each row with the stored entity that it went into. It then updates
  that entity or is in a conflict.
- **A second import can have different conflicts,** even if the first had none. A record that was
  held may be created or updated, and one that went through may be held. So resolve a conflict's
  records again before you store them by hand.

| A plan has | With |
|-|-|
| `repairs` | Only if you give answers, as below: the `stored` entity's id, the `identifiers` to store, those `removed`, and the `absorbed` ids to delete |
| `creations` | The batch's `records`, the `identifiers` to store, the `links` that joined the records, and what's `withheld` |
| `updates` | The same, with the `stored` entity's id, and which of its identifiers are `added` |
| `conflicts` | The `records`, the `stored` entities and `links` that they're tied to, and the `reasons`. Store nothing for these |

A link is a `Match`: an identifier, with the ids of the records and stored entities that hold it.
Its text names the first five of each, and counts the rest.

## Blank characters
A value with nothing but these in it is *blank*, as an empty one is. It's meaningless for every kind,
without being declared.

| Blank characters | Their codes |
|-|-|
| Tabs and line breaks | U+0009 to U+000D, U+0085, U+2028, U+2029 |
| Spaces | U+0020, U+00A0, U+1680, U+2000 to U+200A, U+202F, U+205F, U+3000 |
| Zero-width characters | U+200B to U+200D, U+2060, U+FEFF |
| The soft hyphen | U+00AD |
| Text direction marks | U+061C, U+200E, U+200F, U+202A to U+202E, U+2066 to U+2069 |

## Ignoring letter case
Any kind may say `ignores_case: true`. Its values are then read in lower case, in rows, stored
entities and strikes, and in its list of meaningless values. So two spellings are one value: they
match, and are never a mismatch.

- **Only the letters A to Z change.** É and é stay different, and ÉA is read as Éa.
- **You must search your store without regard to case** for such a kind, since
  `identifiers_to_look_up` gives its values in lower case. An exact search for ann@example.com would
  miss a stored Ann@Example.com, and Ann would be created twice. If your database lower-cases É too,
  have it lower-case both sides of the comparison.
- **Plans and refusals give these values in lower case,** once each, and sort them that way. So an
  update or a repair respells what its entity had. That isn't listed as `added` or `removed`, and
  calls for no repair by itself.
- **Ids, labels and the names of kinds** are always compared exactly.

## Answering a conflict
Resolve the batch again with `resolve_with_answers`, and a list of what your reviewer decided:

```stet
import local/idmatch { Answer, Identifier, Kind, Policy, Record, resolve, resolve_with_answers }

fn main() {
  policy = Policy([
    Kind { name: "account", is_single_valued: true },
    Kind { name: "email" },
    Kind { name: "born", is_single_valued: true, can_be_shared: true },
  ])

  stored = [
    Record("ann", [("account", "1001"), ("born", "1990")]),
    Record("annie", [("email", "ann@example.com"), ("born", "1909")]),
  ]
  batch = [
    Record("row 1", [("account", "1001"), ("email", "ann@example.com")]),
    Record("row 2", [("born", "1990")]),
  ]

  for conflict in resolve(policy, stored, batch).conflicts {
    Console.print("review {conflict.records.join(", ")}: {conflict.reasons}")
  }

  // Annie is Ann, with a mistyped birth date. Row 2 is someone else.
  answers: List<Answer> = [
    :merge(duplicate: "annie", into: "ann"),
    :strike(:stored, "annie", Identifier("born", "1909")),
    :place("row 2", :new("Ann's twin")),
  ]

  plan = resolve_with_answers(policy, stored, batch, answers)
  for repair in plan.repairs {
    Console.print("delete {repair.absorbed}, and set {repair.stored} to {repair.identifiers}")
  }

  for creation in plan.creations { Console.print("create {creation.identifiers}") }
  for update in plan.updates { Console.print("set {update.stored} to {update.identifiers}") }
  Console.print("{plan.conflicts.size} conflicts are left")
}
```
```text
review row 1: [one entity can't have born 1909 and born 1990, more than one stored entity matches]
review row 2: [born 1990 (row 2, ann) is ambiguous]
delete ["annie"], and set ann to [account 1001, born 1990, email ann@example.com]
create [born 1990]
set ann to [account 1001, born 1990, email ann@example.com]
0 conflicts are left
```

| An answer | What it means |
|-|-|
| `:strike(source, id, value)` | This value is wrong for this `:batch` row or `:stored` entity. It's dropped from that holder alone, before anything else. If it's blank or meaningless, nothing happens. The same goes if it's absent, unless it's refused as below |
| `:merge(duplicate, into)` | These stored entities count as one, with the survivor's id and the values of both. The last entity of a chain of merges survives |
| `:place(row, person)` | This row belongs to this *person*: `:stored(id)`, or its survivor, or else `:new(label)`. The label isn't stored. A person and their rows begin as one group, even with no value in common |

- **Carry out the repairs first,** whatever becomes of the rows, which are decided against the
  repaired store. There's one for each surviving entity that lost a value or absorbed another.
- **Load the entities that the answers name,** as well as those that you look up.
- **Answers are for one call,** and aren't remembered. A repeated one counts once.
- **The call fails with `InvalidAnswer`** if the answers name a row or entity that you didn't pass,
  place one row with two people, merge an entity into itself, into two others or round a circle, or
  leave a repaired entity with two values of a single-valued kind.
- **So does a strike that would fail,** and the refusal names its row or entity and its value. It's
  `strike_undone` if the entity's survivor would still have the value, so strike it from each of the
  merged entities that has it. It's `unknown_kind` if you didn't rank the value's kind, and the row or
  entity doesn't have that value.
- **A row can add a value that's struck only from its entity.** To keep it out, strike it from both.

Every decision lists its `placed` rows. Matching goes on as below, so other rows can join a person's
group, or bring it into conflict. But:
- A placed row *gives up* a value that can't be shared if another person has it, stored or in a
  placed row. That value links the row to nobody and isn't added to its entity, but still counts in
  a mismatch. If no stored entity has it, it links nobody at all, and each unplaced row with it is
  `ambiguous`. A creation or update lists it in `given_up`, with all who hold it, unless its entity
  has it already.
- A new person counts as a stored entity when a value is disputed. A group that joins a new person
  to any other person is a conflict: `placed_apart`.
- A group with a placed row is never `ambiguous` for having only shareable values. A new person whose
  rows give up every value is still created, though no later import can find them by a value.

## How it decides
Meaningless and blank values are dropped. Then the kinds are matched one at a time, strongest first.
Records with a value in common are grouped, along chains of any length. A kind that can be shared
links nothing. Two values of a single-valued kind are a *mismatch*. A value shows a mismatch even if
it's withheld or given up, or if it's lent to an entity by a record that's in conflict.

| When | The result |
|-|-|
| A group has no stored entity, or one | A creation, or an update |
| Groups match, but mismatch on a stronger kind | They stay apart, with no conflict. The weak value is *overruled*, and `withheld` from each that doesn't already have it stored |
| A group that stays apart like that has other matches | They're followed. The mismatch behind the overruled value doesn't count against them |
| A group has a mismatch, on a kind no stronger than its link | A conflict: `several_values` |
| A group has two stored entities | A conflict: `several_stored` |
| A record leads, with equal strength, to groups that mismatch | A conflict for that record: `ambiguous`. Those groups go ahead |
| Groups that mismatch also match a stored entity that could be either | A conflict for each: `ambiguous` |
| Groups that mismatch also match a record with no stored entity, and no single value as strong | Those groups go ahead. The record is `ambiguous`, unless a kind of its own tells it from them |
| Groups dispute a weak value, and no one stronger kind tells a group from its rivals | A conflict for that group: `ambiguous` |
| A new entity would have only shareable identifiers, and matches someone | A conflict: `ambiguous` |

[NOTES.md](NOTES.md) has the finer points. Time and memory grow about in step with the input. A
million contacts against a million stored ones, with four identifiers each, took about 5 seconds
and 3 GB, input included. Each kind in the policy takes a few passes over all of the input.
Answers count as input too: a strike on each of a million entities about doubled the time.

## What's proved
`resolve` refuses its input if a list repeats an id or has a meaningful value of an unranked kind,
and never otherwise. The next three lists hold whenever it returns a plan. "The store" is the
entities that you passed. That a second import agrees with the first isn't proved.

Two values count as one only if they're the same, or their kind ignores case and they differ just in
the case of A to Z. Such a kind's values are read in lower case, so respelling one doesn't lose or
gain it, and every spelling of a meaningless one is meaningless. Other values are read as given.

A value is meaningless just if it's blank, or is one that its kind declares once the blanks are off
both ends of each. Putting blanks around a value never changes whether it's meaningless.

Some rules leave out a *contested* value, such as an email that two different accounts give. Start
from the value's holders, and follow the batch's matches of its kind or a stronger one, leaving out
kinds that can be shared. It's contested if those you reach have a mismatch on a stronger kind, even
within one record. The choice to link by such a value, withhold it or make a conflict is mostly
[only tested](#whats-only-tested).

**Of the store, once the creations and updates are carried out:**
- No entity that's created or updated has two values of a single-valued kind. One that had two
  already is left as it was.
- The records that go into an entity never mismatch each other, or what it had. So no match, weak or
  strong, overrules a mismatch.
- An entity that gains a value which can't be shared is then its only holder.
- No entity loses a meaningful identifier, though an update drops its meaningless ones.
- Each new identifier that an entity's records bring is either stored or reported as `withheld`.
  Nothing else is added, and `added` has just what it gains.

**Of the decisions:**
- Each batch record is in exactly one decision, and each stored entity is in at most one.
- A decision's `links` connect all of its records and entities. Each is a meaningful value that
  can't be shared, and lists just those who hold it, who are all in that decision.
- Chains are followed. A batch record is in the same decision as everyone who has one of its
  meaningful values, unless that value can be shared or is contested.
- A record is only created or updated apart from someone who has one of its values if that value is
  meaningless or can be shared, the other is a row in conflict, or their two groups mismatch on a
  stronger kind. That mismatch may be in a value that's withheld, or lent by a row in conflict.
- Each conflict has a reason, and each reason is true. `several_values` lists its two or more values
  of a single-valued kind, and `several_stored` means that it has two or more entities. `ambiguous`
  cites a real match on one of its values. That value is contested, or else the conflict has only
  values that are contested or can be shared.
- A withheld value is contested, and `overruled_by` is that decision's side of the stronger mismatch.
- A clean import has no conflicts, withholds nothing and never joins two people. It's clean if
  nobody mismatches themselves or is stored twice, people have only shareable values in common, and
  each batch record has a value that can't be shared.

**Of two calls:**
- Adding or removing meaningless values, in the batch or the store, leaves the plan the same.
- Changing the case of A to Z in values whose kind ignores it, in the batch or the store, leaves the
  plan the same.
- Shuffling the batch, with each record keeping its id, leaves the plan the same.
- Shuffling it and giving it new ids, such as row numbers, leaves each record with the same records
  and stored entities.

**Of `resolve_with_answers`,** whenever it returns a plan. If you give any answers, only this list is
proved, and it's only tested that good answers are accepted.
- Each entity that's merged, or loses a value, is in exactly one repair, which is its survivor's. A
  repair has just the meaningful values that its entities had and that weren't struck, `removed` has
  the rest, and it removes or absorbs something.
- No repair has a value that you struck from its entity, or from one that it absorbs.
- Each meaningful value that you struck is of a ranked kind, or else the row or entity that you named
  had it.
- No repair, creation or update has two values of a single-valued kind. The rows that go into an
  entity never mismatch each other or the repaired entity, even in a value that's given up.
- Once the plan is carried out, each meaningful stored value that you didn't strike is with its
  entity, or that entity's survivor.
- An entity that gains a value which can't be shared, other than from a duplicate that it absorbs,
  is then its only holder.
- Each new value that a creation's or update's rows bring, unless it's struck, is stored or is
  reported as withheld or given up. Nothing else is added.
- Each row is in exactly one decision, whose `placed` lists just the rows in it that you placed. No
  entity is in two decisions, and an absorbed one is in none.
- A placed row is in a conflict or goes to the person you named. A new person's creation has all the
  rows that you placed with them, and none that you placed with anyone else.
- If every row is placed, each conflict has a mismatch among its own rows and entities.
- Shuffling the answers, or the batch with each row keeping its id, leaves the plan the same. So does
  adding or removing the records' meaningless values, or changing the case of A to Z in values whose
  kind ignores it, in rows, stored entities or strikes.

With no answers, it refuses just the input that `resolve` does, and a plan that it returns is the
same as `resolve`'s, which has no repairs and nothing placed or given up.

`identifiers_to_look_up` is proved to list just the batch's meaningful identifiers, in lower case
where their kind ignores case.

The claims are in [idmatch.stet](idmatch.stet) and [proved.stet](proved.stet), and most of their terms
are in [promises/](promises). The proofs
stop at the plan: you do the loading and the storing.

## What's only tested
Whole plans are compared with a slow, plain model, which shares the package's reading of the spec.
That's done on random imports of up to 60 records and 30 stored entities, with blank and meaningless
values, and both with random answers and without. Most of the rules above are tried on them too.
The same imports are also compared with the model in mixed case, with some kinds ignoring it, and
with blanks around their values. These rest on those tests and on examples:
- What becomes of a contested value: that a row which a stronger identifier has settled goes ahead,
  and that the rest go to review. The rules above would allow a conflict for all of them. The groups
  are proved to follow [matching/round.stet](matching/round.stet), but that restates the design.
- A conflict lists all of its reasons, and `overruled_by` is of the strongest kind that would do.
- A record that has only shareable values, and matches someone, is a conflict and isn't created.
- After renumbering, a group is still a creation, an update or a conflict, as it was. The order of
  the store, and of a record's identifiers, doesn't change that or the groups.
- Lists are in the promised order, and have no repeats.
- A row that's imported alone and stored, and has a meaningful value that can't be shared, then
  updates that entity and adds nothing.
- If you store a plan and import the same batch again, with no answers and no conflict either time,
  each row with a meaningful identifier updates the entity that it went into, and adds nothing.
- Loading only the entities that were looked up, or that an answer names, gives the same plan.
- Just which answers are refused, what a refusal says, and that a repeated answer counts once.
- Ignoring case gives just the plan or refusal that you'd get by lower-casing those values yourself.
- Just which values are given up, and the holders that are listed for them.
- With answers, where the unplaced rows go, which values are withheld, and that a decision's links
  and reasons are right.

That a call ends, with no panic, is only tested, on up to 50,000 records. Indexes that the compiler
couldn't prove are checked at run time.

Your program's first `stet release` proves the package's claims again, which takes a minute or two.
[slow/release.sh](slow/release.sh) tests that by releasing each example above from a new project, so
run it after you change the package. Such a release doesn't get the package's saved proofs, so
[test/short_proofs.sh](test/short_proofs.sh) fails if one is committed.
