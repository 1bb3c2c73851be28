// The batch and the stored entities in one list, and the identifiers that they have in common.

import ./answer { Person }
import ./identifier { Identifier }
import ./placing { Placements }
import ./record { Name, Record }

// An identifier, and the ids of all the batch records and stored entities that hold it. A link or a
// dispute leaves out the rows that gave the value up.
pub data Match { identifier: Identifier, records: List<Text>, stored: List<Text> }

// Each of a match's thousands of holders may print it, so its text names only a few from each list.
const max_ids_shown = 5

pub Match is Shown {
  fn text(self) -> Text {
    ids = @records.first_items(max_ids_shown) + @stored.first_items(max_ids_shown)
    unnamed = @records.size + @stored.size - ids.size
    more = if unnamed > 0 { " and {unnamed} more" } else { "" }
    "{@identifier} ({ids.join(", ")}{more})"
  }
}

// A match, with the positions of its holders in the pool. Thousands of decisions can cite one match
// with thousands of holders, so they share it.
pub data Overlap { evidence: Frozen<Match>, holders: List<Size> }

// The batch's records come first.
pub type Pool {
  pub readonly members: List<Record>,
  pub readonly batch_size: Size,
  pub placements: Placements,
} where batch_size <= members.size
  claim every a, first in @members {
    every b, second in @members {
      if first.id == second.id and (a < @batch_size) == (b < @batch_size) { a == b }
    }
  }
  claim every record in @members { record.identifiers.all_distinct(each => each) }

pub fn Pool.new(take stored: List<Record>, take batch: List<Record>) -> Pool {
  proved require batch.all_distinct(record => record.id), stored.all_distinct(record => record.id)
  proved require every record in batch + stored { record.identifiers.all_distinct(each => each) }
  claim result.batch() == old batch and result.stored() == old stored
  claim result.placements.is_empty()

  batch_size = batch.size
  batch.append(stored)
  Pool { members: batch, batch_size, placements: Placements.empty() }
}

pub fn Pool.batch(self) -> [Record] { @members[..@batch_size] }
pub fn Pool.stored(self) -> [Record] { @members[@batch_size..] }
pub fn Pool.is_stored(self, member: Size) -> Bool { member >= @batch_size }

pub fn Pool.is_stored_or_placed(self, member: Size) -> Bool {
  claim result == @has_person(member)

  @is_stored(member) or @placements.is_placed(@members[member].id)
}

pub fn Pool.person_of(self, member: Size) -> Person? {
  claim every person: Person { (result == person) == @belongs_to(member, person) }

  id = @members[member].id
  if @is_stored(member) { Person.stored(id) } else { copy @placements.people.get(id) }
}

fn Pool.sets_aside(self, member: Size, identifier: Identifier) -> Bool {
  claim @offers(member, identifier) == (@holds(member, identifier) and not result)

  not @is_stored(member) and @placements.sets_aside(@members[member].id, identifier)
}

// Finds the values of one kind that a batch record has in common with any other member. A value
// that only stored entities hold is left out, so that a caller can load just those that the batch
// mentions, and get the same plan. A row doesn't count for a value that's set aside for it.
pub fn Pool.overlaps(self, kind: Str) -> List<Overlap> {
  claim every overlap in result {
    @is_overlap(overlap) and overlap.evidence.identifier.kind == kind
  }

  claim every identifier: Identifier {
    if identifier.kind == kind and @is_common(identifier) {
      any overlap in result { overlap.evidence.identifier == identifier }
    }
  }

  @holders_by_value(kind).filter_map((value, holders) => {
    if holders.size > 1 { @overlap(Identifier(kind, value), holders) } else { none }
  })
}

// Lists all the holders of each value of this kind that the batch has.
fn Pool.holders_by_value(self, kind: Str) -> Map<Text, List<Size>> {
  claim every each: Identifier {
    if each.kind == kind {
      @are_holders_before(@members.size, each, result.get(each.value) else [])
    }
  }

  var holders_by_value = Map<Text, List<Size>>()
  for member, record in @members {
    invariant every _, holders in holders_by_value { holders.size > 0 and holders.has(holders[0]) }
    invariant every each: Identifier {
      if each.kind == kind {
        @are_holders_before(member, each, holders_by_value.get(each.value) else [])
      }
    }

    for at, identifier in record.identifiers {
      invariant every _, holders in holders_by_value {
        holders.size > 0 and holders.has(holders[0])
      }

      invariant every each: Identifier {
        if each.kind == kind {
          @are_holders_before(
            if record.identifiers[..at].has(each) { member + 1 } else { member },
            each,
            holders_by_value.get(each.value) else [],
          )
        }
      }

      if identifier.kind != kind or @sets_aside(member, identifier) { continue }
      if not @is_stored(member) {
        holders_by_value.get_or_insert(identifier.value, []).push(member)
      } else if edit holders_by_value.get(identifier.value) is some(holders) {
        holders.push(member)
      }
    }
  }

  holders_by_value
}

fn Pool.overlap(self, take identifier: Identifier, holders: [Size]) -> Overlap {
  claim result.evidence.identifier == old identifier
  claim if holders.size > 1 and @are_holders_before(@members.size, old identifier, holders) {
    @is_overlap(result)
  } by {
    prove @offers(holders[0], old identifier)
      and @offers(holders[1], old identifier)
      and holders[0] != holders[1]
  }

  var records = List<Text>(), stored = List<Text>()
  for at, member in holders {
    invariant every name: Name {
      name.is_among(records, stored) == any holder in holders[..at] { @is_named(holder, name) }
    }

    edit ids = if @is_stored(member) { stored } else { records }
    ids.push(@members[member].id)
  }

  Overlap { evidence: Frozen.of(Match { identifier, records, stored }), holders }
}

pub spec fn Pool.is_named(self, member: Int, name: Name) -> Bool {
  0 <= member < @members.size
    and @members[member].id == name.id
    and (name.source is :batch) == (member < @batch_size)
}

pub spec fn Pool.holds(self, member: Int, identifier: Identifier) -> Bool {
  0 <= member < @members.size and @members[member].identifiers.has(identifier)
}

pub spec fn Pool.has_holder(self, name: Name, identifier: Identifier) -> Bool {
  any member in 0..@members.size { @is_named(member, name) and @holds(member, identifier) }
}

// Whether a member holds this identifier, and can be matched by it. One that's set aside only
// counts in a mismatch.
pub spec fn Pool.offers(self, member: Int, identifier: Identifier) -> Bool {
  opaque

  claim if result { @holds(member, identifier) }
  claim if member >= @batch_size or @placements.is_empty() { result == @holds(member, identifier) }

  @holds(member, identifier)
    and (member >= @batch_size or not @placements.sets_aside(@members[member].id, identifier))
}

pub spec fn Pool.has_person(self, member: Int) -> Bool {
  member >= @batch_size or (member >= 0 and @placements.people.has(@members[member].id))
}

pub spec fn Pool.belongs_to(self, member: Int, person: Person) -> Bool {
  0 <= member < @members.size
    and if member < @batch_size {
      @placements.people.get(@members[member].id) == person
    } else {
      person == :stored(@members[member].id)
    }
}

pub spec fn Pool.begin_together(self, a: Int, b: Int) -> Bool {
  opaque

  claim if a == b or @placements.is_empty() { result == (a == b) }

  a == b or any person: Person { @belongs_to(a, person) and @belongs_to(b, person) }
}

pub spec fn Pool.splits_no_person(self, side: [Size]) -> Bool {
  opaque

  claim if @placements.is_empty() { result }

  every a in 0..@members.size {
    every b in 0..@members.size {
      if @begin_together(a, b) { side.has(a) == side.has(b) }
    }
  }
}

pub spec fn Pool.is_on_one_side(self, side: [Size], identifier: Identifier) -> Bool {
  every a in 0..@members.size {
    every b in 0..@members.size {
      if @offers(a, identifier) and @offers(b, identifier) { side.has(a) == side.has(b) }
    }
  }
}

// Whether a batch record has this identifier in common with another member.
pub spec fn Pool.is_common(self, identifier: Identifier) -> Bool {
  opaque
  any record in 0..@batch_size {
    @offers(record, identifier)
      and any other in 0..@members.size { other != record and @offers(other, identifier) }
  }
}

// Whether this is a real match, which names all who offer its identifier and nobody else.
pub spec fn Pool.is_match(self, evidence: Match) -> Bool {
  opaque
  @is_common(evidence.identifier) and every name: Name {
    name.is_among(evidence.records, evidence.stored) == any member in 0..@members.size {
      @is_named(member, name) and @offers(member, evidence.identifier)
    }
  }
}

pub spec fn Pool.is_overlap(self, overlap: Overlap) -> Bool {
  @is_match(overlap.evidence) and every member: Size {
    overlap.holders.has(member) == @offers(member, overlap.evidence.identifier)
  }
}

// Whether these are the identifier's holders up to `end`, once each, or none if the batch lacks it.
spec fn Pool.are_holders_before(self, end: Int, identifier: Identifier, holders: [Size]) -> Bool {
  holders.all_distinct(each => each) and every member: Size {
    holders.has(member)
      == (member < end
        and @offers(member, identifier)
        and any record in 0..@batch_size { @offers(record, identifier) })
  }
}
