// Which rows a reviewer placed, with whom, and which values they give up.

import ./answer { Answers, InvalidAnswer, Person }
import ./grouping { Group }
import ./identifier { Identifier, distinct }
import ./merging { Survivors }
import ./policy { Policy }
import ./pool { Match, Pool }
import ./record { Record }

pub type Placements {
  // Whom each placed row belongs to, by the row's id. A stored person is a survivor.
  pub readonly people: Map<Text, Person> = Map(),

  // The values that placed rows give up, each with all who hold it.
  pub readonly given_up: Map<Identifier, Frozen<Match>> = Map(),
}
  claim every value, evidence in @given_up { evidence.identifier == value }

pub fn Placements.empty() -> Placements { Placements {} }

// The pool has no placements yet, so its overlaps have all of a value's holders.
pub fn Placements.new(policy: Policy, pool: Pool, take people: Map<Text, Person>) -> Placements {
  if people.is_empty() { return Placements.empty() }

  var given_up = Map<Identifier, Frozen<Match>>()
  for kind in policy.kinds {
    if kind.can_be_shared { continue }
    for overlap in pool.overlaps(kind.name) {
      evidence = overlap.evidence
      if is_given_up(evidence, people) { given_up[evidence.identifier] = evidence }
    }
  }

  Placements { people, given_up }
}

// If two people have a value, then each placed row that has it is up against another person.
fn is_given_up(evidence: Match, people: Map<Text, Person>) -> Bool {
  placed_with = evidence.records.filter_map(row => people.get(row))
  first = placed_with.first() else return false
  placed_with.any(person => person != first) or evidence.stored.any(id => first != :stored(id))
}

pub fn people_by_row(answers: Answers, survivors: Survivors) -> Map<Text, Person>
    fails InvalidAnswer {
  var people = Map<Text, Person>()
  for answer in answers.all {
    :place(row, named) = answer else continue
    person: Person = if named is :stored(entity) { :stored(survivors.of(entity)) } else { named }
    if people.get(row) is some(other) and other != person { fail :placed_twice(row, other, person) }
    people[row] = person
  }

  people
}

pub spec fn Placements.is_empty(self) -> Bool { @people.is_empty() and @given_up.is_empty() }

pub fn Placements.is_placed(self, row: Text) -> Bool { @people.has(row) }

// Whether a value that this row holds links it to nobody. Either the row gave it up, or others did
// and no stored entity has it.
pub fn Placements.sets_aside(self, row: Text, value: Identifier) -> Bool {
  @given_up.get(value) is some(evidence) and (@is_placed(row) or evidence.stored.is_empty())
}

// The evidence for each value that's set aside for a group's placed rows, or for its others.
pub fn Placements.set_aside_in(self, group: Group, is_placed: Bool) -> List<Frozen<Match>> {
  claim every evidence in result { @given_up.get(evidence.identifier) == evidence }
  claim every value: Identifier {
    (any evidence in result { evidence.identifier == value })
      == @is_set_aside_in(group, value, is_placed)
  }

  rows = group.records.filter(row => @is_placed(row.id) == is_placed)
  values = distinct(rows.flat_map(row => @set_aside_for(row)))
  prove every value: Identifier {
    values.has(value) == @is_set_aside_in(group, value, is_placed)
  }

  values.map(value => @given_up[value])
}

fn Placements.set_aside_for(self, row: Record) -> List<Identifier> {
  claim every value: Identifier {
    result.has(value) == (row.identifiers.has(value) and @sets_aside(row.id, value))
  }

  row.identifiers.filter(value => @sets_aside(row.id, value))
}

// Whether a group joins a new person to any other person.
pub fn Placements.are_apart(self, group: Group) -> Bool {
  claim result == @joins_new_person(group)

  people = group.records.filter_map(record => @people.get(record.id))
  new = people.first_where(person => person is :new(_)) else return false
  not group.stored.is_empty() or people.any(person => person != new)
}

pub spec fn Placements.is_set_aside_in(
  self,
  group: Group,
  value: Identifier,
  is_placed: Bool,
) -> Bool {
  any row in group.records {
    @is_placed(row.id) == is_placed and row.identifiers.has(value) and @sets_aside(row.id, value)
  }
}

pub spec fn Placements.joins_new_person(self, group: Group) -> Bool {
  opaque

  claim if @is_empty() { not result }

  any row in group.records {
    @people.get(row.id) is some(new)
      and new is :new(_)
      and (group.stored.size > 0
        or any other in group.records { @people.get(other.id) is some(person) and person != new })
  }
}
