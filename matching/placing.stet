// Which rows a reviewer placed, with whom, and which values they give up.

import ./answer { Answers, InvalidAnswer, Person }
import ./grouping { Group }
import ./identifier { Identifier, distinct }
import ./merging { Survivors }
import ./policy { Policy }
import ./pool { Match, Pool }

pub data Placements {
  // Whom each placed row belongs to, by the row's id. A stored person is a survivor.
  people: Map<Text, Person> = Map(),

  // The values that placed rows give up, each with all who hold it.
  given_up: Map<Identifier, Frozen<Match>> = Map(),
}

// The pool has no placements yet, so its overlaps have all of a value's holders.
pub fn Placements.new(policy: Policy, pool: Pool, take people: Map<Text, Person>) -> Placements {
  if people.is_empty() { return Placements {} }

  var given_up = Map<Identifier, Frozen<Match>>()
  for kind in policy.kinds {
    if kind.can_be_shared { continue }
    for overlap in pool.overlaps(kind.name) {
      evidence = overlap.evidence
      if is_given_up(evidence, people) { given_up[evidence.identifier] = evidence }
    }
  }

  Placements { people, given_up }
}

// If two people have a value, then each placed row that has it is up against another person.
fn is_given_up(evidence: Match, people: Map<Text, Person>) -> Bool {
  placed_with = evidence.records.filter_map(row => people.get(row))
  first = placed_with.first() else return false
  placed_with.any(person => person != first) or evidence.stored.any(id => first != :stored(id))
}

pub fn people_by_row(answers: Answers, survivors: Survivors) -> Map<Text, Person>
    fails InvalidAnswer {
  var people = Map<Text, Person>()
  for answer in answers.all {
    :place(row, named) = answer else continue
    person: Person = if named is :stored(entity) { :stored(survivors.of(entity)) } else { named }
    if people.get(row) is some(other) and other != person { fail :placed_twice(row, other, person) }
    people[row] = person
  }

  people
}

pub fn Placements.is_placed(self, row: Text) -> Bool { @people.has(row) }

// Whether a value that this row holds links it to nobody. Either the row gave it up, or others did
// and no stored entity has it.
pub fn Placements.sets_aside(self, row: Text, value: Identifier) -> Bool {
  @given_up.get(value) is some(evidence) and (@is_placed(row) or evidence.stored.is_empty())
}

// The evidence for each value that's set aside for a group's placed rows, or for its others.
pub fn Placements.set_aside_in(self, group: Group, is_placed: Bool) -> List<Frozen<Match>> {
  var values = List<Identifier>()
  for row in group.records {
    if @is_placed(row.id) == is_placed {
      values.append(row.identifiers.filter(value => @sets_aside(row.id, value)))
    }
  }

  distinct(values).map(value => @given_up[value])
}

// Whether a group joins a new person to any other person.
pub fn Placements.are_apart(self, group: Group) -> Bool {
  people = group.records.filter_map(record => @people.get(record.id))
  new = people.first_where(person => person is :new(_)) else return false
  not group.stored.is_empty() or people.any(person => person != new)
}
