// Which rows a reviewer placed, with whom, and which values they give up.

part placing_terms

import ./answer { Answers, InvalidAnswer, Person }
import ./grouping { Group }
import ./identifier { Identifier, distinct }
import ./merging { Survivors }
import ./policy { Policy }
import ./pool { Match, Pool }
import ./record { Name, Record }

pub type Placements {
  // Whom each placed row belongs to, by the row's id. A stored person is a survivor.
  pub readonly people: Map<Text, Person> = Map(),

  // The values that placed rows give up, each with all who hold it.
  pub readonly given_up: Map<Identifier, Frozen<Match>> = Map(),
}
  claim every value, evidence in @given_up { evidence.identifier == value }

pub fn Placements.empty() -> Placements { Placements {} }

// The pool has no placements yet, so its overlaps have all of a value's holders.
pub fn Placements.new(policy: Policy, pool: Pool, take people: Map<Text, Person>) -> Placements {
  proved require pool.placements.is_empty()

  claim result.people == old people,
    result.cite_holders_in(pool),
    result.give_up_enough(policy, pool)
  claim if (old people).is_empty() { identical(result, Placements.empty()) }

  if people.is_empty() { return Placements.empty() }

  given_up = values_given_up(policy, pool, people)
  Placements { people, given_up }
}

fn values_given_up(
  policy: Policy,
  pool: Pool,
  people: Map<Text, Person>,
) -> Map<Identifier, Frozen<Match>> {
  proved require pool.placements.is_empty()

  claim every value, evidence in result { evidence.identifier == value and pool.is_match(evidence) }
  claim every value: Identifier {
    if policy.links_by(value) and two_people_have(value, pool, people) { result.has(value) }
  }

  var given_up = List<Frozen<Match>>()
  for rank, kind in policy.kinds {
    invariant every evidence in given_up { pool.is_match(evidence) }
    invariant every done in policy.kinds[..rank] {
      done.can_be_shared or has_all_of_kind(given_up, done.name, pool, people)
    }

    if not kind.can_be_shared { given_up.append(given_up_of_kind(kind.name, pool, people)) }
  }

  Map.of(given_up, evidence => (evidence.identifier, evidence))
}

fn given_up_of_kind(kind: Str, pool: Pool, people: Map<Text, Person>) -> List<Frozen<Match>> {
  proved require pool.placements.is_empty()

  claim every evidence in result { pool.is_match(evidence) }
  claim has_all_of_kind(result, kind, pool, people)

  matches = pool.overlaps(kind).map(overlap => overlap.evidence)
  prove every value: Identifier {
    if two_people_have(value, pool, people) { pool.is_common(value) }
  }

  matches.filter(evidence => is_given_up(evidence, people))
}

// If two people have a value, then each placed row that has it is up against another person.
fn is_given_up(evidence: Match, people: Map<Text, Person>) -> Bool {
  claim if are_two_people(name => name.is_among(evidence.records, evidence.stored), people) {
    result
  }

  placed_with = evidence.records.filter_map(row => people.get(row))
  first = placed_with.first() else return false
  placed_with.any(person => person != first) or evidence.stored.any(id => first != :stored(id))
}

pub fn people_by_row(answers: Answers, survivors: Survivors) -> Map<Text, Person>
    fails InvalidAnswer {
  claim if succeeds { are_people_in(result, answers, survivors) }
  claim if answers.is_empty() { succeeds and result.is_empty() }

  var people = Map<Text, Person>()
  for answer in answers.all {
    invariant every row, _ in people {
      any named: Person { answers.all.has(:place(row, named)) }
    }

    invariant every done in answers.all {
      if done is :place(row, named) and not _rest.has(done) {
        people.get(row) == surviving(named, survivors)
      }
    }

    :place(row, named) = answer else continue
    person: Person = if named is :stored(entity) { :stored(survivors.of(entity)) } else { named }
    if people.get(row) is some(other) and other != person { fail :placed_twice(row, other, person) }
    people[row] = person
  }

  people
}

pub spec fn Placements.is_empty(self) -> Bool { @people.is_empty() and @given_up.is_empty() }

pub fn Placements.is_placed(self, row: Text) -> Bool { @people.has(row) }

pub fn Placements.has_row_in(self, group: Group) -> Bool {
  group.records.any(row => @is_placed(row.id))
}

// Whether a value that this row holds links it to nobody. Either the row gave it up, or others did
// and no stored entity has it.
pub fn Placements.sets_aside(self, row: Text, value: Identifier) -> Bool {
  @given_up.get(value) is some(evidence) and (@is_placed(row) or evidence.stored.is_empty())
}

// The values that a group's placed rows give up, each with all who hold it.
pub fn Placements.given_up_by(self, group: Group) -> List<Frozen<Match>> {
  claim every evidence in result { @given_up.get(evidence.identifier) == evidence }
  claim every value: Identifier {
    (any evidence in result { evidence.identifier == value }) == @is_given_up_by(group, value)
  }

  if @given_up.is_empty() { return [] }

  @evidence_for(@set_aside_for_any(group.records.filter(row => @is_placed(row.id))))
}

// The values of a group's unplaced rows that others gave up, and that no stored entity has. Such a
// row could be any of those who gave the value up.
pub fn Placements.left_in_doubt_for(self, group: Group) -> List<Frozen<Match>> {
  claim every evidence in result { @given_up.get(evidence.identifier) == evidence }
  claim every value: Identifier {
    (any evidence in result { evidence.identifier == value }) == @is_left_in_doubt_for(group, value)
  }

  if @given_up.is_empty() { return [] }

  @evidence_for(@set_aside_for_any(group.records.filter(row => not @is_placed(row.id))))
}

fn Placements.evidence_for(self, values: [Identifier]) -> List<Frozen<Match>> {
  proved require every value in values { @given_up.has(value) }

  claim every evidence in result { @given_up.get(evidence.identifier) == evidence }
  claim every value: Identifier {
    (any evidence in result { evidence.identifier == value }) == values.has(value)
  }

  values.map(value => @given_up[value])
}

fn Placements.set_aside_for_any(self, rows: [read Record]) -> List<Identifier> {
  claim every value: Identifier {
    result.has(value)
      == any row in rows { row.identifiers.has(value) and @sets_aside(row.id, value) }
  }

  distinct(rows.flat_map(row => @set_aside_for(row)))
}

fn Placements.set_aside_for(self, row: Record) -> List<Identifier> {
  claim every value: Identifier {
    result.has(value) == (row.identifiers.has(value) and @sets_aside(row.id, value))
  }

  row.identifiers.filter(value => @sets_aside(row.id, value))
}

// Whether a group joins a new person to any other person.
pub fn Placements.are_apart(self, group: Group) -> Bool {
  claim result == @joins_new_person(group)

  people = group.records.filter_map(record => @people.get(record.id))
  new = people.first_where(person => person is :new(_)) else return false
  not group.stored.is_empty() or people.any(person => person != new)
}
