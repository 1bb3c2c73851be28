// Which rows a reviewer placed, and with whom.

import ./answer { Answers, InvalidAnswer, Person }
import ./grouping { Group }
import ./merging { Survivors }

pub data Placements {
  // Whom each placed row belongs to, by the row's id. A stored person is a survivor.
  people: Map<Text, Person> = Map(),
}

pub fn Placements.new(answers: Answers, survivors: Survivors) -> Placements fails InvalidAnswer {
  Placements { people: people_by_row(answers, survivors) }
}

fn people_by_row(answers: Answers, survivors: Survivors) -> Map<Text, Person> fails InvalidAnswer {
  var people = Map<Text, Person>()
  for answer in answers.all {
    :place(row, named) = answer else continue
    person: Person = if named is :stored(entity) { :stored(survivors.of(entity)) } else { named }
    if people.get(row) is some(other) and other != person { fail :placed_twice(row, other, person) }
    people[row] = person
  }

  people
}

pub fn Placements.is_placed(self, row: Text) -> Bool { @people.has(row) }

// Whether a group joins a new person to any other person.
pub fn Placements.are_apart(self, group: Group) -> Bool {
  people = group.records.filter_map(record => @people.get(record.id))
  new = people.first_where(person => person is :new(_)) else return false
  not group.stored.is_empty() or people.any(person => person != new)
}
