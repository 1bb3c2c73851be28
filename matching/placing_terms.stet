// The terms for what's claimed of placements.

part of placing

pub spec fn Placements.is_given_up_by(self, group: Group, value: Identifier) -> Bool {
  any row in group.records {
    @is_placed(row.id) and row.identifiers.has(value) and @sets_aside(row.id, value)
  }
}

pub spec fn Placements.is_left_in_doubt_for(self, group: Group, value: Identifier) -> Bool {
  any row in group.records {
    not @is_placed(row.id) and row.identifiers.has(value) and @sets_aside(row.id, value)
  }
}

pub spec fn Placements.joins_new_person(self, group: Group) -> Bool {
  opaque

  claim if @is_empty() { not result }

  any row in group.records {
    @people.get(row.id) is some(new)
      and new is :new(_)
      and (group.stored.size > 0
        or any other in group.records { @people.get(other.id) is some(person) and person != new })
  }
}

// Whether the evidence for each given-up value names all of its holders, and nobody else.
pub spec fn Placements.cite_holders_in(self, pool: Pool) -> Bool {
  opaque

  claim if @is_empty() { result }

  every value, evidence in @given_up {
    every name: Name {
      name.is_among(evidence.records, evidence.stored) == pool.has_holder(name, value)
    }
  }
}

pub spec fn are_people_in(
  people: Map<Text, Person>,
  answers: Answers,
  survivors: Survivors,
) -> Bool {
  (every row, _ in people {
    any named: Person { answers.all.has(:place(row, named)) }
  })
    and every answer in answers.all {
      if answer is :place(row, named) { people.get(row) == surviving(named, survivors) }
    }
}

pub spec fn surviving(named: Person, survivors: Survivors) -> Person {
  if named is :stored(entity) { :stored(survivors.survivor(entity)) } else { named }
}

pub spec fn Placements.give_up_enough(self, policy: Policy, pool: Pool) -> Bool {
  opaque
  every value: Identifier {
    if policy.links_by(value) and two_people_have(value, pool, @people) { @given_up.has(value) }
  }
}

spec fn has_all_of_kind(
  given_up: [Frozen<Match>],
  kind: Str,
  pool: Pool,
  people: Map<Text, Person>,
) -> Bool {
  every value: Identifier {
    if value.kind == kind and two_people_have(value, pool, people) {
      any evidence in given_up { evidence.identifier == value }
    }
  }
}

pub spec fn two_people_have(value: Identifier, pool: Pool, people: Map<Text, Person>) -> Bool {
  opaque
  are_two_people(name => pool.has_holder(name, value), people)
}

// Whether one holder is a placed row, and another is a different person or is placed with one.
spec fn are_two_people(is_holder: fn(Name) -> Bool, people: Map<Text, Person>) -> Bool {
  any row, person in people {
    is_holder(Name { source: :batch, id: row }) and any other: Name {
      is_holder(other)
        and if other.source is :stored {
          person != :stored(other.id)
        } else {
          people.get(other.id) is some(theirs) and theirs != person
        }
    }
  }
}
