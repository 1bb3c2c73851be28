// Follows chains of merges to the entities that survive them.

import ./answer { Answers, InvalidAnswer }

pub type Survivors { by_duplicate: Map<Text, Text> }

pub fn Survivors.new(answers: Answers) -> Survivors fails InvalidAnswer {
  claim if succeeds { result.are_right(answers) }
  claim if answers.is_empty() { succeeds }

  merges = merges_in(answers)
  prove every duplicate, into in merges {
    answers.ids_named(:stored).has(duplicate) and answers.ids_named(:stored).has(into)
  } by {
    prove answers.all.has(:merge(duplicate, into))
  }

  var survivors = Survivors { by_duplicate: Map() }
  for duplicate, _ in merges {
    invariant survivors.agree_with(merges)
    invariant every id, _ in merges { _rest.has(id) or survivors.by_duplicate.has(id) }

    survivors.follow(duplicate, merges)
  }

  survivors
}

// An entity that isn't merged into another survives as itself.
pub fn Survivors.of(self, entity: Text) -> Text {
  claim result == @survivor(entity)

  @by_duplicate.get(entity) else entity
}

// What each duplicate is merged into.
fn merges_in(answers: Answers) -> Map<Text, Text> fails InvalidAnswer {
  claim if succeeds {
    every duplicate: Text {
      every into: Text {
        (result.get(duplicate) == into) == answers.all.has(:merge(duplicate, into))
      }
    }
  }

  claim if answers.is_empty() { succeeds and result.is_empty() }

  var merges = Map<Text, Text>()
  for answer in answers.all {
    invariant every a: Text {
      every b: Text {
        (merges.get(a) == b) == (answers.all.has(:merge(a, b)) and not _rest.has(:merge(a, b)))
      }
    }

    :merge(duplicate, into) = answer else continue
    if duplicate == into { fail :merged_into_itself(duplicate) }
    if merges.get(duplicate) is some(other) { fail :merged_twice(duplicate, other, into) }
    merges[duplicate] = into
  }

  merges
}

// This jumps to the end once it meets a chain that's been followed, so no chain is walked twice.
fn Survivors.follow(edit self, start: Text, merges: Map<Text, Text>) fails InvalidAnswer {
  proved require @agree_with(merges), merges.has(start)

  claim if succeeds { @agree_with(merges) and @by_duplicate.has(start) }
  claim every id, _ in old @by_duplicate { @by_duplicate.has(id) }

  var chain = Set<Text>(), last = start
  while merges.get(last) is some(next) {
    invariant last == start or chain.has(start)
    invariant every id in chain { merges.has(id) and leads_to(id, last, merges) }

    if chain.has(last) { fail :merged_in_a_circle(circle_from(last, chain.keys())) }
    chain.add(last)
    last = @of(next)
  }

  for duplicate in chain { @by_duplicate[duplicate] = last }
}

// Leaves out the entities that only lead into the circle.
fn circle_from(first: Text, chain: [Text]) -> List<Text> {
  start = chain.find(first) else panic("the chain came back to this entity")
  copy chain[start..]
}

pub spec fn Survivors.survivor(self, entity: Text) -> Text { @by_duplicate.get(entity) else entity }

// Whether each entity's merges lead to its survivor, which isn't merged into another.
pub spec fn Survivors.are_right(self, answers: Answers) -> Bool {
  every entity: Text {
    survivor = @survivor(entity)
    (survivor == entity
        or (answers.ids_named(:stored).has(entity) and answers.ids_named(:stored).has(survivor)))
      and @survivor(survivor) == survivor
      and is_end_of_chain(entity, survivor, answers)
  }
}

pub spec fn is_end_of_chain(entity: Text, last: Text, answers: Answers) -> Bool {
  opaque
  (every into: Text { not answers.all.has(:merge(last, into)) }) and every side: [Text] {
    if side.has(entity) and every a in side {
      every b: Text { side.has(b) or not answers.all.has(:merge(a, b)) }
    } {
      side.has(last)
    }
  }
}

spec fn Survivors.agree_with(self, merges: Map<Text, Text>) -> Bool {
  every duplicate, survivor in @by_duplicate {
    merges.has(duplicate) and not merges.has(survivor) and leads_to(duplicate, survivor, merges)
  }
}

// Whether one or more merges lead from `first` to `last`.
spec fn leads_to(first: Text, last: Text, merges: Map<Text, Text>) -> Bool {
  (any _, into in merges { into == last }) and every side: [Text] {
    if side.has(first) and no_merge_leaves(side, merges) { side.has(last) }
  }
}

spec fn no_merge_leaves(side: [Text], merges: Map<Text, Text>) -> Bool {
  every duplicate, into in merges { side.has(into) or not side.has(duplicate) }
}
