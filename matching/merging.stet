// Follows chains of merges to the entities that survive them.

import ./answer { Answers, InvalidAnswer }

pub type Survivors { by_duplicate: Map<Text, Text> }

pub fn Survivors.new(answers: Answers) -> Survivors fails InvalidAnswer {
  merges = merges_in(answers)
  var survivors = Survivors { by_duplicate: Map() }
  for duplicate, _ in merges { survivors.follow(duplicate, merges) }

  survivors
}

// An entity that isn't merged into another survives as itself.
pub fn Survivors.of(self, entity: Text) -> Text { @by_duplicate.get(entity) else entity }

// What each duplicate is merged into.
fn merges_in(answers: Answers) -> Map<Text, Text> fails InvalidAnswer {
  var merges = Map<Text, Text>()
  for answer in answers.all {
    :merge(duplicate, into) = answer else continue
    if duplicate == into { fail :merged_into_itself(duplicate) }
    if merges.get(duplicate) is some(other) { fail :merged_twice(duplicate, other, into) }
    merges[duplicate] = into
  }

  merges
}

// This jumps to the end once it meets a chain that's been followed, so no chain is walked twice.
fn Survivors.follow(edit self, start: Text, merges: Map<Text, Text>) fails InvalidAnswer {
  var chain = Set<Text>(), last = start
  while merges.get(last) is some(next) {
    if chain.has(last) { fail :merged_in_a_circle(circle_from(last, chain.keys())) }
    chain.add(last)
    last = @of(next)
  }

  for duplicate in chain { @by_duplicate[duplicate] = last }
}

// Leaves out the entities that only lead into the circle.
fn circle_from(first: Text, chain: [Text]) -> List<Text> {
  start = chain.find(first) else panic("the chain came back to this entity")
  copy chain[start..]
}
