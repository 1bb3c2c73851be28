// The rules that must hold whatever a reviewer answers, tried without regard to how a plan is made.

import idmatch { Identifier, Person, Policy, Record, identifiers_to_look_up }
import random
import ./helpers/answer_model { Review, ids_in, refusal }
import ./helpers/random_answers { random_answer, reviews_from }
import ./helpers/random_imports { worlds_from }

test "with no answers, the plan is the one that `resolve` gives" (seed: u64) {
  for world in worlds_from(seed) { expect Review { world, answers: [] }.plan() == world.plan() }
}

test "a placed row that goes ahead is with its person, and with nobody else" (seed: u64) {
  for review in reviews_from(seed) {
    plan = review.plan()
    for update in plan.updates {
      people = update.records.filter_map(row => review.person_of(row))
      expect people.all(person => person == :stored(update.stored))
    }

    for creation in plan.creations {
      for person in creation.records.filter_map(row => review.person_of(row)) {
        rows = review.world.batch.map(row => row.id).filter(row => review.person_of(row) == person)
        expect person is :new(_) and creation.placed == rows.sorted()
      }
    }
  }
}

test "if every row is placed, only a mismatch makes a conflict" (seed: u64) {
  var rng = random.new(seed), reviews = reviews_from(seed)
  for edit review in reviews {
    people = review.world.stored.map(entity => Person.stored(entity.id))
      + review.world.batch.map(row => Person.new(row.id))
    for row in review.world.batch.filter(row => review.person_of(row.id) is none) {
      review.answers.push(:place(row.id, people[rng.below(people.size)]))
    }

    for conflict in review.plan().conflicts {
      expect conflict.reasons.all(reason => reason is :several_values(_))
    }
  }
}

fn holder_count(stored: [Record], value: Identifier) -> Int {
  stored.count(entity => entity.identifiers.has(value))
}

test "the store gets no mismatch or duplicate, and loses only what's struck" (seed: u64) {
  for review in reviews_from(seed) {
    plan = review.plan()
    before = review.world
    after = review.after(plan.repairs).after(plan)
    for entity in after.stored.filter(entity => not before.stored.has(entity)) {
      expect not before.has_mismatch(entity.identifiers)
      for value in entity.identifiers.filter(value => not before.kind_of(value).can_be_shared) {
        expect holder_count(after.stored, value) <= max(1, holder_count(before.stored, value))
      }
    }

    for entity in before.stored {
      kept = after.held_by([review.survivor_of(entity.id)])
      expect review.unstruck(entity, :stored).all(value => kept.has(value))
    }
  }
}

test "deleting the meaningless values changes nothing, whatever is answered" (seed: u64) {
  for review in reviews_from(seed) {
    var bare = copy review
    for edit row in bare.world.batch { row.identifiers = review.world.held_by([row.id]).keys() }
    for edit entity in bare.world.stored {
      entity.identifiers = review.world.held_by([entity.id]).keys()
    }

    expect bare.plan() == review.plan()
  }
}

test "shuffling the batch, or shuffling or repeating the answers, changes nothing" (seed: u64) {
  var rng = random.new(seed), reviews = reviews_from(seed)
  for edit review in reviews {
    var shuffled = Review { ..review, answers: review.answers + review.answers.first_items(3) }
    rng.shuffle(edit shuffled.world.batch)
    rng.shuffle(edit shuffled.answers)
    expect shuffled.plan() == review.plan()

    mistakes = List.filled_by(4, _ => random_answer(edit rng, review.world))
    review.answers.extend(mistakes)
    shuffled.answers.extend(mistakes.reversed())
    expect refusal(shuffled) == refusal(review)
  }
}

test "the entities that are looked up or named give the same plan as the whole store" (seed: u64) {
  for review in reviews_from(seed) {
    wanted = identifiers_to_look_up(Policy(review.world.kinds), review.world.batch)
    named = review.answers.flat_map(ids_in)
    var loaded = copy review
    loaded.world.stored.retain(entity => {
      named.has(entity.id) or entity.identifiers.any(each => wanted.has(each))
    })

    expect loaded.plan() == review.plan()
  }
}
