// The rules for letter case and blanks, tried on random imports and answers.

import idmatch { Identifier, Policy, identifiers_to_look_up }
import random
import ./helpers/answer_model { refusal }
import ./helpers/random_spellings {
  ignores_case_of, in_random_case, lowered_by_hand, mixed_case_reviews_from, padded_reviews_from,
  read_by_hand, rewrite,
}

test "changing the case of values whose kind ignores it changes no plan or refusal" (seed: u64) {
  var rng = random.new(~seed)
  for review in mixed_case_reviews_from(seed) {
    var other = copy review
    rewrite(edit other, each => {
      if ignores_case_of(review, each) { in_random_case(edit rng, each.value) } else { each.value }
    })

    expect other.world.plan() == review.world.plan()
    expect refusal(other) == refusal(review)
    if refusal(review) is none { expect other.plan() == review.plan() }
  }
}

test "searching the store without regard to case gives the same plan as all of it" (seed: u64) {
  for review in mixed_case_reviews_from(seed) {
    wanted = identifiers_to_look_up(Policy(review.world.kinds), review.world.batch)
    rows = review.world.batch.map(row => row.id)
    expect wanted == lowered_by_hand(review).world.held_by(rows).keys().sorted()

    var loaded = copy review.world
    loaded.stored.retain(entity => {
      entity.identifiers.any(each => wanted.has(Identifier(each.kind, read_by_hand(review, each))))
    })

    expect loaded.plan() == review.world.plan()
  }
}

test "just the meaningful values are looked up, each with the blanks around it" (seed: u64) {
  for review in padded_reviews_from(seed) {
    rows = review.world.batch.map(row => row.id)
    expect identifiers_to_look_up(Policy(review.world.kinds), review.world.batch)
      == lowered_by_hand(review).world.held_by(rows).keys().sorted()
  }
}
