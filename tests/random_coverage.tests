// A rule that's tried on the random inputs is only tested as far as those reach.

import random
import ./helpers/answer_model { refusal }
import ./helpers/random_answers { careless_reviews_from, reviews_from }
import ./helpers/random_imports { large_world }

test "the large imports have every kind of outcome" {
  var rng = random.new(1)
  plans = List.filled_by(20, _ => large_world(edit rng).plan())
  creations = plans.flat_map(plan => plan.creations)
  updates = plans.flat_map(plan => plan.updates)
  reasons = plans.flat_map(plan => plan.conflicts).flat_map(conflict => conflict.reasons)
  expect creations.any(each => each.records.size > 3) and updates.any(each => each.records.size > 3)
  expect creations.any(each => each.withheld.size > 0)
  expect updates.any(each => each.withheld.size > 0)
  expect reasons.any(reason => reason is :several_values(_))
  expect reasons.any(reason => reason is :several_stored)
  expect reasons.any(reason => reason is :ambiguous(_))
}

test "the random answers have every kind of outcome" {
  plans = List.filled_by(20, seed => reviews_from(u64(seed))).join([]).map(review => review.plan())
  repairs = plans.flat_map(plan => plan.repairs)
  creations = plans.flat_map(plan => plan.creations)
  updates = plans.flat_map(plan => plan.updates)
  expect repairs.any(each => each.absorbed.size > 1 and each.removed.size > 0)
  expect creations.any(each => each.given_up.size > 0 and each.records != each.placed)
  expect updates.any(each => each.given_up.size > 0 and each.records != each.placed)
  expect plans.any(plan => plan.conflicts.any(each => each.reasons.has(:placed_apart)))
}

test "the careless strikes have every kind of outcome" {
  reviews = List.filled_by(10, seed => careless_reviews_from(u64(seed))).join([])
  flaws = reviews.filter_map(refusal)
  expect flaws.any(flaw => flaw is :strike_undone(_, _))
  expect flaws.any(flaw => flaw is :unknown_kind(:stored, _, _))
  expect flaws.any(flaw => flaw is :unknown_kind(:batch, _, _))
  expect reviews.any(each => each.has_other_mistakes() and not each.failed_strikes().is_empty())
  expect reviews.any(
    each => not each.is_refused()
      and each.repairs().any(repair => repair.removed.any(value => value.kind == "A"))
  )
}
