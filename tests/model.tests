// Compares whole plans and refusals with those of the slow, plain models.

import idmatch { InvalidAnswer, Plan }
import random
import ./helpers/answer_model { Review, refusal }
import ./helpers/plan_model { expected_plan }
import ./helpers/random_answers { random_answer, reviews_from }
import ./helpers/random_imports { worlds_from }
import ./helpers/random_spellings { lowered_by_hand, mixed_case_reviews_from, padded_reviews_from }

test "plans agree with the plain version, evidence included" (seed: u64) {
  for world in worlds_from(seed) {
    expect with_sorted_evidence(world.plan())
      == with_sorted_evidence(expected_plan(Review { world, answers: [] }))
  }
}

test "plans with answers agree with the plain version" (seed: u64) {
  for review in reviews_from(seed) {
    expect with_sorted_evidence(review.plan()) == with_sorted_evidence(expected_plan(review))
  }
}

test "answers are refused just when the plain version refuses them" (seed: u64) {
  var rng = random.new(seed)
  for valid in reviews_from(seed) {
    more = List.filled_by(1 + rng.below(2), _ => random_answer(edit rng, valid.world))
    review = Review { ..valid, answers: valid.answers + more }
    if review.is_refused() {
      expect review.plan() fails InvalidAnswer(_)
    } else {
      expect review.plan().repairs == review.repairs()
    }
  }
}

test "plans that ignore case agree with the plain version, given lower case" (seed: u64) {
  for review in mixed_case_reviews_from(seed) {
    lowered = lowered_by_hand(review)
    expect review.world.plan() == lowered.world.plan()
    if lowered.is_refused() {
      expect refusal(review) is not none and refusal(review) == refusal(lowered)
    } else {
      expect with_sorted_evidence(review.plan()) == with_sorted_evidence(expected_plan(lowered))
    }
  }
}

test "plans whose values have blanks around them agree with the plain version" (seed: u64) {
  for review in padded_reviews_from(seed) {
    lowered = lowered_by_hand(review)
    if lowered.is_refused() {
      expect review.plan() fails InvalidAnswer(_)
    } else {
      expect with_sorted_evidence(review.plan()) == with_sorted_evidence(expected_plan(lowered))
    }
  }
}

// No order is promised between matches of one kind.
fn with_sorted_evidence(take plan: Plan) -> Plan {
  for edit creation in plan.creations {
    creation.links.sort_by(link => link.identifier)
    creation.withheld.sort_by(each => each.disputed.identifier)
  }

  for edit update in plan.updates {
    update.links.sort_by(link => link.identifier)
    update.withheld.sort_by(each => each.disputed.identifier)
  }

  for edit conflict in plan.conflicts {
    conflict.links.sort_by(link => link.identifier)
    conflict.reasons.sort_by(reason => "{reason}")
  }

  plan
}
