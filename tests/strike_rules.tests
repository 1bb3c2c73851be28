// The rules for strikes, tried on random ones that may miss their mark.

import idmatch { InvalidAnswer }
import ./helpers/answer_model { Review, refusal }
import ./helpers/random_answers { careless_reviews_from }

fn is_of_a_strike(flaw: InvalidAnswer) -> Bool {
  flaw is :strike_undone(_, _) | :unknown_kind(_, _, _)
}

test "no repair has a value that's struck from its entity, or from one that it absorbs" (
  seed: u64,
) {
  for review in careless_reviews_from(seed).filter(each => refusal(each) is none) {
    for repair in review.plan().repairs {
      for id in repair.absorbed + [repair.stored] {
        expect not repair.identifiers.any(value => review.answers.has(:strike(:stored, id, value)))
      }
    }
  }
}

test "a strike is refused just when it would fail and nothing else is wrong, in any order" (
  seed: u64,
) {
  for review in careless_reviews_from(seed) {
    flaw = refusal(review)
    expect refusal(Review { ..review, answers: review.answers.reversed() }) == flaw
    if review.has_other_mistakes() {
      expect flaw is some(other) and not is_of_a_strike(other)
    } else if review.failed_strikes().is_empty() {
      expect review.plan().repairs == review.repairs()
    } else {
      expect flaw is some(failed) and review.failed_strikes().has(failed)
    }
  }
}
