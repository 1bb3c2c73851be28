// Random imports with several merges, and with strikes that may miss their mark.

import idmatch { InvalidAnswer, Source }
import random { Rng }
import ./reviews { Review, refusal, reviews_from }

fn careless_reviews_from(seed: u64) -> List<Review> {
  var rng = random.new(seed), reviews = reviews_from(seed)
  for edit review in reviews {
    // This lets any entities be merged.
    if rng.below(4) > 0 {
      for edit kind in review.world.kinds { kind.is_single_valued = false }
    }

    ids = review.world.stored.map(entity => entity.id).first_items(4)
    for at in 1..ids.size {
      if rng.below(2) == 0 { review.answers.push(:merge(ids[at], ids[rng.below(at)])) }
    }

    for _ in 0..rng.below(4) { add_strike(edit rng, edit review) }
  }

  reviews
}

fn add_strike(edit rng: Rng, edit review: Review) {
  values = review.world.stored.flat_map(entity => entity.identifiers)
  var value = rng.choice(values) else return
  source: Source = if rng.below(4) == 0 { :batch } else { :stored }
  edit records = if source is :batch { review.world.batch } else { review.world.stored }
  if records.is_empty() { return }

  at = rng.below(records.size)
  if rng.below(3) == 0 {
    value.kind = value.kind.upper_ascii()
    if rng.below(2) == 0 { records[at].identifiers.push(value) }
  }

  review.answers.push(:strike(source, records[at].id, value))
}

fn is_of_a_strike(flaw: InvalidAnswer) -> Bool {
  flaw is :strike_undone(_, _) | :unknown_kind(_, _, _)
}

test "no repair has a value that's struck from its entity, or from one that it absorbs" (
  seed: u64,
) {
  for review in careless_reviews_from(seed).filter(each => refusal(each) is none) {
    for repair in review.plan().repairs {
      for id in repair.absorbed + [repair.stored] {
        expect not repair.identifiers.any(value => review.answers.has(:strike(:stored, id, value)))
      }
    }
  }
}

test "a strike is refused just when it would fail and nothing else is wrong, in any order" (
  seed: u64,
) {
  for review in careless_reviews_from(seed) {
    flaw = refusal(review)
    expect refusal(Review { ..review, answers: review.answers.reversed() }) == flaw
    if review.has_other_mistakes() {
      expect flaw is some(other) and not is_of_a_strike(other)
    } else if review.failed_strikes().is_empty() {
      expect review.plan().repairs == review.repairs()
    } else {
      expect flaw is some(failed) and review.failed_strikes().has(failed)
    }
  }
}

test "the careless strikes have every kind of outcome" {
  reviews = List.filled_by(10, seed => careless_reviews_from(u64(seed))).join([])
  flaws = reviews.filter_map(refusal)
  expect flaws.any(flaw => flaw is :strike_undone(_, _))
  expect flaws.any(flaw => flaw is :unknown_kind(:stored, _, _))
  expect flaws.any(flaw => flaw is :unknown_kind(:batch, _, _))
  expect reviews.any(each => each.has_other_mistakes() and not each.failed_strikes().is_empty())
  expect reviews.any(
    each => not each.is_refused()
      and each.repairs().any(repair => repair.removed.any(value => value.kind == "A"))
  )
}
