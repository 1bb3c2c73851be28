// Random answers for the random imports.

import idmatch { Answer, Identifier, Record, Source }
import random { Rng }
import ./answer_model { Review }
import ./random_imports { World, worlds_from }

// None of these should be refused.
pub fn reviews_from(seed: u64) -> List<Review> {
  var rng = random.new(~seed)
  worlds_from(seed).map(world => {
    var review = Review { world, answers: [] }
    for _ in 0..rng.below(min(2 * world.batch.size + 4, 30)) {
      review.answers.push(random_answer(edit rng, world))
      if review.is_refused() { _ = review.answers.pop() }
    }

    review
  })
}

pub fn random_answer(edit rng: Rng, world: World) -> Answer {
  row = any_record(edit rng, world.batch)
  entity = any_record(edit rng, world.stored)
  matches = world.stored.filter(each => each.identifiers.any(value => row.identifiers.has(value)))
  match rng.below(8) {
    0 => :strike(:batch, row.id, any_value(edit rng, row))
    1 => :strike(:stored, entity.id, any_value(edit rng, entity))
    2 | 3 => :merge(entity.id, any_record(edit rng, world.stored).id)
    4 => :place(row.id, :stored(entity.id))
    5 => :place(row.id, :stored(any_record(edit rng, matches).id))
    else => :place(row.id, :new("{rng.below(world.batch.size / 2 + 1)}"))
  }
}

// These are sometimes absent.
fn any_record(edit rng: Rng, records: [Record]) -> Record {
  records.get(rng.below(records.size + 1)) else Record("nobody", [])
}

fn any_value(edit rng: Rng, record: Record) -> Identifier {
  record.identifiers.get(rng.below(record.identifiers.size + 1)) else Identifier("a", "1")
}

// These have several merges, and strikes that may miss their mark.
pub fn careless_reviews_from(seed: u64) -> List<Review> {
  var rng = random.new(seed), reviews = reviews_from(seed)
  for edit review in reviews {
    // This lets any entities be merged.
    if rng.below(4) > 0 {
      for edit kind in review.world.kinds { kind.is_single_valued = false }
    }

    ids = review.world.stored.map(entity => entity.id).first_items(4)
    for at in 1..ids.size {
      if rng.below(2) == 0 { review.answers.push(:merge(ids[at], ids[rng.below(at)])) }
    }

    for _ in 0..rng.below(4) { add_strike(edit rng, edit review) }
  }

  reviews
}

fn add_strike(edit rng: Rng, edit review: Review) {
  values = review.world.stored.flat_map(entity => entity.identifiers)
  var value = rng.choice(values) else return
  source: Source = if rng.below(4) == 0 { :batch } else { :stored }
  edit records = if source is :batch { review.world.batch } else { review.world.stored }
  if records.is_empty() { return }

  at = rng.below(records.size)
  if rng.below(3) == 0 {
    value.kind = value.kind.upper_ascii()
    if rng.below(2) == 0 { records[at].identifiers.push(value) }
  }

  review.answers.push(:strike(source, records[at].id, value))
}
