// Applies a reviewer's answers to the records, before any are matched.

import ./matching/answer { Answer, Answers, InvalidAnswer, Person, canonical_answers }
import ./matching/merging { Survivors }
import ./matching/placing { Placements, people_by_row }
import ./matching/plan { Repair }
import ./matching/policy { Policy }
import ./matching/pool { Pool }
import ./matching/record {
  InvalidRecord, Record, Source, are_valid, canonical, has_id, repeat_nothing,
}
import ./matching/repairing { check_single_values, repaired, repairs_of }
import ./matching/striking { check_struck_values, misspelled_strike }
import ./proofs/heeding
import ./proofs/mending { Reading }
import ./proofs/run { is_pool_of }
import ./review_promises { Review }

// The pool has the repaired store, and the rows as they were struck and placed.
pub data Reviewed { pool: Pool, repairs: List<Repair> }

pub fn apply_answers(
  policy: Policy,
  stored: [Record],
  batch: [Record],
  answers: [Answer],
) -> Reviewed fails InvalidRecord | InvalidAnswer {
  spec review = Review.as_read(policy, stored, batch, answers)

  claim if succeeds { result.follows(review) }
  claim if succeeds {
    stored.all_distinct(each => each.id) and batch.all_distinct(each => each.id)
  }

  claim if answers.is_empty() {
    succeeds == (are_valid(policy, stored) and are_valid(policy, batch))
  }

  claim if answers.is_empty() and succeeds {
    result.repairs.is_empty()
      and identical(result.pool, Pool(canonical(policy, stored), canonical(policy, batch)))
  }

  given = Answers(canonical_answers(policy, answers))
  prove if answers.is_empty() { given.is_empty() }
  survivors = Survivors(given)
  originals = canonical(policy, stored)
  rows = canonical(policy, batch)
  spec reading = Reading { review, given, survivors, originals }
  spec unstruck_rows = rows

  misspelled = misspelled_strike(policy, given, originals, :stored)
    else misspelled_strike(policy, given, rows, :batch)
  repairs = repairs_of(originals, given, survivors)
  entities = given.struck_and_checked(policy, originals, :stored)
  incoming = given.struck_and_checked(policy, rows, :batch)
  check_single_values(policy, repairs)
  spec unrepaired = entities
  proof ids_were_distinct(entities, reading.originals, :stored, given)
  proof ids_were_distinct(incoming, unstruck_rows, :batch, given)
  prove reading.is_right()

  var pool = Pool(repaired(entities, repairs), incoming)
  place_rows(edit pool, policy, people_by_row(given, survivors))

  // These come last, so that any other mistake is the one that's reported.
  check_struck_values(given, survivors, repairs)
  if misspelled is some(flaw) { fail flaw }
  proof {
    mending.strikes_are_not_undone(repairs, reading)
    mending.strikes_are_not_misspelled(unstruck_rows, reading)
    mending.repairs_are_called_for(repairs, reading)
    mending.rows_are_struck(pool.batch(), unstruck_rows, repairs, reading)
    mending.store_is_repaired(pool.stored(), unrepaired, repairs, reading)
    mending.lists_make_the_pool(pool, review.after(repairs))
    mending.repairs_repeat_no_id(repairs, review)
    heeding.people_are_those_named(pool, unrepaired, repairs, reading)
  }

  Reviewed { pool, repairs }
}

fn place_rows(edit pool: Pool, policy: Policy, take people: Map<Text, Person>) {
  proved require pool.placements.is_empty()

  claim pool.members == old pool.members, pool.batch_size == old pool.batch_size
  claim pool.placements.people == old people
  claim pool.placements.cite_holders_in(pool), pool.placements.give_up_enough(policy, pool)
  claim if (old people).is_empty() { identical(pool.placements, Placements.empty()) }

  pool.placements = Placements(policy, pool, people)
}

pub spec fn Reviewed.follows(self, review: Review) -> Bool {
  after = review.after(@repairs)
  review.calls_for(@repairs)
    and review.no_strike_is_undone(@repairs)
    and review.no_strike_is_misspelled()
    and is_pool_of(@pool, after)
    and after.stored.all_distinct(entity => entity.id)
    and (every row in review.input.batch { has_id(@pool.batch(), row.id) })
    and heeding.has_people_of(@pool, review)
    and @pool.placements.cite_holders_in(@pool)
    and @pool.placements.give_up_enough(review.input.policy, @pool)
}

proof fn ids_were_distinct(struck: [Record], originals: [Record], source: Source, given: Answers) {
  require given.are_struck(struck, originals, source),
    repeat_nothing(struck),
    given.name_only(struck, source)

  claim originals.all_distinct(record => record.id), given.name_only(originals, source)
}
