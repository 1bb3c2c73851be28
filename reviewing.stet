// Checks a reviewer's answers, and applies them to the records before any are matched.

import ./matching/answer { Answer, Answers, InvalidAnswer, Person, canonical_answers }
import ./matching/merging { Survivors }
import ./matching/placing { Placements, are_people_in, people_by_row }
import ./matching/plan { Repair }
import ./matching/policy { Policy }
import ./matching/pool { Pool }
import ./matching/record {
  InvalidRecord, Record, Source, are_cleaned, are_valid, canonical, has_id, is_canonical,
  repeat_nothing, validate_except,
}
import ./matching/repairing { are_repairs_of, check_single_values, repaired, repairs_of }
import ./matching/striking {
  check_for_undone_strikes, check_for_unknown_kinds, is_struck, struck_rows,
}
import ./promises { Review }
import ./proofs/decisions_match_groups { is_pool_of }
import ./proofs/repairs_are_right { ReviewForms }
import ./proofs/rows_go_where_placed

// A call that isn't refused. Its records are canonical, and no answer has changed them yet.
data Accepted {
  answers: Answers,
  survivors: Survivors,
  entities: List<Record>,
  rows: List<Record>,
  repairs: List<Repair>,
  people: Map<Text, Person>,
}

// The pool has the repaired store, and the rows as they were struck and placed.
pub data Reviewed { pool: Pool, repairs: List<Repair> }

// Every refusal comes from here. The first step that fails gives it, so their order is a rule.
fn check_answers(policy: Policy, stored: [Record], batch: [Record], given: [Answer]) -> Accepted
    fails InvalidRecord | InvalidAnswer {
  spec review = Review.as_read(policy, stored, batch, given)

  claim if succeeds { result.follows(review) }
  claim if succeeds {
    stored.all_distinct(each => each.id) and batch.all_distinct(each => each.id)
  }

  claim if given.is_empty() {
    succeeds == (are_valid(policy, stored) and are_valid(policy, batch))
  }

  claim if given.is_empty() and succeeds {
    result.changes_nothing()
      and result.entities == canonical(policy, stored)
      and result.rows == canonical(policy, batch)
  }

  answers = Answers(canonical_answers(policy, given))

  survivors = Survivors(answers)  // merged_into_itself or merged_twice, then merged_in_a_circle

  entities = canonical(policy, stored)
  check_records(policy, answers, entities, :stored)  // InvalidRecord, then unknown_id

  rows = canonical(policy, batch)
  check_records(policy, answers, rows, :batch)  // InvalidRecord, then unknown_id

  repairs = repairs_of(entities, answers, survivors)
  check_single_values(policy, repairs)  // several_values

  people = people_by_row(answers, survivors)  // placed_twice

  check_for_undone_strikes(answers, survivors, repairs)        // strike_undone
  check_for_unknown_kinds(policy, answers, entities, :stored)  // unknown_kind
  check_for_unknown_kinds(policy, answers, rows, :batch)       // unknown_kind

  proof {
    spec forms = ReviewForms { review, answers, survivors, entities }
    repairs_are_right.strikes_are_not_undone(repairs, forms)
    repairs_are_right.struck_kinds_are_known(rows, forms)
    repairs_are_right.repairs_are_called_for(repairs, forms)
  }

  Accepted { answers, survivors, entities, rows, repairs, people }
}

// A struck value doesn't make its record invalid, since that's how a reviewer gets rid of it.
fn check_records(policy: Policy, answers: Answers, records: [Record], source: Source)
    fails InvalidRecord | InvalidAnswer {
  proved require is_canonical(policy, records)

  claim if succeeds {
    repeat_nothing(records) and answers.name_only(records, source)
  }

  claim if answers.is_empty() { succeeds == are_valid(policy, records) }

  validate_except(policy, records, source, (id, value) => is_struck(value, id, source, answers))
  answers.check_ids(records, source)
}

pub fn apply_answers(policy: Policy, stored: [Record], batch: [Record], given: [Answer]) -> Reviewed
    fails InvalidRecord | InvalidAnswer {
  spec review = Review.as_read(policy, stored, batch, given)

  claim if succeeds { result.follows(review) }
  claim if succeeds {
    stored.all_distinct(each => each.id) and batch.all_distinct(each => each.id)
  }

  claim if given.is_empty() {
    succeeds == (are_valid(policy, stored) and are_valid(policy, batch))
  }

  claim if given.is_empty() and succeeds {
    result.repairs.is_empty()
      and identical(result.pool, Pool(canonical(policy, stored), canonical(policy, batch)))
  }

  accepted = check_answers(policy, stored, batch, given)
  spec before = accepted
  Accepted { answers, entities, rows, repairs, people, .. } = take accepted
  var pool = Pool(repaired(entities, repairs), struck_rows(rows, answers))
  place_rows(edit pool, policy, people)
  proof {
    spec forms = before.forms(review)
    repairs_are_right.rows_are_struck(pool.batch(), before.rows, repairs, forms)
    repairs_are_right.store_is_repaired(pool.stored(), repairs, forms)
    repairs_are_right.lists_make_the_pool(pool, review.after(repairs))
    repairs_are_right.repairs_repeat_no_id(repairs, review)
    rows_go_where_placed.people_are_those_named(pool, repairs, forms)
  }

  Reviewed { pool, repairs }
}

fn place_rows(edit pool: Pool, policy: Policy, take people: Map<Text, Person>) {
  proved require pool.placements.is_empty()

  claim pool.members == old pool.members, pool.batch_size == old pool.batch_size
  claim pool.placements.people == old people
  claim pool.placements.cite_holders_in(pool), pool.placements.give_up_enough(policy, pool)
  claim if (old people).is_empty() { identical(pool.placements, Placements.empty()) }

  pool.placements = Placements(policy, pool, people)
}

spec fn Accepted.forms(self, review: Review) -> ReviewForms {
  ReviewForms { review, answers: @answers, survivors: @survivors, entities: @entities }
}

spec fn Accepted.follows(self, review: Review) -> Bool {
  @forms(review).is_right()
    and are_cleaned(review.input.policy, @rows, review.input.batch)
    and @answers.name_only(@rows, :batch)
    and repeat_nothing(@entities)
    and repeat_nothing(@rows)
    and are_repairs_of(@repairs, @entities, @answers, @survivors)
    and (every repair in @repairs { repair.identifiers.all_distinct(each => each) })
    and are_people_in(@people, @answers, @survivors)
    and review.calls_for(@repairs)
    and review.no_strike_is_undone(@repairs)
    and review.no_strike_has_unknown_kind()
}

spec fn Accepted.changes_nothing(self) -> Bool {
  @answers.is_empty() and @repairs.is_empty() and @people.is_empty()
}

pub spec fn Reviewed.follows(self, review: Review) -> Bool {
  after = review.after(@repairs)
  review.calls_for(@repairs)
    and review.no_strike_is_undone(@repairs)
    and review.no_strike_has_unknown_kind()
    and is_pool_of(@pool, after)
    and after.stored.all_distinct(entity => entity.id)
    and (every row in review.input.batch { has_id(@pool.batch(), row.id) })
    and rows_go_where_placed.has_people_of(@pool, review)
    and @pool.placements.cite_holders_in(@pool)
    and @pool.placements.give_up_enough(review.input.policy, @pool)
}
