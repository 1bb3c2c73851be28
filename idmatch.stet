// Decides whether each incoming record creates, updates or conflicts with a stored one, when it
// carries several exact identifiers of differing strength.

pub module

import ./matching/answer
import ./matching/deciding
import ./matching/grouping
import ./matching/identifier as identifiers
import ./matching/linking
import ./matching/plan as plans
import ./matching/policy as policies
import ./matching/pool as pools
import ./matching/record as records
import ./promises { Input, Review, shows_no_answers }
import ./proofs/chains_are_followed
import ./proofs/decisions_match_groups
import ./proofs/links_are_right
import ./proofs/no_mismatch_or_loss
import ./proofs/no_second_holder
import ./proofs/nobody_is_decided_twice
import ./proofs/only_mismatches_part
import ./proofs/reasons_are_right
import ./proofs/repairs_are_right
import ./proofs/rows_go_where_placed
import ./reviewing { Reviewed, apply_answers }

pub type Identifier = identifiers.Identifier
pub type Kind = policies.Kind
pub type Policy = policies.Policy
pub type RepeatedKind = policies.RepeatedKind

pub type Record = records.Record
pub type InvalidRecord = records.InvalidRecord
pub type Source = records.Source
pub type Flaw = records.Flaw

pub type Answer = answer.Answer
pub type Person = answer.Person
pub type InvalidAnswer = answer.InvalidAnswer

pub type Plan = plans.Plan
pub type Repair = plans.Repair
pub type Creation = plans.Creation
pub type Update = plans.Update
pub type Withheld = plans.Withheld
pub type Conflict = plans.Conflict
pub type Reason = plans.Reason
pub type Match = pools.Match

// Links a batch to the stored entities and to itself, and says what to do with each of its records.
// It fails if either list repeats an id, or has a value of a kind that the policy doesn't rank.
pub fn resolve(policy: Policy, stored: [Record], batch: [Record]) -> Plan fails InvalidRecord {
  // promises.stet has a map of these, and README.md has them in plain words.
  spec input = Input.as_read(policy, stored, batch)

  claim succeeds == (records.are_valid(policy, stored) and records.are_valid(policy, batch))
  claim if succeeds { shows_no_answers(result) }
  claim if succeeds { input.is_accounted_for(result) }
  claim if succeeds { input.is_divided_by(result) }
  claim if succeeds { input.store_has_no_new_mismatch(result) }
  claim if succeeds { input.store_has_no_new_duplicate(result) }
  claim if succeeds { input.store_loses_nothing(result) }
  claim if succeeds { input.links_are_right(result) }
  claim if succeeds { input.chains_are_followed(result) }
  claim if succeeds { input.only_mismatches_part(result) }
  claim if succeeds { input.reasons_are_right(result) }
  claim if succeeds {
    every record in batch { result.times_decided(record.id) == 1 }
  }

  // This is for the law about renaming, in proved.stet.
  claim if succeeds { decisions_match_groups.is_grouped_in_rounds(result, input) }

  entities = records.canonical(policy, stored)
  incoming = records.canonical(policy, batch)
  records.validate(policy, entities, :stored)
  records.validate(policy, incoming, :batch)
  proof records.distinct_ids_occur_once(incoming)

  pool = pools.Pool(entities, incoming)
  linker = linking.Linker(policy, pool)
  plan = deciding.decide(policy, pool.placements, grouping.find_groups(linker, pool))
  proof {
    decisions_match_groups.cleaning_keeps_what_matters(pool, input)
    decisions_match_groups.nothing_is_placed(plan, linker, input)
    no_mismatch_or_loss.identifiers_are_accounted_for(plan, linker, input)
    nobody_is_decided_twice.decisions_are_apart(plan, linker, input)
    no_mismatch_or_loss.store_keeps_its_rules(plan, input)
    no_second_holder.no_value_is_given_twice(plan, linker, input)
    links_are_right.links_hold_each_decision_together(plan, linker, input)
    chains_are_followed.every_chain_is_followed(plan, linker, input)
    only_mismatches_part.every_parting_has_a_cause(plan, linker, input)
    reasons_are_right.every_reason_is_true(plan, linker, input)
  }

  plan
}

// Resolves a batch as a reviewer's answers say. The plan lists the repairs that they call for, and
// decides the rows against the repaired store. It fails as `resolve` does, or with InvalidAnswer.
pub fn resolve_with_answers(
  policy: Policy,
  stored: [Record],
  batch: [Record],
  answers: [Answer],
) -> Plan fails InvalidRecord | InvalidAnswer {
  spec review = Review.as_read(policy, stored, batch, answers)

  claim if answers.is_empty() {
    succeeds == (records.are_valid(policy, stored) and records.are_valid(policy, batch))
  }

  claim if succeeds { review.calls_for(result.repairs) }
  claim if succeeds { review.after(result.repairs).is_accounted_for(result) }
  claim if succeeds { review.after(result.repairs).is_divided_by(result) }
  claim if succeeds {
    review.after(result.repairs).store_has_no_new_mismatch(result)
  }

  claim if succeeds {
    review.after(result.repairs).store_has_no_new_duplicate(result)
  }

  claim if succeeds { review.loses_only_struck_values(result) }
  claim if succeeds { review.no_strike_is_undone(result.repairs) }
  claim if succeeds { review.no_strike_has_unknown_kind() }
  claim if succeeds { review.placements_are_heeded(result) }
  claim if succeeds and review.places_every_row() { review.each_conflict_has_a_mismatch(result) }
  claim if succeeds {
    every record in batch { result.times_decided(record.id) == 1 }
  }

  Reviewed { pool, repairs } = apply_answers(policy, stored, batch, answers)
  linker = linking.Linker(policy, pool)
  groups = grouping.find_groups(linker, pool)
  plan = Plan { ..deciding.decide(policy, pool.placements, groups), repairs }
  proof {
    spec input = review.after(plan.repairs)
    records.distinct_ids_occur_once(pool.batch())
    no_mismatch_or_loss.identifiers_are_accounted_for(plan, linker, input)
    nobody_is_decided_twice.decisions_are_apart(plan, linker, input)
    no_mismatch_or_loss.store_keeps_its_rules(plan, input)
    no_second_holder.no_value_is_given_twice(plan, linker, input)
    repairs_are_right.only_struck_values_are_lost(plan, review)
    rows_go_where_placed.placed_rows_go_to_their_people(plan, linker, review)
    rows_go_where_placed.only_mismatches_hold_placed_rows(plan, linker, review)
  }

  plan
}

// The batch's meaningful identifiers, sorted and without repeats. Only the stored entities that
// hold one of them, or that an answer names, affect the plan. So a caller with a large store can
// load just those, each with all of its identifiers. The values of a kind that ignores case are in
// lower case, and the store has to be searched for them without regard to case.
pub fn identifiers_to_look_up(policy: Policy, batch: [Record]) -> List<Identifier> {
  claim every value: Identifier {
    result.has(value)
      == (policy.is_meaningful(value)
        and any record in batch { record.as_read(policy).identifiers.has(value) })
  }

  values = batch.flat_map(record => record.cleaned(policy).identifiers)
  prove every value: Identifier {
    values.has(value) == any record in batch { record.cleaned(policy).identifiers.has(value) }
  }

  identifiers.distinct(values)
}
