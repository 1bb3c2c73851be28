// Rule 8. Why a placed row goes to its person, and why only a mismatch holds it up if every row is
// placed.

import ../matching/answer { Person }
import ../matching/deciding { is_reason_for }
import ../matching/grouping { Group }
import ../matching/identifier { Identifier }
import ../matching/linking { Linker }
import ../matching/placing { Placements, are_people_in, two_people_have }
import ../matching/plan { Plan, Reason, Repair }
import ../matching/policy { Policy }
import ../matching/pool { Pool }
import ../matching/reach { is_contested, mismatch_on }
import ../matching/record { Name, Record, has_id }
import ../matching/repairing { are_repaired, are_repairs_of }
import ../promises { Review, entity_named }
import ./decisions_match_groups {
  Case, group_holds_what_its_members_do, ids_name_the_group, is_plan_of, name_of,
}
import ./links_are_right { findings_are_true, members_where }
import ./repairs_are_right { ReviewForms, survivors_are_real }

// Whether just the rows that the answers place are placed, each with the person or their survivor.
pub spec fn has_people_of(pool: Pool, review: Review) -> Bool {
  opaque
  every row: Text {
    pool.placements.people.has(row) == review.is_placed(row) and every named: Person {
      if review.answers.has(:place(row, named)) {
        has_id(pool.batch(), row)
          and pool.placements.people.get(row) is some(person)
          and stands_for(person, named, pool, review)
      }
    }
  }
}

spec fn stands_for(person: Person, named: Person, pool: Pool, review: Review) -> Bool {
  match named {
    :stored(entity) => person is :stored(survivor)
      and review.survives_as(entity, survivor)
      and has_id(pool.stored(), survivor)
    :new(_) => person == named
  }
}

pub proof fn people_are_those_named(pool: Pool, repairs: [Repair], forms: ReviewForms) {
  require forms.is_right(), are_people_in(pool.placements.people, forms.answers, forms.survivors)
  require are_repairs_of(repairs, forms.entities, forms.answers, forms.survivors)
  require are_repaired(pool.stored(), forms.entities, repairs)
  require forms.answers.name_only(pool.batch(), :batch)

  claim has_people_of(pool, forms.review)

  survivors_are_real(forms)
  prove every id: Text {
    if forms.answers.ids_named(:stored).has(id) {
      has_id(pool.stored(), forms.survivors.survivor(id))
    }
  }
}

pub proof fn placed_rows_go_to_their_people(plan: Plan, linker: Linker, review: Review) {
  require is_plan_of(plan, linker, review.after(plan.repairs)), has_people_of(linker.pool, review)

  claim review.placements_are_heeded(plan)

  prove every case: Case {
    if case.is_right() and has_people_of(case.linker.pool, review) {
      review.is_heeded_by(case.decision)
    }
  } by {
    prove every row: Text {
      every named: Person {
        if case.decision.records.has(row)
            and review.answers.has(:place(row, named))
            and not case.decision.is_conflict {
          review.is_for(case.decision, named)
        }
      }
    } by {
      decision_is_for_its_person(case, row, named, review)
    }
  }
}

proof fn placed_rows_are_listed(case: Case, review: Review) {
  require case.is_right(), has_people_of(case.linker.pool, review)

  claim every row: Text {
    case.decision.placed.has(row) == (case.decision.records.has(row) and review.is_placed(row))
  }
}

proof fn decision_is_for_its_person(case: Case, row: Text, named: Person, review: Review) {
  require case.is_right(), has_people_of(case.linker.pool, review), not case.decision.is_conflict
  require case.decision.records.has(row), review.answers.has(:place(row, named))

  claim review.is_for(case.decision, named)

  spec people = case.linker.pool.placements.people
  placed_rows_are_listed(case, review)
  if people.get(row) is some(person) {
    person_is_in_the_decision(case, row, person)
    if named is :new(_) {
      prove case.decision.stored.is_empty() and every other: Text {
        if case.decision.records.has(other) and people.has(other) { people.get(other) == person }
      }
    }
  }
}

proof fn person_is_in_the_decision(case: Case, row: Text, person: Person) {
  spec pool = case.linker.pool

  require case.is_right(), case.decision.records.has(row), pool.placements.people.get(row) == person

  claim every member in 0..pool.members.size {
    if pool.belongs_to(member, person) { case.decision.names(name_of(member, pool)) }
  }

  ids_name_the_group(case)
  prove case.decision.names(Name { source: :batch, id: row })
}

spec fn is_all_placed(pool: Pool, policy: Policy) -> Bool {
  pool.placements.give_up_enough(policy, pool)
    and every row in 0..pool.batch_size { pool.placements.people.has(pool.members[row].id) }
}

pub proof fn only_mismatches_hold_placed_rows(plan: Plan, linker: Linker, review: Review) {
  require is_plan_of(plan, linker, review.after(plan.repairs)), has_people_of(linker.pool, review)
  require linker.pool.placements.give_up_enough(linker.policy, linker.pool)

  claim if review.places_every_row() { review.each_conflict_has_a_mismatch(plan) }

  if review.places_every_row() {
    prove every row in 0..linker.pool.batch_size {
      review.after(plan.repairs).has(name_of(row, linker.pool))
        and review.is_placed(linker.pool.members[row].id)
    }

    prove is_all_placed(linker.pool, linker.policy)
  }

  prove every case: Case {
    if case.is_right()
        and is_all_placed(case.linker.pool, case.linker.policy)
        and case.decision.is_conflict {
      not case.input.have_no_mismatch(case.decision.records, case.decision.stored)
    }
  } by {
    reason_takes_a_mismatch(case, case.decision.reasons[0])
  }
}

proof fn reason_takes_a_mismatch(case: Case, reason: Reason) {
  spec pool = case.linker.pool
  spec policy = case.input.policy

  require case.is_right(), is_all_placed(pool, case.linker.policy)
  require is_reason_for(reason, policy, pool.placements, case.group)

  claim not case.input.have_no_mismatch(case.decision.records, case.decision.stored)

  if reason is :several_values(_) {
    group_holds_what_its_members_do(case)
    return
  }

  spec person = pool.placements.people[pool.members[case.member].id]
  spec side = members_where(pool.members.size, member => pool.belongs_to(member, person))
  no_match_leaves_a_person(side, person, pool, case.linker.policy)
  group_is_its_person(case, side, person)
  group_has_one_person(case, person)
  one_person_can_only_be_in_doubt(case.group, person, reason, policy, pool.placements)
  prove every finding in case.group.findings {
    if finding.ruling is :ambiguous {
      not case.input.have_no_mismatch(case.decision.records, case.decision.stored)
    }
  } by {
    findings_are_true(case)
    doubt_takes_a_mismatch(case.linker, case.member, finding.evidence.identifier, side)
    group_holds_what_its_members_do(case)
  }
}

spec fn is_all_of(person: Person, group: Group, placements: Placements) -> Bool {
  group.records.size > 0
    and group.stored.all_distinct(entity => entity.id)
    and (every row in group.records { placements.people.get(row.id) == person })
    and every entity in group.stored { person == :stored(entity.id) }
}

proof fn one_person_can_only_be_in_doubt(
  group: Group,
  person: Person,
  reason: Reason,
  policy: Policy,
  placements: Placements,
) {
  require is_all_of(person, group, placements), is_reason_for(reason, policy, placements, group)

  claim reason is :several_values(_)
    or any finding in group.findings { finding.ruling is :ambiguous }
}

proof fn doubt_takes_a_mismatch(linker: Linker, member: Int, value: Identifier, side: [Size]) {
  require linker.group_offers(member, value), linker.pool.is_common(value)
  require is_contested(value, linker.policy, linker.pool)
  require no_match_leaves(side, linker.pool, linker.policy), side.size <= linker.pool.members.size
  require every other in 0..linker.pool.members.size {
    side.has(other) == linker.are_together(other, member)
  }

  claim any a: Identifier {
    linker.group_holds(member, a) and any b: Identifier {
      linker.policy.is_mismatch(a, b) and linker.group_holds(member, b)
    }
  }

  prove any stronger: Identifier { mismatch_on(side, stronger, linker.policy, linker.pool) }
}

spec fn is_person(side: [Size], person: Person, pool: Pool) -> Bool {
  every member: Size { side.has(member) == pool.belongs_to(member, person) }
}

spec fn no_match_leaves(side: [Size], pool: Pool, policy: Policy) -> Bool {
  pool.splits_no_person(side) and every value: Identifier {
    if policy.links_by(value) {
      pool.is_on_one_side(side, value) or not pool.is_common(value)
    }
  }
}

proof fn no_match_leaves_a_person(side: [Size], person: Person, pool: Pool, policy: Policy) {
  require is_all_placed(pool, policy), is_person(side, person, pool)

  claim no_match_leaves(side, pool, policy)

  prove every row in 0..pool.batch_size {
    every other in 0..pool.members.size {
      every value: Identifier {
        if policy.links_by(value) and pool.offers(row, value) and pool.offers(other, value) {
          side.has(row) == side.has(other)
        }
      }
    }
  } by {
    prove pool.has_holder(name_of(row, pool), value)
      and pool.has_holder(name_of(other, pool), value)

    // Or else the row would have given the value up.
    prove not two_people_have(value, pool, pool.placements.people)
  }
}

proof fn group_is_its_person(case: Case, side: [Size], person: Person) {
  spec pool = case.linker.pool

  require pool.belongs_to(case.member, person), side.size <= pool.members.size
  require is_person(side, person, pool), no_match_leaves(side, pool, case.linker.policy)

  claim every member in 0..pool.members.size {
    side.has(member) == case.linker.are_together(member, case.member)
  }

  prove every value: Identifier {
    if case.linker.has_link(value) { case.linker.policy.links_by(value) and pool.is_common(value) }
  }
}

proof fn group_has_one_person(case: Case, person: Person) {
  spec pool = case.linker.pool

  require 0 <= case.member < pool.batch_size, case.group.is_that_of(case.member, case.linker)
  require every member in 0..pool.members.size {
    if case.linker.are_together(member, case.member) { pool.belongs_to(member, person) }
  }

  claim is_all_of(person, case.group, pool.placements)

  prove case.group.records.has(pool.members[case.member])
}
