// What the other proofs rest on, for `resolve` and `resolve_with_answers` alike. Each decision is
// about one of the linker's groups, and the pool has just the caller's records, as any answers left
// them. This gathers what each stage claims, and puts it in terms of those records.

import ../matching/deciding { is_decision_for }
import ../matching/decision { Decision, decisions }
import ../matching/grouping { Group }
import ../matching/identifier { Identifier }
import ../matching/linking { Linker }
import ../matching/plan { Plan }
import ../matching/pool { Pool }
import ../matching/record { Name, Record, are_cleaned, has_id }
import ../promises { Input, shows_no_answers }

pub spec fn is_pool_of(pool: Pool, input: Input) -> Bool {
  every name: Name {
    input.has(name) == (any member in 0..pool.members.size { pool.is_named(member, name) })
      and every value: Identifier {
        input.holds(name, value) == any member in 0..pool.members.size {
          pool.is_named(member, name) and pool.holds(member, value)
        }
      }
  }
}

pub spec fn is_linker_of(linker: Linker, input: Input) -> Bool {
  identical(linker.policy, input.policy) and is_pool_of(linker.pool, input)
}

pub proof fn cleaning_keeps_what_matters(pool: Pool, input: Input) {
  require are_cleaned(input.policy, pool.stored(), input.stored)
  require are_cleaned(input.policy, pool.batch(), input.batch)

  claim is_pool_of(pool, input)
}

// One decision, with its group and one of that group's batch records.
pub spec data Case { input: Input, linker: Linker, decision: Decision, group: Group, member: Int }

pub spec fn Case.is_right(self) -> Bool {
  is_linker_of(@linker, @input)
    and 0 <= @member < @linker.pool.batch_size
    and @group.is_that_of(@member, @linker)
    and is_decision_for(@decision, @input.policy, @linker.pool.placements, @group)
}

pub spec fn Case.has_no_placements(self) -> Bool { @linker.pool.placements.is_empty() }

pub spec fn is_plan_of(plan: Plan, linker: Linker, input: Input) -> Bool {
  is_linker_of(linker, input) and every decision in decisions(plan) {
    any group: Group {
      any member in 0..linker.pool.batch_size {
        Case { input, linker, decision, group, member }.is_right()
      }
    }
  }
}

pub proof fn nothing_is_placed(plan: Plan, linker: Linker, input: Input) {
  require is_plan_of(plan, linker, input),
    linker.pool.placements.is_empty(),
    plan.repairs.is_empty()

  claim shows_no_answers(plan)

  prove every case: Case {
    if case.is_right() and case.has_no_placements() {
      case.decision.placed.is_empty() and case.decision.given_up.is_empty()
    }
  } by {
    prove case.decision.given_up.is_empty() or case.decision.given_up.has(case.decision.given_up[0])
  }
}

pub spec fn is_grouped_in_rounds(plan: Plan, input: Input) -> Bool {
  any linker: Linker {
    is_plan_of(plan, linker, input)
      and linker.pool.placements.is_empty()
      and linker.has_grouped(linker.policy.kinds.size)
  }
}

pub spec fn name_of(member: Int, pool: Pool) -> Name {
  require 0 <= member < pool.members.size
  claim pool.is_named(member, result)

  Name {
    source: if member < pool.batch_size { :batch } else { :stored },
    id: pool.members[member].id,
  }
}

// Whether a decision names just the members that are linked to this one.
pub spec fn is_about(decision: Decision, member: Int, linker: Linker) -> Bool {
  every name: Name {
    decision.names(name) == any other in 0..linker.pool.members.size {
      linker.pool.is_named(other, name) and linker.are_together(other, member)
    }
  }
}

pub proof fn ids_name_the_group(case: Case) {
  require case.is_right()

  claim is_about(case.decision, case.member, case.linker)

  // Of all that's known of the decision, only its ids matter here.
  prove every id: Text {
    case.decision.records.has(id) == has_id(case.group.records, id)
      and case.decision.stored.has(id) == has_id(case.group.stored, id)
  }
}

pub proof fn each_decision_is_about_a_group(plan: Plan, linker: Linker, input: Input) {
  require is_plan_of(plan, linker, input)

  claim every decision in decisions(plan) {
    any member in 0..linker.pool.batch_size { is_about(decision, member, linker) }
  }

  prove every case: Case {
    if case.is_right() { is_about(case.decision, case.member, case.linker) }
  } by {
    ids_name_the_group(case)
  }
}

pub proof fn group_holds_what_its_members_do(case: Case) {
  require case.is_right()

  claim every value: Identifier {
    case.group.holds(value) == case.linker.group_holds(case.member, value)
  }

  claim every value: Identifier {
    case.group.holds(value)
      == case.input.any_holds(case.decision.records, case.decision.stored, value)
  }

  claim every value: Identifier {
    case.group.has_stored(value) == case.input.any_holds([], case.decision.stored, value)
  }

  ids_name_the_group(case)
  group_holds_what_is_linked(case.group, case.member, case.linker)  // This needs no decision.
  spec pool = case.linker.pool
  prove every name: Name {
    every value: Identifier {
      if name.is_among([], case.decision.stored) and case.input.holds(name, value) {
        case.group.has_stored(value)
      }
    }
  } by {
    prove name.source is :stored and case.decision.names(name)
  }

  prove every member in 0..pool.members.size {
    every value: Identifier {
      if pool.holds(member, value) { case.input.holds(name_of(member, pool), value) }
    }
  }
}

proof fn group_holds_what_is_linked(group: Group, member: Int, linker: Linker) {
  require group.is_that_of(member, linker)

  claim every value: Identifier { group.holds(value) == linker.group_holds(member, value) }
}
