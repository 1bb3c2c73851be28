// Rules 1 and 9. Why carrying out a plan gives no entity a mismatch, and loses no stored value.

import ../matching/deciding { stores_what_it_may }
import ../matching/decision { Decision, decisions }
import ../matching/grouping { Group }
import ../matching/identifier { Identifier }
import ../matching/linking { Linker }
import ../matching/plan { Plan }
import ../matching/record { Name, Record }
import ../promises { Entity, Input }
import ./decisions_match_groups { Case, group_holds_what_its_members_do, is_plan_of }
import ./links_are_right { findings_are_true }

pub proof fn identifiers_are_accounted_for(plan: Plan, linker: Linker, input: Input) {
  require is_plan_of(plan, linker, input)

  claim input.is_accounted_for(plan)

  prove every case: Case {
    if case.is_right() and not case.decision.is_conflict {
      case.input.is_accounted_for_in(case.decision)
    }
  } by {
    decision_is_accounted_for(case)
  }
}

proof fn decision_is_accounted_for(case: Case) {
  require case.is_right(), not case.decision.is_conflict

  claim case.input.is_accounted_for_in(case.decision)

  group_holds_what_its_members_do(case)

  // So a value that's left out is one that the group holds.
  overruled_values_are_held(case)

  // Of all that's known of the decision, only this matters here.
  prove stores_what_it_may(
    case.decision, case.input.policy, case.linker.pool.placements, case.group,
  )
}

proof fn overruled_values_are_held(case: Case) {
  require case.is_right()

  claim every value: Identifier {
    if case.group.is_overruled(value) { case.group.holds(value) }
  }

  findings_are_true(case)
  group_holds_what_its_members_do(case)
}

pub spec fn is_written_by(entity: Entity, decision: Decision) -> Bool {
  not decision.is_conflict
    and entity.records == decision.records
    and entity.stored == decision.stored
    and entity.identifiers == decision.identifiers
}

pub proof fn entity_is_updated_once(before: Record, plan: Plan, input: Input) {
  require input.is_divided_by(plan)

  spec entity = Entity.updated(before, plan)
  claim if entity.is_written {
    any decision in decisions(plan) { is_written_by(entity, decision) }
  }

  spec name = Name { source: :stored, id: before.id }
  prove every at, update in plan.updates {
    decisions(plan)[plan.creations.size + at] == Decision.of_update(update)
      and Decision.of_update(update).names(name) == (update.stored == before.id)
  }

  // Two updates of one entity would both name it.
  prove every a, first in plan.updates {
    every b, second in plan.updates {
      if first.stored == before.id and second.stored == before.id { a == b }
    }
  }
}

pub proof fn store_keeps_its_rules(plan: Plan, input: Input) {
  require input.is_divided_by(plan), input.is_accounted_for(plan)

  claim input.store_has_no_new_mismatch(plan)
  claim input.store_loses_nothing(plan)

  prove every before in input.stored {
    entity = Entity.updated(before, plan)
    if entity.is_written {
      any decision in decisions(plan) { is_written_by(entity, decision) }
    }
  } by {
    entity_is_updated_once(before, plan, input)
  }

  prove every entity in input.store_after(plan) {
    if entity.is_written {
      any decision in decisions(plan) { is_written_by(entity, decision) }
    }
  }

  prove every before in input.stored {
    every value in before.identifiers {
      if input.policy.is_meaningful(value) { Entity.updated(before, plan).identifiers.has(value) }
    }
  } by {
    prove input.holds(Name { source: :stored, id: before.id }, value)
    prove input.any_holds([], [before.id], value)
  }
}
