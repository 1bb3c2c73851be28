// Why the store keeps its rules once a plan has been carried out.

import /matching/decision { Decision, decisions }
import /matching/grouping { Group }
import /matching/linking { Linker }
import /matching/plan { Plan }
import /matching/record { Name }
import /promises { Input }
import ./run { Case, group_holds_what_its_members_do, is_plan_of }

pub proof fn identifiers_are_accounted_for(plan: Plan, linker: Linker, input: Input) {
  require is_plan_of(plan, linker, input)

  claim input.is_accounted_for(plan)

  prove every case: Case {
    if case.is_right() and not case.decision.is_conflict {
      case.input.is_accounted_for_in(case.decision)
    }
  } by {
    group_holds_what_its_members_do(case)
  }
}

pub proof fn no_decision_has_a_mismatch(plan: Plan, input: Input) {
  require input.is_accounted_for(plan)

  claim plan.keeps_single_values(input.policy)
  claim plan.respects_mismatches(input.policy, input.stored, input.batch)

  prove every creation in plan.creations {
    input.is_accounted_for_in(Decision.of_creation(creation))
  }

  prove every update in plan.updates { input.is_accounted_for_in(Decision.of_update(update)) }
  prove every record in input.batch {
    every value in record.identifiers {
      if input.policy.is_meaningful(value) {
        input.holds(Name { source: :batch, id: record.id }, value)
      }
    }
  }

  prove every entity in input.stored {
    every value in entity.identifiers {
      if input.policy.is_meaningful(value) {
        input.holds(Name { source: :stored, id: entity.id }, value)
      }
    }
  }
}
