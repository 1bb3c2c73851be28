// Rule 4. Why a conflict's reasons, and what a withheld value is overruled by, are true of the
// records.

import ../matching/deciding { is_reason_for, is_unfindable }
import ../matching/holdings { is_withheld_from }
import ../matching/identifier { Identifier }
import ../matching/linking { Linker }
import ../matching/plan { Plan, Reason, Withheld }
import ../matching/reach { is_contested, is_contested_by }
import ../promises { Input }
import ./chains_are_followed { contest_is_real, sides_correspond }
import ./decisions_match_groups { Case, group_holds_what_its_members_do, is_plan_of }
import ./links_are_right { findings_are_true, matches_are_real }

pub proof fn every_reason_is_true(plan: Plan, linker: Linker, input: Input) {
  require linker.pool.placements.is_empty()
  require is_plan_of(plan, linker, input)

  claim input.reasons_are_right(plan)

  prove every case: Case {
    if case.is_right() and case.has_no_placements() { case.input.is_explained(case.decision) }
  } by {
    prove every reason in case.decision.reasons {
      case.input.is_true_of(case.decision, reason)
    } by {
      reason_is_true(case, reason)
    }

    prove every each in case.decision.withheld {
      case.input.is_rightly_withheld(case.decision, each)
    } by {
      overruling_is_true(case, each)
    }
  }
}

proof fn reason_is_true(case: Case, reason: Reason) {
  require case.is_right(), case.has_no_placements()
  require is_reason_for(reason, case.input.policy, case.linker.pool.placements, case.group)

  claim case.input.is_true_of(case.decision, reason)

  group_holds_what_its_members_do(case)
  if reason is :ambiguous(evidence) {
    findings_are_true(case)
    matches_are_real(case.linker.pool, case.input)
    contest_is_real(evidence.identifier, case.linker.pool, case.input)
    prove every value: Identifier {
      if case.group.is_overruled(value) {
        case.input.is_common(value) and case.input.is_contested(value)
      }
    } by {
      prove is_contested(value, case.input.policy, case.linker.pool)
    }
  }
}

proof fn overruling_is_true(case: Case, withheld: Withheld) {
  require case.is_right(), case.has_no_placements(), is_withheld_from(withheld, case.group)

  claim case.input.is_rightly_withheld(case.decision, withheld)

  spec value = withheld.disputed.identifier
  group_holds_what_its_members_do(case)
  findings_are_true(case)
  matches_are_real(case.linker.pool, case.input)
  sides_correspond(value, case.linker.pool, case.input)
}
