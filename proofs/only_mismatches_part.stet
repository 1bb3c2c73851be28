// Rule 6. Why a record only goes ahead apart from its match if a stronger kind shows that they
// differ.

import ../matching/decision { Decision, decisions }
import ../matching/identifier { Identifier }
import ../matching/linking { Linker }
import ../matching/plan { Plan }
import ../matching/record { Name }
import ../promises { Input, are_together, is_held_back }
import ./decisions_match_groups {
  Case, ids_name_the_group, is_about, is_linker_of, is_plan_of, name_of,
}
import ./links_are_right { members_hold_the_same }

pub proof fn every_parting_has_a_cause(plan: Plan, linker: Linker, input: Input) {
  require linker.pool.placements.is_empty()
  require is_plan_of(plan, linker, input), linker.has_settled(input.policy.kinds.size)
  require every record in linker.pool.batch() { plan.times_decided(record.id) > 0 }

  claim input.only_mismatches_part(plan)

  decisions_heed_doubts(plan, linker, input)
  prove every decision in decisions(plan) {
    every value: Identifier {
      every other: Name {
        if not decision.is_conflict
            and input.policy.links_by(value)
            and input.any_holds(decision.records, [], value)
            and input.holds(other, value)
            and not decision.names(other) {
          is_held_back(plan, other) or input.differs_above(plan, decision, other, value)
        }
      }
    }
  } by {
    prove any record in 0..linker.pool.batch_size {
      linker.pool.holds(record, value) and decides(decision, record, linker)
    }

    prove every record in 0..linker.pool.batch_size {
      every member in 0..linker.pool.members.size {
        if linker.pool.holds(record, value)
            and decides(decision, record, linker)
            and linker.pool.holds(member, value)
            and linker.pool.is_named(member, other) {
          is_held_back(plan, other) or input.differs_above(plan, decision, other, value)
        }
      }
    } by {
      prove not linker.are_together(record, member) and other == name_of(member, linker.pool)
      prove linker.pool.is_common(value)
      prove linker.is_settled(value)
      parting_has_a_cause(plan, decision, record, member, value, linker, input)
    }
  }
}

// Whether a decision is about this member's group, and is a conflict if that's in doubt.
spec fn decides(decision: Decision, member: Int, linker: Linker) -> Bool {
  is_about(decision, member, linker) and every value: Identifier {
    decision.is_conflict or not linker.is_in_doubt(member, value)
  }
}

spec fn decides_each_record(plan: Plan, linker: Linker) -> Bool {
  every record in 0..linker.pool.batch_size {
    any decision in decisions(plan) { decides(decision, record, linker) }
  }
}

proof fn decisions_heed_doubts(plan: Plan, linker: Linker, input: Input) {
  require is_plan_of(plan, linker, input)
  require every record in linker.pool.batch() { plan.times_decided(record.id) > 0 }

  claim every decision in decisions(plan) {
    every member in 0..linker.pool.members.size {
      if decision.names(name_of(member, linker.pool)) { decides(decision, member, linker) }
    }
  }

  claim decides_each_record(plan, linker)

  prove every case: Case {
    every member in 0..case.linker.pool.members.size {
      if case.is_right() and case.decision.names(name_of(member, case.linker.pool)) {
        decides(case.decision, member, case.linker)
      }
    }
  } by {
    ids_name_the_group(case)
    prove every value: Identifier {
      if case.linker.is_in_doubt(member, value) {
        any finding in case.group.findings { finding.ruling is :ambiguous }
      }
    }
  }

  prove every record in 0..linker.pool.batch_size {
    any decision in decisions(plan) { decision.names(name_of(record, linker.pool)) }
  }
}

proof fn parting_has_a_cause(
  plan: Plan,
  decision: Decision,
  record: Int,
  member: Int,
  value: Identifier,
  linker: Linker,
  input: Input,
) {
  require linker.pool.placements.is_empty()
  require is_linker_of(linker, input), decides_each_record(plan, linker)
  require decides(decision, record, linker), not decision.is_conflict
  require 0 <= member < linker.pool.members.size, linker.may_part(record, member, value)

  spec other = name_of(member, linker.pool)
  claim is_held_back(plan, other) or input.differs_above(plan, decision, other, value)

  members_hold_the_same(linker.pool, input)
  prove every own: Identifier {
    if linker.group_holds(record, own) { input.any_holds(decision.records, decision.stored, own) }
  }

  prove every holder in 0..linker.pool.members.size {
    if holder != member and linker.are_together(holder, member) {
      are_together(plan, name_of(holder, linker.pool), other)
    }
  } by {
    group_has_a_record(member, holder, linker)
  }

  prove every theirs: Identifier {
    if linker.group_holds(member, theirs) { input.side_holds(plan, other, theirs) }
  }
}

// Stored entities are only ever joined through a batch record.
proof fn group_has_a_record(member: Size, other: Size, linker: Linker) {
  require linker.pool.placements.is_empty()
  require member < linker.pool.members.size, other < linker.pool.members.size
  require member != other, linker.are_together(other, member)

  claim any record in 0..linker.pool.batch_size { linker.are_together(record, member) }

  prove not linker.no_group_crosses([member])

  prove any (_, finding) in linker.findings {
    finding.ruling is :link
      and linker.pool.offers(member, finding.evidence.identifier)
      and linker.pool.is_common(finding.evidence.identifier)
  }
}
