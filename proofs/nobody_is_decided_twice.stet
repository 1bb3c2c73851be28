// Rule 4. Why no stored entity is in two decisions: they'd be about one group, and decide its
// records twice.

import ../matching/decision { Decision, decisions }
import ../matching/linking { Linker }
import ../matching/plan { Plan }
import ../matching/record { Name }
import ../promises { Input }
import ./decisions_match_groups { each_decision_is_about_a_group, is_about, is_plan_of, name_of }

pub proof fn decisions_are_apart(plan: Plan, linker: Linker, input: Input) {
  require is_plan_of(plan, linker, input), every id: Text { plan.times_decided(id) <= 1 }

  claim input.is_divided_by(plan)

  each_decision_is_about_a_group(plan, linker, input)
  spec all = decisions(plan)
  prove every at, decision in all {
    every other_at, other in all {
      every name: Name {
        if decision.names(name) and other.names(name) { at == other_at }
      }
    }
  } by {
    overlapping_decisions_share_a_record(decision, other, name, linker)
    prove every id in decision.records {
      if other.records.has(id) { at == other_at }
    } by {
      record_is_in_one_decision(plan, id, at, other_at)
    }
  }

  prove every decision in all {
    every member in 0..linker.pool.batch_size {
      if is_about(decision, member, linker) { decision.records.size > 0 }
    }
  } by {
    prove decision.names(name_of(member, linker.pool))
  }
}

proof fn overlapping_decisions_share_a_record(
  first: Decision,
  second: Decision,
  name: Name,
  linker: Linker,
) {
  require first.names(name),
    any member in 0..linker.pool.batch_size { is_about(first, member, linker) }
  require second.names(name),
    any member in 0..linker.pool.batch_size { is_about(second, member, linker) }

  claim any id in first.records { second.records.has(id) }

  prove every member in 0..linker.pool.batch_size {
    if is_about(first, member, linker) {
      first.names(name_of(member, linker.pool)) and second.names(name_of(member, linker.pool))
    }
  }
}

proof fn record_is_in_one_decision(plan: Plan, id: Text, a: Int, b: Int) {
  spec all = decisions(plan)

  require plan.times_decided(id) <= 1, 0 <= a < all.size, 0 <= b < all.size
  require all[a].records.has(id), all[b].records.has(id)

  claim a == b
}

pub proof fn counted_over_decisions(plan: Plan, id: Text) {
  claim plan.times_decided(id) == decisions(plan).sum(decision => decision.records.count_of(id))
}
