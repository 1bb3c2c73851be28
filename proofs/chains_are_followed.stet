// Rule 6. Why a match is always followed, unless it leads to a stronger mismatch.

import ../matching/decision { decisions }
import ../matching/identifier { Identifier }
import ../matching/linking { Linker }
import ../matching/plan { Plan }
import ../matching/pool { Pool }
import ../matching/reach { has_all_reached, is_contested, mismatch_on }
import ../matching/record { Name }
import ../promises { Input }
import ./decisions_match_groups { each_decision_is_about_a_group, is_plan_of, is_pool_of, name_of }
import ./links_are_right { matches_are_real, members_hold_the_same, members_where }
import ./nobody_is_decided_twice { counted_over_decisions }

pub proof fn every_chain_is_followed(plan: Plan, linker: Linker, input: Input) {
  require linker.pool.placements.is_empty()
  require is_plan_of(plan, linker, input), linker.has_settled(input.policy.kinds.size)
  require every record in linker.pool.batch() { plan.times_decided(record.id) > 0 }

  claim input.chains_are_followed(plan)

  spec pool = linker.pool
  each_decision_is_about_a_group(plan, linker, input)
  matches_are_real(pool, input)
  prove every member in 0..pool.batch_size {
    any decision in decisions(plan) { decision.names(name_of(member, pool)) }
  } by {
    counted_over_decisions(plan, pool.members[member].id)
  }

  prove every value: Identifier {
    if input.is_common(value) and input.policy.links_by(value) and not input.is_contested(value) {
      any decision in decisions(plan) {
        every name: Name {
          if input.holds(name, value) { decision.names(name) }
        }
      }
    }
  } by {
    contest_is_real(value, pool, input)
    holders_are_together(value, linker)

    // The decision is that of any batch record which holds the value.
    prove any member in 0..pool.batch_size {
      pool.holds(member, value) and input.holds(name_of(member, pool), value)
    }

    // It names all the other holders, since they're linked to that record.
    prove every member in 0..pool.batch_size {
      every decision in decisions(plan) {
        every name: Name {
          if pool.holds(member, value)
              and decision.names(name_of(member, pool))
              and input.holds(name, value) {
            decision.names(name)
          }
        }
      }
    }
  }
}

proof fn holders_are_together(value: Identifier, linker: Linker) {
  require linker.pool.placements.is_empty()
  require linker.has_settled(linker.policy.kinds.size), linker.pool.is_common(value)
  require linker.policy.links_by(value), not is_contested(value, linker.policy, linker.pool)

  spec pool = linker.pool
  claim every a in 0..pool.members.size {
    every b in 0..pool.members.size {
      if pool.holds(a, value) and pool.holds(b, value) { linker.are_together(a, b) }
    }
  }

  prove every (_, finding) in linker.findings { not finding.denies(value) }
}

pub proof fn contest_is_real(value: Identifier, pool: Pool, input: Input) {
  require is_pool_of(pool, input), pool.placements.is_empty()

  claim if is_contested(value, input.policy, pool) { input.is_contested(value) }

  sides_correspond(value, pool, input)
}

pub proof fn sides_correspond(start: Identifier, pool: Pool, input: Input) {
  require is_pool_of(pool, input), pool.placements.is_empty()

  claim every names: [Name] {
    if input.has_all_reached(names, start) {
      any side: [Size] {
        has_all_reached(side, start, input.policy, pool) and every value: Identifier {
          if mismatch_on(side, value, input.policy, pool) { input.mismatch_on(names, value) }
        }
      }
    }
  } by {
    spec members =
      members_where(pool.members.size, member => any name in names { pool.is_named(member, name) })
    named_members_are_reached(members, names, start, pool, input)
    mismatches_are_real(members, names, pool, input)
  }
}

spec fn are_named(members: [Size], names: [Name], pool: Pool) -> Bool {
  every member in 0..pool.members.size { members.has(member) == names.has(name_of(member, pool)) }
}

proof fn named_members_are_reached(
  members: [Size],
  names: [Name],
  start: Identifier,
  pool: Pool,
  input: Input,
) {
  require is_pool_of(pool, input), pool.placements.is_empty()
  require are_named(members, names, pool), input.has_all_reached(names, start)

  claim has_all_reached(members, start, input.policy, pool)

  matches_are_real(pool, input)
  prove every value: Identifier {
    if input.is_on_one_side(names, value) { pool.is_on_one_side(members, value) }
  }
}

proof fn mismatches_are_real(members: [Size], names: [Name], pool: Pool, input: Input) {
  require is_pool_of(pool, input), are_named(members, names, pool)

  claim every value: Identifier {
    if mismatch_on(members, value, input.policy, pool) { input.mismatch_on(names, value) }
  }

  members_hold_the_same(pool, input)
}
