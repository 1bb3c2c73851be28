// Rule 3. Why new ids leave the same records together: pools that are grouped alike give plans that
// are.

import ../matching/decision { decisions }
import ../matching/identifier { Identifier }
import ../matching/linking { Linker }
import ../matching/plan { Plan }
import ../matching/pool { Pool }
import ../matching/record { Name, Record }
import ../matching/round { is_grouping }
import ../promises { Input, are_grouped_alike, are_together, differ_only_in_ids, names_in }
import ./decisions_match_groups {
  each_decision_is_about_a_group, is_grouped_in_rounds, is_plan_of, is_pool_of, name_of,
}
import ./nobody_is_decided_twice { counted_over_decisions }
import ./positions_change_no_group { Renaming, groupings_agree }

pub spec fn has_distinct_ids(input: Input) -> Bool {
  input.batch.all_distinct(record => record.id) and input.stored.all_distinct(entity => entity.id)
}

pub spec fn is_resolved(plan: Plan, input: Input) -> Bool {
  has_distinct_ids(input)
    and is_grouped_in_rounds(plan, input)
    and every record in input.batch { plan.times_decided(record.id) == 1 }
}

// Whether a plan puts each batch record with just the members that have its label.
spec fn follows(plan: Plan, pool: Pool, labels: [Size]) -> Bool {
  labels.size == pool.members.size and every a in 0..pool.batch_size {
    every b in 0..labels.size {
      are_together(plan, name_of(a, pool), name_of(b, pool)) == (labels[a] == labels[b])
    }
  }
}

spec data Grouping { pool: Pool, labels: List<Size> }

spec fn Grouping.explains(self, plan: Plan, input: Input) -> Bool {
  is_pool_of(@pool, input)
    and @pool.placements.is_empty()
    and is_grouping(@labels, input.policy.kinds, @pool)
    and follows(plan, @pool, @labels)
}

pub proof fn plans_are_grouped_alike(
  input: Input,
  plan: Plan,
  renamed: [Record],
  shuffled: [Record],
  other: Plan,
) {
  require differ_only_in_ids(input.batch, renamed), is_permutation(shuffled, renamed)
  require is_resolved(plan, input), is_resolved(other, Input { ..input, batch: shuffled })

  claim are_grouped_alike(input.stored, input.batch, plan, renamed, other)

  spec shuffled_input = Input { ..input, batch: shuffled }
  plan_has_a_grouping(plan, input)
  plan_has_a_grouping(other, shuffled_input)
  prove every first: Grouping {
    every second: Grouping {
      if first.explains(plan, input) and second.explains(other, shuffled_input) {
        are_grouped_alike(input.stored, input.batch, plan, renamed, other)
      }
    }
  } by {
    shuffling_keeps_the_pool(second.pool, shuffled_input, renamed)
    pools_are_paired(input, renamed, first.pool, second.pool)
    spec renaming = renaming_of(input, renamed, first.pool, second.pool)
    groupings_agree(renaming, input.policy.kinds, first.labels, second.labels)
    plans_follow_the_renaming(renaming, plan, other, first.labels, second.labels)
  }
}

proof fn plans_follow_the_renaming(
  renaming: Renaming,
  plan: Plan,
  other: Plan,
  labels: [Size],
  new_labels: [Size],
) {
  require follows(plan, renaming.pool, labels), follows(other, renaming.new_pool, new_labels)
  require renaming.keeps_groups(labels, new_labels), pairs_every_name(renaming)

  claim every a, name in renaming.names {
    every b in 0..renaming.names.size {
      if name.source is :batch and renaming.new_names[a].source is :batch {
        are_together(plan, name, renaming.names[b])
          == are_together(other, renaming.new_names[a], renaming.new_names[b])
      }
    }
  }
}

spec fn pairs_every_name(renaming: Renaming) -> Bool {
  renaming.names.size == renaming.new_names.size and every at, name in renaming.names {
    any a in 0..renaming.pool.members.size {
      any b in 0..renaming.new_pool.members.size {
        renaming.pairs(a, b)
          and name_of(a, renaming.pool) == name
          and name_of(b, renaming.new_pool) == renaming.new_names[at]
      }
    }
  }
}

proof fn plan_has_a_grouping(plan: Plan, input: Input) {
  require is_resolved(plan, input)

  claim any grouping: Grouping { grouping.explains(plan, input) }

  prove every linker: Linker {
    if is_plan_of(plan, linker, input)
        and linker.pool.placements.is_empty()
        and linker.has_grouped(linker.policy.kinds.size) {
      Grouping { pool: linker.pool, labels: linker.labels() }.explains(plan, input)
    }
  } by {
    each_decision_is_about_a_group(plan, linker, input)
    prove every member in 0..linker.pool.batch_size {
      any decision in decisions(plan) { decision.names(name_of(member, linker.pool)) }
    } by {
      prove input.has(name_of(member, linker.pool))
      counted_over_decisions(plan, linker.pool.members[member].id)
    }
  }
}

proof fn shuffling_keeps_the_pool(pool: Pool, input: Input, batch: [Record]) {
  require is_pool_of(pool, input), has_distinct_ids(input), is_permutation(input.batch, batch)

  claim is_pool_of(pool, Input { ..input, batch }), has_distinct_ids(Input { ..input, batch })
}

spec fn renaming_of(input: Input, renamed: [Record], pool: Pool, new_pool: Pool) -> Renaming {
  Renaming {
    pool,
    names: names_in(input.batch, input.stored),
    new_pool,
    new_names: names_in(renamed, input.stored),
  }
}

proof fn pools_are_paired(input: Input, renamed: [Record], pool: Pool, new_pool: Pool) {
  spec new_input = Input { ..input, batch: renamed }
  spec renaming = renaming_of(input, renamed, pool, new_pool)

  require differ_only_in_ids(input.batch, renamed)
  require is_pool_of(pool, input), has_distinct_ids(input)
  require is_pool_of(new_pool, new_input), has_distinct_ids(new_input)
  require pool.placements.is_empty(), new_pool.placements.is_empty()

  claim renaming.is_faithful(), pairs_every_name(renaming)

  positions_name_the_members(pool, input)
  positions_name_the_members(new_pool, new_input)
  names_pair_the_members(renaming)

  prove every member: Size {
    every moved: Size {
      if renaming.pairs(member, moved) {
        (member < pool.batch_size) == (moved < new_pool.batch_size)
          and every value: Identifier { pool.holds(member, value) == new_pool.holds(moved, value) }
      }
    }
  } by {
    unfold renaming.pairs(member, moved)
  }
}

// Whether each member has just one of these names, and each name is a member's.
spec fn name_the_members(names: [Name], pool: Pool) -> Bool {
  opaque
  names.all_distinct(name => name)
    and (every name in names {
      any member in 0..pool.members.size { pool.is_named(member, name) }
    })
    and every member in 0..pool.members.size {
      any name in names { pool.is_named(member, name) }
    }
}

proof fn names_pair_the_members(renaming: Renaming) {
  require name_the_members(renaming.names, renaming.pool),
    name_the_members(renaming.new_names, renaming.new_pool)
  require renaming.names.size == renaming.new_names.size

  claim pairs_every_name(renaming)
  claim every member in 0..renaming.pool.members.size {
    any moved: Size { renaming.pairs(member, moved) }
  }

  claim every moved in 0..renaming.new_pool.members.size {
    any member: Size { renaming.pairs(member, moved) }
  }

  claim every member: Size {
    every moved: Size {
      every other: Size {
        if renaming.pairs(member, moved) {
          renaming.pairs(other, moved) == (other == member)
            and renaming.pairs(member, other) == (other == moved)
        }
      }
    }
  }
}

proof fn positions_name_the_members(pool: Pool, input: Input) {
  spec names = names_in(input.batch, input.stored)

  require is_pool_of(pool, input), has_distinct_ids(input)

  claim name_the_members(names, pool)
  claim every at, record in input.batch + input.stored {
    every member in 0..pool.members.size {
      every value: Identifier {
        if pool.is_named(member, names[at]) {
          pool.holds(member, value)
            == (input.policy.is_meaningful(value) and record.identifiers.has(value))
        }
      }
    }
  }

  prove every member in 0..pool.members.size { input.has(name_of(member, pool)) }
}
