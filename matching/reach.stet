// The terms for what a value leads to, along matches that are at least as strong as it is. Unlike a
// round's, they don't depend on how the stronger kinds were judged.

import ./identifier { Identifier }
import ./policy { Policy }
import ./pool { Pool }
import ./round { Round }

// Whether `side` has every member that `start` leads to.
pub spec fn has_all_reached(side: [Size], start: Identifier, policy: Policy, pool: Pool) -> Bool {
  (every member in 0..pool.members.size {
    if pool.offers(member, start) { side.has(member) }
  }) and no_match_crosses(side, policy.rank_of(start) + 1, policy, pool)
}

// This only looks at the strongest `count` kinds.
pub spec fn no_match_crosses(side: [Size], count: Int, policy: Policy, pool: Pool) -> Bool {
  pool.splits_no_person(side) and every value: Identifier {
    if policy.links_by(value) and policy.rank_of(value) < count and pool.is_common(value) {
      pool.is_on_one_side(side, value)
    }
  }
}

pub spec fn mismatch_on(side: [Size], value: Identifier, policy: Policy, pool: Pool) -> Bool {
  (any member in side { pool.holds(member, value) }) and any other: Identifier {
    policy.is_mismatch(value, other) and any member in side { pool.holds(member, other) }
  }
}

// Whether a value leads to a stronger mismatch.
pub spec fn is_contested(value: Identifier, policy: Policy, pool: Pool) -> Bool {
  opaque
  policy.links_by(value) and every side: [Size] {
    if has_all_reached(side, value, policy, pool) {
      any stronger: Identifier {
        policy.rank_of(stronger) < policy.rank_of(value)
          and mismatch_on(side, stronger, policy, pool)
      }
    }
  }
}

pub spec fn is_contested_by(
  value: Identifier,
  stronger: Identifier,
  policy: Policy,
  pool: Pool,
) -> Bool {
  opaque
  policy.links_by(value)
    and policy.rank_of(stronger) < policy.rank_of(value)
    and every side: [Size] {
      if has_all_reached(side, value, policy, pool) { mismatch_on(side, stronger, policy, pool) }
    }
}

// Whether only placements, and matches of the stronger kinds, hold a round's groups together.
pub spec fn rests_on_stronger_kinds(round: Round, policy: Policy) -> Bool {
  round.labels.size == round.pool.members.size
    and round.stronger.is_prefix_of(policy.kinds)
    and every side: [Size] {
      if no_match_crosses(side, round.stronger.size, policy, round.pool) {
        every member, label in round.labels { side.has(member) == side.has(label) }
      }
    }
}

// Whether a value is contested, and by each stronger identifier that its holders mismatch on.
pub spec fn has_grounds(value: Identifier, round: Round, policy: Policy) -> Bool {
  is_contested(value, policy, round.pool) and every groups: [Size] {
    every stronger: Identifier {
      if round.mismatch_on(groups, stronger)
          and every group in groups { round.offers(group, value) } {
        is_contested_by(value, stronger, policy, round.pool)
      }
    }
  }
}

// Whether a round's stronger single-valued kinds are the policy's, and outrank this value.
pub spec fn is_outranked(value: Identifier, round: Round, policy: Policy) -> Bool {
  every own: Identifier {
    if round.is_anchor(own) {
      policy.rank_of(own) < policy.rank_of(value) and policy.is_single_valued(own.kind)
    }
  }
}

pub proof fn dispute_has_grounds(value: Identifier, round: Round, policy: Policy) {
  require rests_on_stronger_kinds(round, policy), round.disputes(value)
  require policy.links_by(value), policy.rank_of(value) == round.stronger.size

  claim has_grounds(value, round, policy), is_outranked(value, round, policy)

  spec pool = round.pool
  prove every side: [Size] {
    if has_all_reached(side, value, policy, pool) {
      round.encloses(side, value) and round.have_mismatch(side) and every stronger: Identifier {
        if round.mismatch_on(side, stronger) {
          policy.rank_of(stronger) < policy.rank_of(value)
            and mismatch_on(side, stronger, policy, pool)
        }
      }
    }
  } by {
    prove every member, label in round.labels { side.has(member) == side.has(label) }
    prove round.has_all_reached(side, value, stops_at_anchors: false)
  }

  prove every side: [Size] {
    every groups: [Size] {
      every stronger: Identifier {
        if round.encloses(side, value)
            and round.mismatch_on(groups, stronger)
            and every group in groups { round.offers(group, value) } {
          round.mismatch_on(side, stronger)
        }
      }
    }
  }
}
