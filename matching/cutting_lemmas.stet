// Why it's enough to judge a chain or a piece once, and not each of its ties.

part of cutting

proof fn chain_is_judged_as_one(chain: [Tie], groups: [Size], ties: [Tie], round: Round) {
  require is_chain(chain, ties, Set()), are_groups_in(groups, chain)

  claim every tie in chain {
    leads_to_mismatch(tie, ties, round) == round.have_mismatch(groups)
  } by {
    prove tie.is_within(groups) and no_tie_leaves(groups, ties, _ => true)
    prove every side: [Size] {
      if tie.is_within(side)
          and no_tie_leaves(side, ties, _ => true)
          and round.have_mismatch(groups) {
        round.have_mismatch(side)
      }
    } by {
      prove every group in groups { side.has(group) }
    }
  }
}

proof fn piece_is_judged_as_one(
  piece: [Tie],
  groups: [Size],
  chain: [Tie],
  anchored: Set<Size>,
  ties: [Tie],
  round: Round,
) {
  require is_chain(chain, ties, Set()), are_groups_in(groups, piece)
  require is_chain(piece, chain, anchored)
  require every tie in chain {
    every group in tie.groups { anchored.has(group) == round.is_anchored(group) }
  }

  claim every tie in piece { is_on_bridge(tie, ties, round) == round.is_bridge(groups) } by {
    prove every other in ties {
      every group in other.groups {
        if groups.has(group) { chain.has(other) }
      }
    }

    prove every other in chain {
      every group in other.groups {
        if groups.has(group) and not round.is_anchored(group) { piece.has(other) }
      }
    }

    prove tie.is_within(groups)
      and no_tie_leaves(groups, ties, group => not round.is_anchored(group))
    prove every side: [Size] {
      if tie.is_within(side)
          and no_tie_leaves(side, ties, group => not round.is_anchored(group))
          and round.is_bridge(groups) {
        round.is_bridge(side)
      }
    } by {
      prove no_tie_leaves(side, chain, group => not round.is_anchored(group))
      prove every group in groups { side.has(group) }
    }
  }
}
