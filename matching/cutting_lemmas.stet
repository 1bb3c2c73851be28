// Why it's enough to judge a chain or a piece once, and not each of its ties.

part of cutting

proof fn chains_end_at_mismatches(ties: [Tie], round: Round) {
  require every tie in ties { tie.is_real(round) }

  claim every tie in ties {
    (every group in tie.sources { tie.groups.has(group) }) and every group in tie.groups {
      tie.sources.has(group) or (round.is_anchored(group) and round.have_mismatch(tie.groups))
    }
  } by {
    overruling_takes_a_mismatch(tie.groups, tie.evidence.identifier, round)
  }
}

proof fn chain_is_judged_as_one(chain: [Tie], groups: [Size], ties: [Tie], round: Round) {
  require is_chain(chain, ties, Set()), are_groups_in(groups, chain)
  require every tie in ties { tie.is_real(round) }

  claim every tie in chain {
    leads_to_mismatch(tie, ties, round) == round.have_mismatch(groups)
  } by {
    chains_end_at_mismatches(ties, round)
    prove every each in chain {
      if round.have_mismatch(each.groups) { round.have_mismatch(groups) }
    } by {
      mismatch_stays(each.groups, groups, round)
    }

    prove tie.is_within(groups)
      and (round.have_mismatch(groups) or no_tie_leaves(groups, ties, _ => true))
    prove every side: [Size] {
      if tie.is_within(side)
          and no_tie_leaves(side, ties, _ => true)
          and round.have_mismatch(groups) {
        round.have_mismatch(side)
      }
    } by {
      mismatch_stays(groups, side, round)
    }
  }
}

proof fn mismatch_stays(groups: [Size], side: [Size], round: Round) {
  require round.have_mismatch(groups), every group in groups { side.has(group) }

  claim round.have_mismatch(side)
}

proof fn piece_is_judged_as_one(
  piece: [Tie],
  groups: [Size],
  chain: [Tie],
  anchored: Set<Size>,
  ties: [Tie],
  round: Round,
) {
  require is_chain(chain, ties, Set()), are_groups_in(groups, piece)
  require is_chain(piece, chain, anchored)
  require every tie in ties {
    every group in tie.sources { tie.groups.has(group) }
  }

  require every tie in ties {
    every group: Size {
      if not round.is_anchored(group) { tie.sources.has(group) == tie.groups.has(group) }
    }
  }

  require every tie in chain {
    every group in tie.groups { anchored.has(group) == round.is_anchored(group) }
  }

  claim every tie in piece { is_on_bridge(tie, ties, round) == round.is_bridge(groups) } by {
    prove every group in groups {
      if not round.is_anchored(group) {
        any each in piece {
          chain.has(each) and each.sources.has(group) and not anchored.has(group)
        }
      }
    }

    prove tie.is_within(groups)
      and no_tie_leaves(groups, ties, group => not round.is_anchored(group))
    prove every side: [Size] {
      if tie.is_within(side)
          and no_tie_leaves(side, ties, group => not round.is_anchored(group))
          and round.is_bridge(groups) {
        round.is_bridge(side)
      }
    } by {
      prove no_tie_leaves(side, chain, group => not round.is_anchored(group))
      prove no_tie_leaves(side, chain, group => not anchored.has(group))
    }
  }
}

proof fn tie_stands_for_its_value(tie: Tie, ties: [Tie], round: Round) {
  spec value = tie.evidence.identifier

  require are_all_ties(ties, value.kind, round), tie.is_real(round)

  claim is_disputed(tie, ties, round) == round.disputes(value)

  prove if tie.groups.size > 1 {
    round.offers(tie.groups[0], value)
      and round.offers(tie.groups[1], value)
      and tie.groups[0] != tie.groups[1]
  }

  prove every side: [Size] {
    round.has_all_reached(side, value, false)
        == (tie.is_within(side) and no_tie_leaves(side, ties, _ => true))
      and round.has_all_reached(side, value, true)
        == (tie.is_within(side)
          and no_tie_leaves(side, ties, group => not round.is_anchored(group)))
  } by {
    prove tie.is_within(side) == round.encloses(side, value)
    prove every each in ties {
      each.is_within(side) == round.encloses(side, each.evidence.identifier)
    }

    prove every each in ties {
      every group: Size {
        each.sources.has(group) == round.goes_on(group, each.evidence.identifier)
      }
    }
  }
}
