// Why it's enough to judge a chain or a piece once, and not each of its ties.

part of cutting

proof fn chains_end_at_mismatches(ties: [Tie], round: Round) {
  require every tie in ties { tie.is_real(round) }

  claim every tie in ties {
    (every group in tie.sources { tie.groups.has(group) }) and every group in tie.groups {
      tie.sources.has(group) or (round.is_anchored(group) and round.have_mismatch(tie.groups))
    }
  } by {
    overruling_takes_a_mismatch(tie.groups, tie.evidence.identifier, round)
  }
}

proof fn chain_is_judged_as_one(chain: [Tie], groups: [Size], ties: [Tie], round: Round) {
  require is_chain(chain, ties, Set()),
    are_groups_in(groups, chain),
    groups.size <= Size.max_items()
  require every tie in ties { tie.is_real(round) }

  claim every tie in chain {
    leads_to_mismatch(tie, ties, round) == round.have_mismatch(groups)
  } by {
    if round.have_mismatch(groups) {
      tie_leads_to_mismatch(tie, chain, groups, ties, round)
    } else {
      chain_without_mismatch_is_closed(chain, groups, ties, round)
      prove tie.is_within(groups)
    }
  }
}

proof fn tie_leads_to_mismatch(tie: Tie, chain: [Tie], groups: [Size], ties: [Tie], round: Round) {
  require is_chain(chain, ties, Set()), are_groups_in(groups, chain)
  require chain.has(tie), round.have_mismatch(groups)

  claim leads_to_mismatch(tie, ties, round)

  prove every side: [Size] {
    if tie.is_within(side) and no_tie_leaves(side, ties, _ => true) { round.have_mismatch(side) }
  } by {
    mismatch_stays(groups, side, round)
  }
}

proof fn chain_without_mismatch_is_closed(chain: [Tie], groups: [Size], ties: [Tie], round: Round) {
  require is_chain(chain, ties, Set()), are_groups_in(groups, chain)
  require every tie in ties { tie.is_real(round) }, not round.have_mismatch(groups)

  claim no_tie_leaves(groups, ties, _ => true)

  chains_end_at_mismatches(ties, round)
  prove every each in chain { not round.have_mismatch(each.groups) } by {
    mismatch_stays(each.groups, groups, round)
  }

  prove every group in groups {
    any each in chain { each.sources.has(group) }
  }
}

proof fn mismatch_stays(groups: [Size], side: [Size], round: Round) {
  require round.have_mismatch(groups), every group in groups { side.has(group) }

  claim round.have_mismatch(side)
}

proof fn piece_is_judged_as_one(
  piece: [Tie],
  groups: [Size],
  chain: [Tie],
  anchored: Set<Size>,
  ties: [Tie],
  round: Round,
) {
  require is_chain(chain, ties, Set()), are_groups_in(groups, piece)
  require is_chain(piece, chain, anchored), groups.size <= Size.max_items()
  require every tie in ties { tie.is_real(round) }
  require every tie in chain {
    every group in tie.groups { anchored.has(group) == round.is_anchored(group) }
  }

  claim every tie in piece { is_on_bridge(tie, ties, round) == round.is_bridge(groups) } by {
    chains_end_at_mismatches(ties, round)
    if round.is_bridge(groups) {
      tie_is_on_bridge(tie, piece, groups, chain, anchored, ties, round)
    } else {
      piece_is_closed(piece, groups, chain, anchored, ties, round)
      prove tie.is_within(groups)
    }
  }
}

proof fn piece_is_closed(
  piece: [Tie],
  groups: [Size],
  chain: [Tie],
  anchored: Set<Size>,
  ties: [Tie],
  round: Round,
) {
  require is_chain(chain, ties, Set()),
    is_chain(piece, chain, anchored),
    are_groups_in(groups, piece)
  require every tie in chain {
    every group in tie.groups {
      round.is_anchored(group) or (tie.sources.has(group) and not anchored.has(group))
    }
  }

  claim no_tie_leaves(groups, ties, group => not round.is_anchored(group))

  prove every tie in piece {
    every other in ties {
      every group in tie.groups {
        if other.sources.has(group) and not round.is_anchored(group) { piece.has(other) }
      }
    }
  } by {
    prove chain.has(tie) and tie.sources.has(group)
    prove chain.has(other)
  }
}

proof fn tie_is_on_bridge(
  tie: Tie,
  piece: [Tie],
  groups: [Size],
  chain: [Tie],
  anchored: Set<Size>,
  ties: [Tie],
  round: Round,
) {
  require is_chain(piece, chain, anchored), are_groups_in(groups, piece)
  require piece.has(tie), round.is_bridge(groups)
  require every each in chain {
    ties.has(each)
      and every group in each.sources { anchored.has(group) == round.is_anchored(group) }
  }

  claim is_on_bridge(tie, ties, round)

  prove every side: [Size] {
    if tie.is_within(side) and no_tie_leaves(side, ties, group => not round.is_anchored(group)) {
      round.is_bridge(side)
    }
  } by {
    prove no_tie_leaves(side, chain, group => not anchored.has(group))
    prove every each in piece { each.is_within(side) }
  }
}

proof fn tie_stands_for_its_value(tie: Tie, ties: [Tie], round: Round) {
  spec value = tie.evidence.identifier

  require are_all_ties(ties, value.kind, round), tie.is_real(round)

  claim is_disputed(tie, ties, round) == round.disputes(value)

  prove if tie.groups.size > 1 {
    round.offers(tie.groups[0], value)
      and round.offers(tie.groups[1], value)
      and tie.groups[0] != tie.groups[1]
  }

  prove every side: [Size] {
    round.has_all_reached(side, value, false)
        == (tie.is_within(side) and no_tie_leaves(side, ties, _ => true))
      and round.has_all_reached(side, value, true)
        == (tie.is_within(side)
          and no_tie_leaves(side, ties, group => not round.is_anchored(group)))
  } by {
    prove tie.is_within(side) == round.encloses(side, value)
    prove every each in ties {
      each.is_within(side) == round.encloses(side, each.evidence.identifier)
    }

    prove every each in ties {
      every group: Size {
        each.sources.has(group) == round.goes_on(group, each.evidence.identifier)
      }
    }
  }
}
