// Cuts the chains of one kind wherever following them would overrule a stronger mismatch.

part cutting_lemmas

import ./anchors { Anchors }
import ./identifier { Identifier }
import ./pool { Pool }
import ./round { Round, overruling_takes_a_mismatch }
import ./ties {
  Tie, ties_of, are_all_ties, are_groups_in, chains, groups_in, is_chain, no_tie_leaves,
}

pub data Cut { linked: List<Tie> = [], disputed: List<Tie> = [] }

pub fn Cut.of_kind(kind: Str, pool: Pool, labels: [Size], anchors: Anchors) -> Cut {
  proved require identical(anchors.round.pool, pool), anchors.round.labels == labels

  claim every tie in result.linked {
    tie.is_real(anchors.round)
      and tie.evidence.identifier.kind == kind
      and not anchors.round.disputes(tie.evidence.identifier)
  }

  claim every tie in result.disputed {
    tie.is_real(anchors.round)
      and tie.evidence.identifier.kind == kind
      and anchors.round.disputes(tie.evidence.identifier)
  }

  claim every value: Identifier {
    if value.kind == kind and pool.is_common(value) {
      (any tie in result.linked { tie.evidence.identifier == value })
        or any tie in result.disputed { tie.evidence.identifier == value }
    }
  }

  ties = ties_of(kind, pool, labels, anchors)
  prove every tie in ties {
    is_disputed(tie, ties, anchors.round) == anchors.round.disputes(tie.evidence.identifier)
  } by {
    tie_stands_for_its_value(tie, ties, anchors.round)
  }

  Cut(ties, anchors)
}

fn Cut.new(ties: [Tie], anchors: Anchors) -> Cut {
  proved require every tie in ties { tie.is_real(anchors.round) }

  claim every tie in ties { result.has(tie) }
  claim result.is_right(ties, anchors.round)

  var cut = Cut {}
  all_chains = chains(ties, Set())
  for at, chain in all_chains {
    invariant every done in all_chains[..at] {
      every tie in done { cut.has(tie) }
    }

    groups = groups_in(chain)
    proof chain_is_judged_as_one(chain, groups, ties, anchors.round)
    if anchors.have_mismatch(groups) {
      cut.add_pieces(chain, anchors, ties)
    } else {
      cut.linked.extend(chain)
    }
  }

  cut
}

// Cuts a chain at its anchored groups, and links only the pieces that don't run between two of
// them.
fn Cut.add_pieces(edit self, chain: [Tie], anchors: Anchors, ties: [Tie]) {
  proved require is_chain(chain, ties, Set()), every tie in ties { tie.is_real(anchors.round) }
  proved require every tie in chain { leads_to_mismatch(tie, ties, anchors.round) }
  proved require @is_right(ties, anchors.round)

  claim every tie: Tie {
    if (old self).has(tie) or chain.has(tie) { @has(tie) }
  }

  claim @is_right(ties, anchors.round)

  anchored = Set.of(groups_in(chain).filter(group => anchors.is_anchored(group)))
  proof chains_end_at_mismatches(ties, anchors.round)
  prove every tie in chain {
    ties.has(tie)
      and every group in tie.groups { anchored.has(group) == anchors.round.is_anchored(group) }
  }

  pieces = chains(chain, anchored)
  for at, piece in pieces {
    invariant every tie: Tie {
      if (old self).has(tie) or any done in pieces[..at] { done.has(tie) } { @has(tie) }
    }

    invariant @is_right(ties, anchors.round)

    groups = groups_in(piece)
    prove every tie in piece { chain.has(tie) and ties.has(tie) }
    proof piece_is_judged_as_one(piece, groups, chain, anchored, ties, anchors.round)
    if anchors.is_bridge(groups) {
      @linked.append(piece.filter(tie => tie.groups.size <= 1))
      @disputed.append(piece.filter(tie => tie.groups.size > 1))
    } else {
      @linked.extend(piece)
    }
  }
}

spec fn Cut.has(self, tie: Tie) -> Bool { @linked.has(tie) or @disputed.has(tie) }

spec fn Cut.is_right(self, ties: [Tie], round: Round) -> Bool {
  (every tie in @linked { ties.has(tie) and not is_disputed(tie, ties, round) })
    and every tie in @disputed { ties.has(tie) and is_disputed(tie, ties, round) }
}

spec fn is_disputed(tie: Tie, ties: [Tie], round: Round) -> Bool {
  tie.groups.size > 1 and leads_to_mismatch(tie, ties, round) and is_on_bridge(tie, ties, round)
}

spec fn leads_to_mismatch(tie: Tie, ties: [Tie], round: Round) -> Bool {
  opaque
  every side: [Size] {
    if tie.is_within(side) and no_tie_leaves(side, ties, _ => true) { round.have_mismatch(side) }
  }
}

spec fn is_on_bridge(tie: Tie, ties: [Tie], round: Round) -> Bool {
  opaque
  every side: [Size] {
    if tie.is_within(side) and no_tie_leaves(side, ties, group => not round.is_anchored(group)) {
      round.is_bridge(side)
    }
  }
}
