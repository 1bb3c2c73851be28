// The values of one kind as ties between groups, and the chains that those ties form.

import graph { UnionFind }
import ./anchors { Anchors }
import ./identifier { Identifier }
import ./pool { Match, Overlap, Pool }
import ./round { Round }

// A value, and the labels of the groups that hold it. A chain comes to all of them by this value,
// but only goes on by it from `sources`, which are those that it isn't overruled for.
pub data Tie { evidence: Frozen<Match>, groups: List<Size>, sources: List<Size> }

pub fn ties_of(kind: Str, pool: Pool, labels: [Size], anchors: Anchors) -> List<Tie> {
  proved require identical(anchors.round.pool, pool), anchors.round.labels == labels
  claim are_all_ties(result, kind, anchors.round)

  pool.overlaps(kind).map(overlap => Tie(overlap, labels, anchors))
}

fn Tie.new(overlap: Overlap, labels: [Size], anchors: Anchors) -> Tie {
  proved require anchors.round.pool.is_overlap(overlap), anchors.round.labels == labels
  claim result.evidence == overlap.evidence, result.is_real(anchors.round)

  groups = groups_holding(overlap, labels, anchors.round)
  overruled = anchors.telling_apart(groups, proof_only(overlap.evidence.identifier))
  sources = groups.filter(group => not overruled.has(group))
  Tie { evidence: overlap.evidence, groups, sources }
}

fn groups_holding(overlap: Overlap, labels: [Size], round: ProofOnly<Round>) -> List<Size> {
  proved require round.pool.is_overlap(overlap), round.labels == labels
  claim result.all_distinct(group => group), round.are_holders(result, overlap.evidence.identifier)

  distinct(overlap.holders.map(member => labels[member]))
}

// Splits ties into chains. Two ties are in one chain if they share a source that isn't a stop.
pub fn chains(ties: [Tie], stops: Set<Size>) -> List<List<Tie>> {
  proved require every tie in ties {
    every group in tie.sources { tie.groups.has(group) }
  }

  claim every tie in ties {
    any chain in result { chain.has(tie) }
  }

  claim every chain in result { is_chain(chain, ties, stops) }

  var sets = UnionFind(), first_tie_of = Map<Size, Size>()
  for at, tie in ties {
    invariant every group, first in first_tie_of {
      first < ties.size and ties[first].sources.has(group)
    }

    invariant every done in 0..at {
      has_joined(sets, first_tie_of, done, ties[done].sources, stops)
    }

    invariant joins_only_chains(sets, ties, stops)

    for position, group in tie.sources {
      invariant every each, first in first_tie_of {
        first < ties.size and ties[first].sources.has(each)
      }

      invariant every done in 0..at {
        has_joined(sets, first_tie_of, done, ties[done].sources, stops)
      }

      invariant has_joined(sets, first_tie_of, at, tie.sources[..position], stops)
      invariant joins_only_chains(sets, ties, stops)

      if not stops.has(group) { _ = sets.union(at, first_tie_of.get_or_insert(group, at)) }
    }
  }

  split_by_label(ties, sets.labels(ties.size))
}

fn split_by_label(ties: [Tie], labels: [Size]) -> List<List<Tie>> {
  require labels.size == ties.size

  claim every tie in ties {
    any chain in result { chain.has(tie) }
  }

  claim every chain in result {
    any label: Size {
      every tie: Tie {
        chain.has(tie) == any at in 0..ties.size { ties[at] == tie and labels[at] == label }
      }
    }
  }

  var by_label = Map<Size, List<Tie>>()
  for at, tie in ties {
    invariant every done in 0..at { by_label.has(labels[done]) }
    invariant every label, chain in by_label {
      every each: Tie {
        chain.has(each) == any done in 0..at { ties[done] == each and labels[done] == label }
      }
    }

    by_label.get_or_insert(labels[at], []).push(tie)
  }

  by_label.values()
}

pub fn groups_in(chain: [Tie]) -> List<Size> {
  claim result.all_distinct(group => group)
  claim are_groups_in(result, chain)

  distinct(chain.flat_map(tie => tie.groups))
}

fn distinct(take labels: List<Size>) -> List<Size> {
  claim result.all_distinct(label => label)
  claim every label: Size { result.has(label) == (old labels).has(label) }

  labels.sort()
  labels.dedup()
  labels
}

// Whether these are some of the ties, which go as far as they can and can't be split in two.
pub spec fn is_chain(chain: [Tie], ties: [Tie], stops: Set<Size>) -> Bool {
  (every tie in chain {
    ties.has(tie) and every other in ties {
      every group in tie.sources {
        if not stops.has(group) and other.sources.has(group) { chain.has(other) }
      }
    }
  })
    and every side: [Size] {
      if no_tie_leaves(side, ties, group => not stops.has(group)) {
        every a in chain {
          every b in chain { a.is_within(side) == b.is_within(side) }
        }
      }
    }
}

pub spec fn are_groups_in(groups: [Size], chain: [Tie]) -> Bool {
  every group: Size {
    groups.has(group) == any tie in chain { tie.groups.has(group) }
  }
}

pub spec fn are_all_ties(ties: [Tie], kind: Str, round: Round) -> Bool {
  (every tie in ties { tie.is_real(round) and tie.evidence.identifier.kind == kind })
    and every value: Identifier {
      if value.kind == kind and round.pool.is_common(value) {
        any tie in ties { tie.evidence.identifier == value }
      }
    }
}

pub spec fn Tie.is_real(self, round: Round) -> Bool {
  round.pool.is_match(@evidence) and @groups.all_distinct(group => group) and every group: Size {
    @groups.has(group) == round.offers(group, @evidence.identifier)
      and @sources.has(group) == round.goes_on(group, @evidence.identifier)
  }
}

pub spec fn Tie.is_within(self, side: [Size]) -> Bool {
  every group in @groups { side.has(group) }
}

pub spec fn no_tie_leaves(side: [Size], ties: [Tie], passes_through: fn(Size) -> Bool) -> Bool {
  every tie in ties {
    every group in tie.sources {
      if passes_through(group) and side.has(group) { tie.is_within(side) }
    }
  }
}

// Whether the tie at this position is in one set with the first tie of each group that it passes.
spec fn has_joined(
  sets: UnionFind,
  first_tie_of: Map<Size, Size>,
  at: Int,
  groups: [Size],
  stops: Set<Size>,
) -> Bool {
  every group in groups {
    if not stops.has(group) {
      first_tie_of.get(group) is some(first)
        and sets.smallest_in_set(first) == sets.smallest_in_set(at)
    }
  }
}

spec fn joins_only_chains(sets: UnionFind, ties: [Tie], stops: Set<Size>) -> Bool {
  every side: [Size] {
    if no_tie_leaves(side, ties, group => not stops.has(group)) {
      every a in 0..ties.size {
        every b in 0..ties.size {
          if sets.smallest_in_set(a) == sets.smallest_in_set(b) {
            ties[a].is_within(side) == ties[b].is_within(side)
          }
        }
      }
    }
  }
}
