// The values of one kind as ties between groups, and the chains that those ties form.

import graph { UnionFind }
import ./pool { Match, Overlap }

// A value, and the labels of the groups that hold it.
pub data Tie { evidence: Frozen<Match>, groups: List<Size> }

pub fn Tie.new(overlap: Overlap, labels: [Size]) -> Tie {
  Tie {
    evidence: overlap.evidence,
    groups: distinct(overlap.holders.map(member => labels[member])),
  }
}

// Splits ties into chains. Two ties are in one chain if they meet in a group that `passes_through`
// accepts.
pub fn chains(ties: [Tie], passes_through: fn(Size) -> Bool) -> List<List<Tie>> {
  var sets = UnionFind(), first_tie_of = Map<Size, Size>()
  for at, tie in ties {
    for group in tie.groups {
      if passes_through(group) { _ = sets.union(at, first_tie_of.get_or_insert(group, at)) }
    }
  }

  var by_root = Map<Size, List<Tie>>()
  for at, tie in ties { by_root.get_or_insert(sets.find(at), []).push(tie) }
  by_root.values()
}

pub fn groups_in(chain: [Tie]) -> List<Size> { distinct(chain.flat_map(tie => tie.groups)) }

fn distinct(take labels: List<Size>) -> List<Size> {
  labels.sort()
  labels.dedup()
  labels
}
