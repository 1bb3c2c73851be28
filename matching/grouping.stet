// Sorts a pool into groups that each stand for one entity, by following chains of identifiers.

import graph { UnionFind }
import ./policy { Policy }
import ./pool { Match, Overlap, Pool }
import ./record { Record }

// What an identifier that several members hold means for one group.
pub type Ruling = link
pub data Finding { ruling: Ruling, evidence: Frozen<Match> }

// The findings are in order of strength.
pub data Group {
  records: List<read Record> = [],
  stored: List<read Record> = [],
  findings: List<Finding> = [],
}

// Each finding is filed under a member, and goes to whichever group that member ends up in.
type Linker { sets: UnionFind, findings: List<(Size, Finding)> = [] }

// Returns the groups that have a batch record, in the order of their first records.
pub fn find_groups(policy: Policy, pool: Pool) -> List<Group> {
  from pool

  var linker = Linker { sets: UnionFind() }
  for kind in policy.kinds { linker.link(pool.overlaps(kind.name)) }
  linker.groups(pool)
}

fn Linker.link(edit self, overlaps: [Overlap]) {
  for overlap in overlaps {
    first = overlap.holders[0]
    for other in overlap.holders[1..] { _ = @sets.union(first, other) }
    @findings.push((first, Finding { ruling: :link, evidence: overlap.evidence }))
  }
}

fn Linker.groups(self, pool: Pool) -> List<Group> {
  from pool

  labels = @sets.labels(pool.members.size)
  var groups = Map<Size, Group>()
  for member, record in pool.members {
    if not pool.is_stored(member) {
      groups.get_or_insert(labels[member], Group {}).records.push(record)
    } else if edit groups.get(labels[member]) is some(group) {
      group.stored.push(record)
    }
  }

  for (member, finding) in @findings {
    if edit groups.get(labels[member]) is some(group) { group.findings.push(finding) }
  }

  groups.values()
}
