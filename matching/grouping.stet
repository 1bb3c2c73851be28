// Sorts a pool into groups that each stand for one entity.

import ./linking { Finding, Linker, Ruling }
import ./pool { Match, Pool }
import ./record { Record }

// The findings are in order of strength.
pub data Group {
  records: List<read Record> = [],
  stored: List<read Record> = [],
  findings: List<Finding> = [],
}

// The evidence for each finding whose ruling is wanted. Groups that were joined later may each have
// had the same finding, and it's listed once.
pub fn Group.evidence(self, is_wanted: fn(Ruling) -> Bool) -> List<Frozen<Match>> {
  var found = List<Frozen<Match>>()
  for finding in @findings {
    if is_wanted(finding.ruling) { found.push(finding.evidence) }
  }

  found.dedup_by(evidence => evidence.identifier)
  found
}

pub spec fn Group.is_from(self, stored: [Record], batch: [Record]) -> Bool {
  (every record in @records { batch.has(record) })
    and every entity in @stored { stored.has(entity) }
}

pub spec fn times_grouped(groups: [Group], id: Text) -> Int {
  groups.sum(group => group.records.count(record => record.id == id))
}

// Returns the groups that have a batch record, in the order of their first records.
pub fn find_groups(linker: Linker, pool: Pool) -> List<Group> {
  from pool

  claim every group in result { group.is_from(pool.stored(), pool.batch()) }
  claim every id: Text {
    times_grouped(result, id) == pool.batch().count(record => record.id == id)
  }

  labels = linker.sets.labels(pool.members.size)
  var groups = Map<Size, Group>()
  for member, record in pool.members {
    invariant every id: Text {
      times_grouped(groups.values(), id)
        == pool.batch().first_items(member).count(each => each.id == id)
    }

    if not pool.is_stored(member) {
      groups.get_or_insert(labels[member], Group {}).records.push(record)
    } else if edit groups.get(labels[member]) is some(group) {
      group.stored.push(record)
    }
  }

  for (member, finding) in linker.findings {
    if edit groups.get(labels[member]) is some(group) { group.findings.push(finding) }
  }

  groups.values()
}
