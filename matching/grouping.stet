// Sorts a pool into groups that each stand for one entity.

import ./identifier { Identifier }
import ./linking { Finding, Linker, Ruling }
import ./pool { Match, Pool }
import ./record { Record }

// The findings are in order of strength.
pub data Group {
  records: List<read Record> = [],
  stored: List<read Record> = [],
  findings: List<Finding> = [],
}

// The evidence for each finding whose ruling is wanted. Groups that were joined later may each have
// had the same finding, and it's listed once.
pub fn Group.evidence(self, is_wanted: fn(Ruling) -> Bool) -> List<Frozen<Match>> {
  each_once(@findings.filter_map(finding => if is_wanted(finding.ruling) {
    finding.evidence
  } else {
    none
  }))
}

fn each_once(take found: List<Frozen<Match>>) -> List<Frozen<Match>> {
  claim every evidence in result { (old found).has(evidence) }
  claim every evidence in old found {
    any kept in result { kept.identifier == evidence.identifier }
  }

  found.dedup_by(evidence => evidence.identifier)
  found
}

pub spec fn times_grouped(groups: [Group], id: Text) -> Int {
  groups.sum(group => group.records.count(record => record.id == id))
}

// Returns the groups that have a batch record, in the order of their first records.
pub fn find_groups(linker: Linker, pool: Pool) -> List<Group> {
  from pool

  proved require identical(linker.pool, pool)

  claim every group in result {
    any member in 0..pool.batch_size { group.is_that_of(member, linker) }
  }

  claim every id: Text {
    times_grouped(result, id) == pool.batch().count(record => record.id == id)
  }

  labels = linker.sets.labels(pool.members.size)
  var groups = Map<Size, Group>()
  for member, record in pool.members {
    invariant every id: Text {
      times_grouped(groups.values(), id)
        == pool.batch().first_items(member).count(each => each.id == id)
    }

    invariant every done in 0..min(member, pool.batch_size) { groups.has(labels[done]) }
    invariant every label, group in groups {
      is_label_in_batch(label, linker)
        and group.has_members_before(member, label, linker)
        and group.findings.is_empty()
    }

    if not pool.is_stored(member) {
      groups.get_or_insert(labels[member], Group {}).records.push(record)
    } else if edit groups.get(labels[member]) is some(group) {
      // The group's entities came earlier in the pool, which repeats no id.
      prove every entity in group.stored { entity.id != record.id }
      group.stored.push(record)
    }
  }

  for at, (member, finding) in linker.findings {
    invariant every label, group in groups {
      is_label_in_batch(label, linker)
        and group.has_members_before(pool.members.size, label, linker)
        and group.has_findings_before(at, label, linker)
    }

    if edit groups.get(labels[member]) is some(group) { group.findings.push(finding) }
  }

  groups.values()
}

pub spec fn Group.holds(self, value: Identifier) -> Bool {
  @has_stored(value) or any record in @records { record.identifiers.has(value) }
}

pub spec fn Group.has_stored(self, value: Identifier) -> Bool {
  any entity in @stored { entity.identifiers.has(value) }
}

pub spec fn Group.is_overruled(self, value: Identifier) -> Bool {
  any finding in @findings {
    finding.ruling is :overruled(_) and finding.evidence.identifier == value
  }
}

// Whether this has just the members that are linked to one of them, and just their findings.
pub spec fn Group.is_that_of(self, member: Int, linker: Linker) -> Bool {
  label = linker.sets.smallest_in_set(member)
  @has_members_before(linker.pool.members.size, label, linker)
    and @has_findings_before(linker.findings.size, label, linker)
}

spec fn Group.has_members_before(self, end: Int, label: Int, linker: Linker) -> Bool {
  members = linker.pool.members
  (every record: Record {
    @records.has(record) == any member in 0..linker.pool.batch_size {
      member < end and members[member] == record and linker.sets.smallest_in_set(member) == label
    }
  })
    and (every entity: Record {
      @stored.has(entity) == any member in linker.pool.batch_size..members.size {
        member < end and members[member] == entity and linker.sets.smallest_in_set(member) == label
      }
    })
    and @stored.all_distinct(entity => entity.id)
}

spec fn Group.has_findings_before(self, end: Int, label: Int, linker: Linker) -> Bool {
  every finding: Finding {
    @findings.has(finding) == any at, (member, each) in linker.findings {
      at < end and each == finding and linker.sets.smallest_in_set(member) == label
    }
  }
}

spec fn is_label_in_batch(label: Int, linker: Linker) -> Bool {
  any member in 0..linker.pool.batch_size { linker.sets.smallest_in_set(member) == label }
}
