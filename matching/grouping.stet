// Sorts a pool into groups that each stand for one entity.

import ./identifier { Identifier }
import ./linking { Finding, Linker, Ruling }
import ./pool { Match, Pool }
import ./record { Record }

// The findings are in order of strength.
pub data Group {
  records: List<read Record> = [],
  stored: List<read Record> = [],
  findings: List<Finding> = [],
}

// The evidence for each finding whose ruling is wanted, once for each value.
pub fn Group.evidence(self, is_wanted: fn(Ruling) -> Bool) -> List<Frozen<Match>> {
  found =
    @findings.filter_map(finding => if is_wanted(finding.ruling) { finding.evidence } else { none })
  without_repeated_neighbors(found)
}

// A group has a value's finding twice if two of its members were each given one. Those are always
// neighbors, since the linker rules on a value once and files all of its findings together, and
// `add_findings` keeps their order. That's only tested.
fn without_repeated_neighbors(take found: List<Frozen<Match>>) -> List<Frozen<Match>> {
  claim every evidence in result { (old found).has(evidence) }
  claim every evidence in old found {
    any kept in result { kept.identifier == evidence.identifier }
  }

  found.dedup_by(evidence => evidence.identifier)
  found
}

pub spec fn times_grouped(groups: [Group], id: Text) -> Int {
  groups.sum(group => group.records.count(record => record.id == id))
}

// Returns the groups that have a batch record, in the order of their first records.
pub fn find_groups(linker: Linker, pool: Pool) -> List<Group> {
  from pool

  proved require identical(linker.pool, pool)

  claim every group in result {
    any member in 0..pool.batch_size { group.is_that_of(member, linker) }
  }

  claim every id: Text {
    times_grouped(result, id) == pool.batch().count(record => record.id == id)
  }

  labels = linker.sets.labels(pool.members.size)
  var groups = groups_of_records(labels, pool)
  add_entities(edit groups, labels, pool)
  add_findings(edit groups, labels, linker.findings)
  prove every label, group in groups {
    any member in 0..pool.batch_size { group.is_that_of(member, linker) }
  } by {
    labeled_group_is_a_members(group, label, labels, linker)
  }

  groups.values()
}

// `labels` gives each member's group, and the groups are kept by their labels.
fn groups_of_records(labels: [Size], pool: Pool) -> Map<Size, Group> {
  from pool

  require labels.size == pool.members.size

  claim every label, group in result {
    group.has_only_records_before(pool.batch_size, label, labels, pool)
  }

  claim every id: Text {
    times_grouped(result.values(), id) == pool.batch().count(record => record.id == id)
  }

  var groups = Map<Size, Group>()
  for member, record in pool.batch() {
    invariant every id: Text {
      times_grouped(groups.values(), id) == pool.batch()[..member].count(each => each.id == id)
    }

    invariant every done in 0..member { groups.has(labels[done]) }
    invariant every label, group in groups {
      group.has_only_records_before(member, label, labels, pool)
    }

    groups.get_or_insert(labels[member], Group {}).records.push(record)
  }

  groups
}

fn add_entities(edit groups: Map<Size, Group>, labels: [Size], pool: Pool) {
  from pool

  require labels.size == pool.members.size
  proved require every _, group in groups { group.stored.is_empty() }

  claim every label, group in groups {
    (old groups).get(label) is some(before)
      and group.records == before.records
      and group.findings == before.findings
      and are_labeled(group.stored, pool.batch_size, labels.size, label, labels, pool)
      and group.stored.all_distinct(entity => entity.id)
  }

  claim every id: Text {
    times_grouped(groups.values(), id) == times_grouped((old groups).values(), id)
  }

  for member in pool.batch_size..labels.size {
    invariant every label, group in groups {
      (old groups).get(label) is some(before)
        and group.records == before.records
        and group.findings == before.findings
        and are_labeled(group.stored, pool.batch_size, member, label, labels, pool)
        and group.stored.all_distinct(entity => entity.id)
    }

    if edit groups.get(labels[member]) is some(group) {
      // The group's entities came earlier in the pool, which repeats no id.
      prove every entity in group.stored { entity.id != pool.members[member].id }
      group.stored.push(pool.members[member])
    }
  }
}

fn add_findings(edit groups: Map<Size, Group>, labels: [Size], findings: [(Size, Finding)]) {
  claim every (member, _) in findings { member < labels.size }
  claim every label, group in groups {
    (old groups).get(label) is some(before) and group.adds_findings(before, findings, label, labels)
  }

  claim every id: Text {
    times_grouped(groups.values(), id) == times_grouped((old groups).values(), id)
  }

  for at, (member, finding) in findings {
    invariant every label, group in groups {
      (old groups).get(label) is some(before)
        and group.adds_findings(before, findings[..at], label, labels)
    }

    if edit groups.get(labels[member]) is some(group) { group.findings.push(finding) }
  }
}

pub spec fn Group.holds(self, value: Identifier) -> Bool {
  @has_stored(value) or any record in @records { record.identifiers.has(value) }
}

pub spec fn Group.has_stored(self, value: Identifier) -> Bool {
  any entity in @stored { entity.identifiers.has(value) }
}

pub spec fn Group.is_overruled(self, value: Identifier) -> Bool {
  any finding in @findings {
    finding.ruling is :overruled(_) and finding.evidence.identifier == value
  }
}

// Whether this has just the members that are linked to one of them, and just their findings.
pub spec fn Group.is_that_of(self, member: Int, linker: Linker) -> Bool {
  members = linker.pool.members
  (every record: Record {
    @records.has(record) == any other in 0..linker.pool.batch_size {
      members[other] == record and linker.are_together(other, member)
    }
  })
    and (every entity: Record {
      @stored.has(entity) == any other in linker.pool.batch_size..members.size {
        members[other] == entity and linker.are_together(other, member)
      }
    })
    and @stored.all_distinct(entity => entity.id)
    and every finding: Finding {
      @findings.has(finding) == any (other, each) in linker.findings {
        each == finding and linker.are_together(other, member)
      }
    }
}

// Whether these are just the members from `start` up to `end` that have this label.
spec fn are_labeled(
  records: [read Record],
  start: Size,
  end: Size,
  label: Size,
  labels: [Size],
  pool: Pool,
) -> Bool {
  end <= labels.size and end <= pool.members.size and every record: Record {
    records.has(record)
      == any member in start..end { pool.members[member] == record and labels[member] == label }
  }
}

spec fn Group.has_only_records_before(
  self,
  end: Size,
  label: Size,
  labels: [Size],
  pool: Pool,
) -> Bool {
  are_labeled(@records, 0, end, label, labels, pool)
    and labels[..end].has(label)
    and @stored.is_empty()
    and @findings.is_empty()
}

// Whether this is the group that it was, with those of the findings that are filed under its
// members.
spec fn Group.adds_findings(
  self,
  before: Group,
  findings: [(Size, Finding)],
  label: Size,
  labels: [Size],
) -> Bool {
  @records == before.records and @stored == before.stored and every finding: Finding {
    @findings.has(finding)
      == (before.findings.has(finding) or is_filed_under(finding, label, findings, labels))
  }
}

proof fn labeled_group_is_a_members(group: Group, label: Size, labels: [Size], linker: Linker) {
  spec pool = linker.pool

  require labels == linker.labels(), labels[..pool.batch_size].has(label)
  require are_labeled(group.records, 0, pool.batch_size, label, labels, pool)
  require are_labeled(group.stored, pool.batch_size, labels.size, label, labels, pool)
  require every (member, _) in linker.findings { member < labels.size }
  require group.stored.all_distinct(entity => entity.id)
  require every finding: Finding {
    group.findings.has(finding) == is_filed_under(finding, label, linker.findings, labels)
  }

  claim any member in 0..pool.batch_size { group.is_that_of(member, linker) }
}

spec fn is_filed_under(
  finding: Finding,
  label: Size,
  findings: [(Size, Finding)],
  labels: [Size],
) -> Bool {
  any (member, each) in findings { each == finding and labels.get(member) == label }
}
