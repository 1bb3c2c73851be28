// Sorts a pool into groups that each stand for one entity, by following chains of identifiers.
// The kinds are matched strongest first, and a group is never split. All the values of a kind are
// judged against the groups as the stronger kinds left them, so that no order decides between
// equals.

import graph { UnionFind }
import ./anchors { Anchors }
import ./cutting { Cut }
import ./identifier { Identifier }
import ./policy { Policy }
import ./pool { Match, Pool }
import ./record { Record }
import ./ties { Tie }

// What an identifier that several members hold means for one group.
pub type Ruling =
  // All of its holders are in this group.
  | link
  // Other groups hold it too, and this stronger identifier shows that they're different.
  | overruled(Identifier)
  // Other groups hold it too, and nothing shows whether this one is the same entity as any of them.
  | ambiguous
  // Its kind can be shared, so it's no proof either way.
  | shareable

pub data Finding { ruling: Ruling, evidence: Frozen<Match> }

// The findings are in order of strength.
pub data Group {
  records: List<read Record> = [],
  stored: List<read Record> = [],
  findings: List<Finding> = [],
}

// The evidence for each finding whose ruling is wanted. Groups that were joined later may each have
// had the same finding, and it's listed once.
pub fn Group.evidence(self, is_wanted: fn(Ruling) -> Bool) -> List<Frozen<Match>> {
  var found = List<Frozen<Match>>()
  for finding in @findings {
    if is_wanted(finding.ruling) { found.push(finding.evidence) }
  }

  found.dedup_by(evidence => evidence.identifier)
  found
}

pub spec fn Group.is_from(self, stored: [Record], batch: [Record]) -> Bool {
  (every record in @records { batch.has(record) })
    and every entity in @stored { stored.has(entity) }
}

pub spec fn times_grouped(groups: [Group], id: Text) -> Int {
  groups.sum(group => group.records.count(record => record.id == id))
}

// Each finding is filed under a member, and goes to whichever group that member ends up in.
type Linker { sets: UnionFind, findings: List<(Size, Finding)> = [] }

// Returns the groups that have a batch record, in the order of their first records.
pub fn find_groups(policy: Policy, pool: Pool) -> List<Group> {
  from pool

  claim every group in result { group.is_from(pool.stored(), pool.batch()) }
  claim every id: Text {
    times_grouped(result, id) == pool.batch().count(record => record.id == id)
  }

  var linker = Linker { sets: UnionFind() }
  for rank, kind in policy.kinds {
    if kind.can_be_shared {
      for overlap in pool.overlaps(kind.name) {
        for member in overlap.holders { linker.file(member, :shareable, overlap.evidence) }
      }
    } else {
      labels = linker.sets.labels(pool.members.size)
      anchors = Anchors(policy.kinds[..rank], pool, labels)
      cut = Cut.of_kind(kind.name, pool, labels, anchors)
      for tie in cut.linked { linker.link(tie) }
      for tie in cut.disputed { linker.dispute(tie, anchors) }
    }
  }

  linker.groups(pool)
}

fn Linker.link(edit self, tie: Tie) {
  for other in tie.groups[1..] { _ = @sets.union(tie.groups[0], other) }
  @file(tie.groups[0], :link, tie.evidence)
}

// Rules on a tie that can't be linked. A loose group could belong to either end of its bridge. An
// anchored one has only the other anchored groups for rivals, and keeps the value if it has none.
fn Linker.dispute(edit self, tie: Tie, anchors: Anchors) {
  var rivals = List<Size>()
  for group in tie.groups {
    if anchors.is_anchored(group) {
      rivals.push(group)
    } else {
      @file(group, :ambiguous, tie.evidence)
    }
  }

  if rivals.size < 2 { return }
  if anchors.telling_apart(rivals) is some(identifiers) {
    for at, group in rivals { @file(group, :overruled(identifiers[at]), tie.evidence) }
  } else {
    for group in rivals { @file(group, :ambiguous, tie.evidence) }
  }
}

fn Linker.file(edit self, member: Size, take ruling: Ruling, evidence: Frozen<Match>) {
  @findings.push((member, Finding { ruling, evidence }))
}

fn Linker.groups(self, pool: Pool) -> List<Group> {
  from pool

  claim every group in result { group.is_from(pool.stored(), pool.batch()) }
  claim every id: Text {
    times_grouped(result, id) == pool.batch().count(record => record.id == id)
  }

  labels = @sets.labels(pool.members.size)
  var groups = Map<Size, Group>()
  for member, record in pool.members {
    invariant every id: Text {
      times_grouped(groups.values(), id)
        == pool.batch().first_items(member).count(each => each.id == id)
    }

    if not pool.is_stored(member) {
      groups.get_or_insert(labels[member], Group {}).records.push(record)
    } else if edit groups.get(labels[member]) is some(group) {
      group.stored.push(record)
    }
  }

  for (member, finding) in @findings {
    if edit groups.get(labels[member]) is some(group) { group.findings.push(finding) }
  }

  groups.values()
}
