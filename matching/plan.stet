// What to do with each group of records, and why.

import ./grouping { Group }
import ./identifier { Identifier, distinct }
import ./policy { Policy }
import ./pool { Match }

// Each batch record is in exactly one decision. The ids in a decision are sorted, and each list of
// decisions is sorted by them.
pub data Plan {
  creations: List<Creation> = [],
  updates: List<Update> = [],
  conflicts: List<Conflict> = [],
}

// Batch records that make one new entity.
pub data Creation {
  records: List<Text>,

  // What to store for the entity.
  identifiers: List<Identifier>,

  // The matches that put these records together, strongest first.
  links: List<Frozen<Match>>,
}

// Batch records that belong to one stored entity.
pub data Update {
  records: List<Text>,
  stored: Text,

  // What to store in place of the entity's identifiers: its meaningful ones, and those in `added`.
  identifiers: List<Identifier>,
  added: List<Identifier>,
  links: List<Frozen<Match>>,
}

// Batch records that someone has to look at. Nothing should be stored for them.
pub data Conflict {
  records: List<Text>,

  // The stored entities that `links` lead to.
  stored: List<Text>,
  reasons: List<Reason>,
  links: List<Frozen<Match>>,
}

pub type Reason =
  // The entity would hold all of these, which are of one single-valued kind.
  | several_values(List<Identifier>)
  // The links lead to more than one stored entity.
  | several_stored

pub Reason is Shown {
  fn text(self) -> Text {
    match self {
      :several_values(values) =>
        "one entity can't have {values.map(each => "{each}").join(" and ")}"
      :several_stored => "more than one stored entity matches"
    }
  }
}

pub fn decide(policy: Policy, groups: [Group]) -> Plan {
  var plan = Plan {}
  for group in groups { plan.add(policy, group) }
  plan
}

fn Plan.add(edit self, policy: Policy, group: Group) {
  records = group.records.map(record => record.id)
  links = group.findings.map(finding => finding.evidence)
  known = group.stored.flat_map(entity => entity.identifiers)
  added = without(distinct(group.records.flat_map(record => record.identifiers)), known)
  identifiers = distinct(known + added)

  reasons = objections(policy, group, identifiers)
  if not reasons.is_empty() {
    @conflicts.push(Conflict {
      records,
      stored: group.stored.map(entity => entity.id),
      reasons,
      links,
    })
  } else if group.stored.first() is some(entity) {
    @updates.push(Update { records, stored: entity.id, identifiers, added, links })
  } else {
    @creations.push(Creation { records, identifiers, links })
  }
}

// The reasons why a group that holds these identifiers can't be stored as one entity.
fn objections(policy: Policy, group: Group, identifiers: [Identifier]) -> List<Reason> {
  var reasons = List<Reason>()
  for kind in policy.kinds {
    if kind.is_single_valued and identifiers.count(identifier => identifier.kind == kind.name) > 1 {
      reasons.push(:several_values(identifiers.filter(identifier => identifier.kind == kind.name)))
    }
  }

  if group.stored.size > 1 { reasons.push(:several_stored) }
  reasons
}

fn without(take identifiers: List<Identifier>, unwanted: [Identifier]) -> List<Identifier> {
  unwanted_set = Set.of(unwanted)
  identifiers.retain(identifier => not unwanted_set.has(identifier))
  identifiers
}
