// What to do with each group of records, and why.

part plan_lemmas

import ./grouping { Group, find_groups, times_grouped }
import ./identifier { Identifier, distinct }
import ./policy { Policy }
import ./pool { Match, Pool }
import ./record { Record, agree, covers }

// Each batch record is in exactly one decision. The ids in a decision are sorted, and each list of
// decisions is sorted by them.
pub data Plan {
  creations: List<Creation> = [],
  updates: List<Update> = [],
  conflicts: List<Conflict> = [],
}

// Batch records that make one new entity.
pub data Creation {
  records: List<Text>,

  // What to store for the entity.
  identifiers: List<Identifier>,

  // The matches that put these records together, strongest first.
  links: List<Frozen<Match>>,
  withheld: List<Withheld>,
}

// Batch records that belong to one stored entity.
pub data Update {
  records: List<Text>,
  stored: Text,

  // What to store in place of the entity's identifiers: its meaningful ones, and those in `added`.
  identifiers: List<Identifier>,
  added: List<Identifier>,
  links: List<Frozen<Match>>,
  withheld: List<Withheld>,
}

// An identifier that the records carry but the entity isn't given, because a different entity has
// it too. `overruled_by` is this entity's stronger identifier, which shows that they're different.
pub data Withheld { disputed: Frozen<Match>, overruled_by: Identifier }

// Batch records that someone has to look at. Nothing should be stored for them.
pub data Conflict {
  records: List<Text>,

  // The stored entities that `links` lead to.
  stored: List<Text>,
  reasons: List<Reason>,
  links: List<Frozen<Match>>,
}

pub type Reason =
  // The entity would hold all of these, which are of one single-valued kind.
  | several_values(List<Identifier>)
  // The links lead to more than one stored entity.
  | several_stored
  // This match points outside the group, and nothing shows whether that's the same entity.
  | ambiguous(Frozen<Match>)

pub Reason is Shown {
  fn text(self) -> Text {
    match self {
      :several_values(values) =>
        "one entity can't have {values.map(each => "{each}").join(" and ")}"
      :several_stored => "more than one stored entity matches"
      :ambiguous(evidence) => "{evidence} is ambiguous"
    }
  }
}

pub spec fn Plan.keeps_single_values(self, policy: Policy) -> Bool {
  (every creation in @creations { policy.allows(creation.identifiers) })
    and every update in @updates { policy.allows(update.identifiers) }
}

// Whether the records of each creation and update agree with each other, and with its entity.
pub spec fn Plan.respects_mismatches(
  self,
  policy: Policy,
  stored: [Record],
  batch: [Record],
) -> Bool {
  (every creation in @creations {
    named_agree(policy, batch, creation.records, batch, creation.records)
  })
    and every update in @updates {
      named_agree(policy, batch, update.records, batch, update.records)
        and named_agree(policy, batch, update.records, stored, [update.stored])
    }
}

spec fn named_agree(
  policy: Policy,
  these: [Record],
  ids: [Text],
  others: [Record],
  other_ids: [Text],
) -> Bool {
  every record in these {
    every other in others {
      if ids.has(record.id) and other_ids.has(other.id) { agree(policy, record, other) }
    }
  }
}

// How many times the plan names the batch record with this id.
pub spec fn Plan.times_decided(self, id: Text) -> Int {
  @creations.sum(creation => creation.records.count_of(id))
    + @updates.sum(update => update.records.count_of(id))
    + @conflicts.sum(conflict => conflict.records.count_of(id))
}

pub fn decide(policy: Policy, pool: Pool) -> Plan {
  proved require pool.batch().all_distinct(record => record.id)
  proved require pool.stored().all_distinct(record => record.id)

  claim result.respects_mismatches(policy, pool.stored(), pool.batch())
  claim result.keeps_single_values(policy)
  claim every id: Text {
    result.times_decided(id) == pool.batch().count(record => record.id == id)
  }

  groups = find_groups(policy, pool)
  var plan = Plan {}
  for at, group in groups {
    invariant every id: Text { plan.times_decided(id) == times_grouped(groups[..at], id) }

    proof ids_name_the_group(policy, group, pool.stored(), pool.batch())
    plan.add(policy, group)
  }

  plan
}

fn Plan.add(edit self, policy: Policy, group: Group) {
  claim if (old self).keeps_single_values(policy) { @keeps_single_values(policy) }
  claim every creation in @creations {
    (old @creations).has(creation)
      or (agrees(policy, group) and creation.records == group.records.map(record => record.id))
  }

  claim every update in @updates {
    (old @updates).has(update)
      or (agrees(policy, group)
        and update.records == group.records.map(record => record.id)
        and group.stored.size > 0
        and update.stored == group.stored[0].id)
  }

  claim every id: Text {
    @times_decided(id)
      == (old self).times_decided(id) + group.records.count(record => record.id == id)
  }

  records = group.records.map(record => record.id)
  links = group.evidence(ruling => ruling is :link)
  known = group.stored.flat_map(entity => entity.identifiers)
  held = distinct(known + group.records.flat_map(record => record.identifiers))
  prove every record in group.records {
    every each in record.identifiers { held.has(each) }
  }

  prove every entity in group.stored {
    every each in entity.identifiers { held.has(each) }
  }

  prove if policy.allows(held) { agrees(policy, group) }
  withheld = withheld_from(group, known)
  identifiers = without(held, withheld.map(each => each.disputed.identifier))

  reasons = contradictions(policy, group, held) + doubts(policy, group, identifiers)
  if not reasons.is_empty() {
    stored = group.stored.map(entity => entity.id)
    @conflicts.push(Conflict { records, stored, reasons, links })
  } else if group.stored.first() is some(entity) {
    added = without(identifiers, known)
    @updates.push(Update { records, stored: entity.id, identifiers, added, links, withheld })
  } else {
    @creations.push(Creation { records, identifiers, links, withheld })
  }
}

// Withheld identifiers count here too, since a second value is no less wrong for being someone
// else's.
fn contradictions(policy: Policy, group: Group, held: [Identifier]) -> List<Reason> {
  claim if result.is_empty() { policy.allows(held) }

  var reasons = List<Reason>()
  for kind in policy.kinds {
    if kind.is_single_valued and held.count(identifier => identifier.kind == kind.name) > 1 {
      reasons.push(:several_values(held.filter(identifier => identifier.kind == kind.name)))
    }
  }

  if group.stored.size > 1 { reasons.push(:several_stored) }
  reasons
}

// If a new entity would have only shareable identifiers, no later import could find it, and each
// would create it again. So then any match at all is a reason to ask.
fn doubts(policy: Policy, group: Group, identifiers: [Identifier]) -> List<Reason> {
  is_findable = identifiers.any(identifier => not policy.can_be_shared(identifier.kind))
  unsettled = group.evidence(ruling => ruling is :ambiguous or not is_findable)
  unsettled.map(evidence => Reason.ambiguous(evidence))
}

// A stored entity keeps the identifiers that it's known by, even those that are disputed.
fn withheld_from(group: Group, known: [Identifier]) -> List<Withheld> {
  kept = Set.of(known)
  group.findings.filter_map(finding => {
    :overruled(overruled_by) = finding.ruling else return none
    if kept.has(finding.evidence.identifier) { return none }
    Withheld { disputed: finding.evidence, overruled_by }
  })
}

fn without(take identifiers: List<Identifier>, unwanted: [Identifier]) -> List<Identifier> {
  unwanted_set = Set.of(unwanted)
  identifiers.retain(identifier => not unwanted_set.has(identifier))
  identifiers
}

spec fn agrees(policy: Policy, group: Group) -> Bool {
  every record in group.records {
    (every other in group.records { agree(policy, record, other) })
      and every entity in group.stored { agree(policy, record, entity) }
  }
}
