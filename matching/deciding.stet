// Turns each group of records into a creation, an update or a conflict.

part deciding_lemmas

import ./grouping { Group, find_groups, times_grouped }
import ./identifier { Identifier, distinct }
import ./linking { Linker }
import ./plan { Conflict, Creation, Plan, Reason, Update, Withheld, named_agree }
import ./policy { Policy }
import ./pool { Pool }
import ./record { Record, agree, covers }

pub fn decide(policy: Policy, pool: Pool) -> Plan {
  proved require pool.batch().all_distinct(record => record.id)
  proved require pool.stored().all_distinct(record => record.id)

  claim result.respects_mismatches(policy, pool.stored(), pool.batch())
  claim result.keeps_single_values(policy)
  claim every id: Text {
    result.times_decided(id) == pool.batch().count(record => record.id == id)
  }

  groups = find_groups(Linker(policy, pool), pool)
  var plan = Plan {}
  for at, group in groups {
    invariant every id: Text { plan.times_decided(id) == times_grouped(groups[..at], id) }

    proof ids_name_the_group(policy, group, pool.stored(), pool.batch())
    add_decision(edit plan, policy, group)
  }

  plan
}

fn add_decision(edit plan: Plan, policy: Policy, group: Group) {
  claim if (old plan).keeps_single_values(policy) { plan.keeps_single_values(policy) }
  claim every creation in plan.creations {
    (old plan.creations).has(creation)
      or (agrees(policy, group) and creation.records == group.records.map(record => record.id))
  }

  claim every update in plan.updates {
    (old plan.updates).has(update)
      or (agrees(policy, group)
        and update.records == group.records.map(record => record.id)
        and group.stored.size > 0
        and update.stored == group.stored[0].id)
  }

  claim every id: Text {
    plan.times_decided(id)
      == (old plan).times_decided(id) + group.records.count(record => record.id == id)
  }

  records = group.records.map(record => record.id)
  links = group.evidence(ruling => ruling is :link)
  known = group.stored.flat_map(entity => entity.identifiers)
  held = distinct(known + group.records.flat_map(record => record.identifiers))
  prove every record in group.records {
    every each in record.identifiers { held.has(each) }
  }

  prove every entity in group.stored {
    every each in entity.identifiers { held.has(each) }
  }

  prove if policy.allows(held) { agrees(policy, group) }
  withheld = withheld_from(group, known)
  identifiers = without(held, withheld.map(each => each.disputed.identifier))

  reasons = contradictions(policy, group, held) + doubts(policy, group, identifiers)
  if not reasons.is_empty() {
    stored = group.stored.map(entity => entity.id)
    plan.conflicts.push(Conflict { records, stored, reasons, links })
  } else if group.stored.first() is some(entity) {
    added = without(identifiers, known)
    plan.updates.push(Update { records, stored: entity.id, identifiers, added, links, withheld })
  } else {
    plan.creations.push(Creation { records, identifiers, links, withheld })
  }
}

// Withheld identifiers count here too, since a second value is no less wrong for being someone
// else's.
fn contradictions(policy: Policy, group: Group, held: [Identifier]) -> List<Reason> {
  claim if result.is_empty() { policy.allows(held) }

  var reasons = List<Reason>()
  for kind in policy.kinds {
    if kind.is_single_valued and held.count(identifier => identifier.kind == kind.name) > 1 {
      reasons.push(:several_values(held.filter(identifier => identifier.kind == kind.name)))
    }
  }

  if group.stored.size > 1 { reasons.push(:several_stored) }
  reasons
}

// If a new entity would have only shareable identifiers, no later import could find it, and each
// would create it again. So then any match at all is a reason to ask.
fn doubts(policy: Policy, group: Group, identifiers: [Identifier]) -> List<Reason> {
  is_findable = identifiers.any(identifier => not policy.can_be_shared(identifier.kind))
  unsettled = group.evidence(ruling => ruling is :ambiguous or not is_findable)
  unsettled.map(evidence => Reason.ambiguous(evidence))
}

// A stored entity keeps the identifiers that it's known by, even those that are disputed.
fn withheld_from(group: Group, known: [Identifier]) -> List<Withheld> {
  kept = Set.of(known)
  group.findings.filter_map(finding => {
    :overruled(overruled_by) = finding.ruling else return none
    if kept.has(finding.evidence.identifier) { return none }
    Withheld { disputed: finding.evidence, overruled_by }
  })
}

fn without(take identifiers: List<Identifier>, unwanted: [Identifier]) -> List<Identifier> {
  unwanted_set = Set.of(unwanted)
  identifiers.retain(identifier => not unwanted_set.has(identifier))
  identifiers
}

spec fn agrees(policy: Policy, group: Group) -> Bool {
  every record in group.records {
    (every other in group.records { agree(policy, record, other) })
      and every entity in group.stored { agree(policy, record, entity) }
  }
}
