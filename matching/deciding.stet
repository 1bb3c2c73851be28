// Turns each group of records into a creation, an update or a conflict.

part deciding_terms

import ./decision { Decision, decisions }
import ./grouping { Group, times_grouped }
import ./identifier { Identifier, distinct, without }
import ./placing { Placements }
import ./plan { Conflict, Creation, Plan, Reason, Update, Withheld }
import ./policy { Policy }
import ./pool { Match }

pub fn decide(policy: Policy, placements: Placements, groups: [Group]) -> Plan {
  claim every decision in decisions(result) {
    any group in groups { is_decision_for(decision, policy, placements, group) }
  }

  claim every id: Text { result.times_decided(id) == times_grouped(groups, id) }
  claim result.repairs.is_empty()

  var plan = Plan {}
  for group in groups { add_decision(edit plan, policy, placements, group) }

  plan
}

fn add_decision(edit plan: Plan, policy: Policy, placements: Placements, group: Group) {
  claim every decision in decisions(plan) {
    decisions(old plan).has(decision) or is_decision_for(decision, policy, placements, group)
  }

  claim every id: Text {
    plan.times_decided(id)
      == (old plan).times_decided(id) + group.records.count(record => record.id == id)
  }

  records = group.records.map(record => record.id)
  placed = records.filter(row => placements.is_placed(row))
  links = group.evidence(ruling => ruling is :link)
  prove lists_the_links(links, group)
  known = group.stored.flat_map(entity => entity.identifiers)
  held = distinct(known + group.records.flat_map(record => record.identifiers))
  prove every value: Identifier {
    held.has(value) == group.holds(value) and known.has(value) == group.has_stored(value)
  }

  withheld = withheld_from(group, known)
  given_up = newly_given_up(group, placements, known)
  left_out = withheld.map(each => each.disputed.identifier) + given_up.map(each => each.identifier)
  identifiers = without(held, left_out)
  prove every value: Identifier {
    left_out.has(value)
      == ((any each in withheld { each.disputed.identifier == value })
        or any each in given_up { each.identifier == value })
  }

  reasons =
    contradictions(policy, placements, group, held) + doubts(policy, placements, group, identifiers)
  if not reasons.is_empty() {
    stored = group.stored.map(entity => entity.id)
    conflict = Conflict { records, placed, stored, reasons, links }
    prove is_decision_for(Decision.of_conflict(conflict), policy, placements, group)
    plan.conflicts.push(conflict)
  } else if group.stored.first() is some(entity) {
    added = without(identifiers, known)
    update = Update {
      records,
      placed,
      stored: entity.id,
      identifiers,
      added,
      links,
      withheld,
      given_up,
    }

    prove stores_what_it_may(Decision.of_update(update), policy, placements, group)
    prove is_decision_for(Decision.of_update(update), policy, placements, group)
    plan.updates.push(update)
  } else {
    creation = Creation { records, placed, identifiers, links, withheld, given_up }
    prove stores_what_it_may(Decision.of_creation(creation), policy, placements, group)
    prove is_decision_for(Decision.of_creation(creation), policy, placements, group)
    plan.creations.push(creation)
  }
}

// Identifiers that are withheld or given up count here too, since a second value is no less wrong
// for being someone else's.
fn contradictions(
  policy: Policy,
  placements: Placements,
  group: Group,
  held: [Identifier],
) -> List<Reason> {
  proved require held.all_distinct(value => value)
  proved require every value: Identifier { held.has(value) == group.holds(value) }

  claim every reason in result { is_reason_for(reason, policy, placements, group) }
  claim if result.is_empty() {
    policy.allows(held) and group.stored.size <= 1 and not placements.joins_new_person(group)
  }

  var reasons = List<Reason>()
  for kind in policy.kinds {
    if kind.is_single_valued and held.count(identifier => identifier.kind == kind.name) > 1 {
      values = held.filter(identifier => identifier.kind == kind.name)
      prove is_reason_for(:several_values(values), policy, placements, group)
      reasons.push(:several_values(values))
    }
  }

  if group.stored.size > 1 { reasons.push(:several_stored) }
  if placements.are_apart(group) { reasons.push(:placed_apart) }
  reasons
}

// The matches that leave it unclear who a group is. There are three causes:
// - A value is disputed, and no stronger kind settled it for this group.
// - The group could be anyone, so each of its matches counts, even a shareable or overruled one.
// - An unplaced row has a value that placed rows gave up, and that no stored entity has.
fn doubts(
  policy: Policy,
  placements: Placements,
  group: Group,
  identifiers: [Identifier],
) -> List<Reason> {
  proved require every value: Identifier {
    if group.holds(value) {
      identifiers.has(value) or group.is_overruled(value) or placements.is_given_up_by(group, value)
    }
  }

  claim every reason in result { is_reason_for(reason, policy, placements, group) }
  claim if result.is_empty() { is_beyond_doubt(placements, group) }

  matches = if could_be_anyone(policy, placements, group, identifiers) {
    prove is_unfindable(policy, group)
    group.evidence(_ => true)
  } else {
    group.evidence(ruling => ruling is :ambiguous)
  }

  (matches + placements.left_in_doubt_for(group)).map(evidence => Reason.ambiguous(evidence))
}

// If a new entity would have only shareable identifiers, no later import could find it, and each
// would create it again. So someone has to say who it is, which placing one of its rows does.
fn could_be_anyone(
  policy: Policy,
  placements: Placements,
  group: Group,
  identifiers: [Identifier],
) -> Bool {
  identifiers.all(identifier => policy.can_be_shared(identifier.kind))
    and not placements.has_row_in(group)
}

// A stored entity keeps the identifiers that it's known by, even those that are disputed.
fn withheld_from(group: Group, known: [Identifier]) -> List<Withheld> {
  claim every each in result { is_withheld_from(each, group) }
  claim every value: Identifier {
    (any each in result { each.disputed.identifier == value })
      == (group.is_overruled(value) and not known.has(value))
  }

  kept = Set.of(known)
  group.findings.filter_map(finding => {
    :overruled(overruled_by) = finding.ruling else return none
    if kept.has(finding.evidence.identifier) { return none }
    Withheld { disputed: finding.evidence, overruled_by }
  })
}

// A value that the entity has already isn't listed, since nothing is lost by giving it up.
fn newly_given_up(
  group: Group,
  placements: Placements,
  known: [Identifier],
) -> List<Frozen<Match>> {
  claim every each in result { placements.given_up.get(each.identifier) == each }
  claim every value: Identifier {
    (any each in result { each.identifier == value })
      == (placements.is_given_up_by(group, value) and not known.has(value))
  }

  given_up = placements.given_up_by(group)
  if given_up.is_empty() { return given_up }

  kept = Set.of(known)
  given_up.filter(evidence => not kept.has(evidence.identifier))
}
