// Turns each group of records into a creation, an update or a conflict.

part deciding_terms

import ./decision { Decision, decisions }
import ./grouping { Group, times_grouped }
import ./holdings { Holdings, is_withheld_from }
import ./identifier { Identifier, without }
import ./placing { Placements }
import ./plan { Conflict, Creation, Plan, Reason, Update }
import ./policy { Policy }
import ./pool { Match }

pub fn decide(policy: Policy, placements: Placements, groups: [Group]) -> Plan {
  claim every decision in decisions(result) {
    any group in groups { is_decision_for(decision, policy, placements, group) }
  }

  claim every id: Text { result.times_decided(id) == times_grouped(groups, id) }
  claim result.repairs.is_empty()

  var plan = Plan {}
  for group in groups { add_decision(edit plan, policy, placements, group) }

  plan
}

fn add_decision(edit plan: Plan, policy: Policy, placements: Placements, group: Group) {
  claim every decision in decisions(plan) {
    decisions(old plan).has(decision) or is_decision_for(decision, policy, placements, group)
  }

  claim every id: Text {
    plan.times_decided(id)
      == (old plan).times_decided(id) + group.records.count(record => record.id == id)
  }

  holdings = Holdings(group, placements)
  reasons = contradictions(policy, placements, group, holdings.held)
    + doubts(policy, placements, group, holdings.to_store)
  if not reasons.is_empty() {
    conflict = conflict_for(group, placements, reasons)
    plan.conflicts.push(conflict)
  } else if group.stored.first() is some(entity) {
    update = update_for(group, placements, entity.id, holdings)
    plan.updates.push(update)
  } else {
    creation = creation_for(group, placements, holdings)
    plan.creations.push(creation)
  }
}

fn conflict_for(group: Group, placements: Placements, take reasons: List<Reason>) -> Conflict {
  Members { records, placed, links } = take Members(group, placements)
  Conflict { records, placed, stored: group.stored.map(entity => entity.id), reasons, links }
}

fn update_for(
  group: Group,
  placements: Placements,
  stored: Text,
  take holdings: Holdings,
) -> Update {
  Members { records, placed, links } = take Members(group, placements)
  Holdings { known, to_store, withheld, given_up, .. } = take holdings
  added = without(to_store, known)
  Update { records, placed, stored, identifiers: to_store, added, links, withheld, given_up }
}

fn creation_for(group: Group, placements: Placements, take holdings: Holdings) -> Creation {
  Members { records, placed, links } = take Members(group, placements)
  Holdings { to_store, withheld, given_up, .. } = take holdings
  Creation { records, placed, identifiers: to_store, links, withheld, given_up }
}

// What every decision says of its rows, and of what holds them together.
data Members { records: List<Text>, placed: List<Text>, links: List<Frozen<Match>> }

fn Members.new(group: Group, placements: Placements) -> Members {
  claim result.records == group.records.map(record => record.id)
  claim result.placed == result.records.filter(row => placements.people.has(row))
  claim lists_the_links(result.links, group)

  records = group.records.map(record => record.id)
  placed = records.filter(row => placements.is_placed(row))
  Members { records, placed, links: group.evidence(ruling => ruling is :link) }
}

// Identifiers that are withheld or given up count here too, since a second value is no less wrong
// for being someone else's.
fn contradictions(
  policy: Policy,
  placements: Placements,
  group: Group,
  held: [Identifier],
) -> List<Reason> {
  proved require held.all_distinct(value => value)
  proved require every value: Identifier { held.has(value) == group.holds(value) }

  claim every reason in result { is_reason_for(reason, policy, placements, group) }
  claim if result.is_empty() {
    policy.allows(held) and group.stored.size <= 1 and not placements.joins_new_person(group)
  }

  var reasons = List<Reason>()
  for kind in policy.kinds {
    if kind.is_single_valued and held.count(identifier => identifier.kind == kind.name) > 1 {
      values = held.filter(identifier => identifier.kind == kind.name)
      prove is_reason_for(:several_values(values), policy, placements, group)
      reasons.push(:several_values(values))
    }
  }

  if group.stored.size > 1 { reasons.push(:several_stored) }
  if placements.are_apart(group) { reasons.push(:placed_apart) }
  reasons
}

// The matches that leave it unclear who a group is. There are three causes:
// - A value is disputed, and no stronger kind settled it for this group.
// - The group could be anyone, so each of its matches counts, even a shareable or overruled one.
// - An unplaced row has a value that placed rows gave up, and that no stored entity has.
fn doubts(
  policy: Policy,
  placements: Placements,
  group: Group,
  identifiers: [Identifier],
) -> List<Reason> {
  proved require every value: Identifier {
    if group.holds(value) {
      identifiers.has(value) or group.is_overruled(value) or placements.is_given_up_by(group, value)
    }
  }

  claim every reason in result { is_reason_for(reason, policy, placements, group) }
  claim if result.is_empty() { is_beyond_doubt(placements, group) }

  matches = if could_be_anyone(policy, placements, group, identifiers) {
    prove is_unfindable(policy, group)
    group.evidence(_ => true)
  } else {
    group.evidence(ruling => ruling is :ambiguous)
  }

  (matches + placements.left_in_doubt_for(group)).map(evidence => Reason.ambiguous(evidence))
}

// If a new entity would have only shareable identifiers, no later import could find it, and each
// would create it again. So someone has to say who it is, which placing one of its rows does.
fn could_be_anyone(
  policy: Policy,
  placements: Placements,
  group: Group,
  identifiers: [Identifier],
) -> Bool {
  identifiers.all(identifier => policy.can_be_shared(identifier.kind))
    and not placements.has_row_in(group)
}
