// What a decision has to say, given its group.

part of deciding

pub spec fn is_decision_for(
  decision: Decision,
  policy: Policy,
  placements: Placements,
  group: Group,
) -> Bool {
  opaque
  decision.records == group.records.map(record => record.id)
    and decision.stored == group.stored.map(entity => entity.id)
    and decision.placed == decision.records.filter(row => placements.people.has(row))
    and lists_the_links(decision.links, group)
    and decision.is_conflict == (decision.reasons.size > 0)
    and (every reason in decision.reasons { is_reason_for(reason, policy, placements, group) })
    and (every each in decision.withheld { is_withheld_from(each, group) })
    and (every each in decision.given_up { placements.given_up.get(each.identifier) == each })
    and (decision.is_conflict or stores_what_it_may(decision, policy, placements, group))
}

pub spec fn lists_the_links(links: [Frozen<Match>], group: Group) -> Bool {
  (every link in links {
    any finding in group.findings { finding.ruling is :link and finding.evidence == link }
  })
    and every finding in group.findings {
      if finding.ruling is :link {
        any link in links { link.identifier == finding.evidence.identifier }
      }
    }
}

pub spec fn is_beyond_doubt(placements: Placements, group: Group) -> Bool {
  (every finding in group.findings { finding.ruling is not :ambiguous })
    and every value: Identifier { not placements.is_left_in_doubt_for(group, value) }
}

pub spec fn stores_what_it_may(
  decision: Decision,
  policy: Policy,
  placements: Placements,
  group: Group,
) -> Bool {
  is_beyond_doubt(placements, group)
    and not placements.joins_new_person(group)
    and (every a: Identifier {
      every b: Identifier {
        if group.holds(a) and group.holds(b) { not policy.is_mismatch(a, b) }
      }
    })
    and every value: Identifier {
      is_withheld = any each in decision.withheld { each.disputed.identifier == value }
      is_given_up = any each in decision.given_up { each.identifier == value }
      is_withheld == (group.is_overruled(value) and not group.has_stored(value))
        and is_given_up == (placements.is_given_up_by(group, value) and not group.has_stored(value))
        and decision.identifiers.has(value)
          == (group.holds(value) and not is_withheld and not is_given_up)
        and decision.added.has(value)
          == (decision.identifiers.has(value) and not group.has_stored(value))
    }
}

pub spec fn is_reason_for(
  reason: Reason,
  policy: Policy,
  placements: Placements,
  group: Group,
) -> Bool {
  opaque
  match reason {
    :several_values(values) => any first in values {
      (any other in values { policy.is_mismatch(first, other) }) and every value: Identifier {
        values.has(value) == (value.kind == first.kind and group.holds(value))
      }
    }
    :several_stored => group.stored.size > 1
    :placed_apart => placements.joins_new_person(group)
    :ambiguous(evidence) => placements.is_left_in_doubt_for(group, evidence.identifier)
      or any finding in group.findings {
        finding.evidence == evidence
          and (finding.ruling is :ambiguous
            or (is_unfindable(policy, group) and not placements.has_row_in(group)))
      }
  }
}

pub spec fn is_unfindable(policy: Policy, group: Group) -> Bool {
  every value: Identifier {
    if group.holds(value) and policy.links_by(value) { group.is_overruled(value) }
  }
}
