// What a decision has to say, given its group.

part of deciding

pub spec fn is_decision_for(decision: Decision, policy: Policy, group: Group) -> Bool {
  opaque
  decision.records == group.records.map(record => record.id)
    and decision.stored == group.stored.map(entity => entity.id)
    and lists_the_links(decision.links, group)
    and (decision.is_conflict or stores_what_it_may(decision, policy, group))
}

pub spec fn lists_the_links(links: [Frozen<Match>], group: Group) -> Bool {
  (every link in links {
    any finding in group.findings { finding.ruling is :link and finding.evidence == link }
  })
    and every finding in group.findings {
      if finding.ruling is :link {
        any link in links { link.identifier == finding.evidence.identifier }
      }
    }
}

pub spec fn stores_what_it_may(decision: Decision, policy: Policy, group: Group) -> Bool {
  (every finding in group.findings { finding.ruling is not :ambiguous })
    and (every a: Identifier {
      every b: Identifier {
        if group.holds(a) and group.holds(b) { not policy.is_mismatch(a, b) }
      }
    })
    and every value: Identifier {
      is_withheld = any each in decision.withheld { each.disputed.identifier == value }
      is_withheld == (group.is_overruled(value) and not group.has_stored(value))
        and decision.identifiers.has(value) == (group.holds(value) and not is_withheld)
        and decision.added.has(value)
          == (decision.identifiers.has(value) and not group.has_stored(value))
    }
}
