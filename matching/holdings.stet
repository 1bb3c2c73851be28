// Works out which of a group's values its entity is to have.

import ./grouping { Group }
import ./identifier { Identifier, distinct, without }
import ./placing { Placements }
import ./plan { Withheld }
import ./pool { Match }

pub data Holdings {
  // The values of all the members, and those of just the stored ones.
  held: List<Identifier>,
  known: List<Identifier>,

  // What becomes of `held` if the group goes ahead.
  to_store: List<Identifier>,
  withheld: List<Withheld>,
  given_up: List<Frozen<Match>>,
}

pub fn Holdings.new(group: Group, placements: Placements) -> Holdings {
  claim result.held.all_distinct(value => value)
  claim every each in result.withheld { is_withheld_from(each, group) }
  claim every each in result.given_up { placements.given_up.get(each.identifier) == each }
  claim every value: Identifier {
    is_withheld = any each in result.withheld { each.disputed.identifier == value }
    is_given_up = any each in result.given_up { each.identifier == value }
    result.held.has(value) == group.holds(value)
      and result.known.has(value) == group.has_stored(value)
      and is_withheld == (group.is_overruled(value) and not group.has_stored(value))
      and is_given_up == (placements.is_given_up_by(group, value) and not group.has_stored(value))
      and result.to_store.has(value) == (group.holds(value) and not is_withheld and not is_given_up)
  }

  known = group.stored.flat_map(entity => entity.identifiers)
  held = distinct(known + group.records.flat_map(record => record.identifiers))
  prove every value: Identifier {
    held.has(value) == group.holds(value) and known.has(value) == group.has_stored(value)
  }

  withheld = withheld_from(group, known)
  given_up = newly_given_up(group, placements, known)
  left_out = withheld.map(each => each.disputed.identifier) + given_up.map(each => each.identifier)
  to_store = without(held, left_out)
  Holdings { held, known, to_store, withheld, given_up }
}

// A stored entity keeps the identifiers that it's known by, even those that are disputed.
fn withheld_from(group: Group, known: [Identifier]) -> List<Withheld> {
  claim every each in result { is_withheld_from(each, group) }
  claim every value: Identifier {
    (any each in result { each.disputed.identifier == value })
      == (group.is_overruled(value) and not known.has(value))
  }

  kept = Set.of(known)
  group.findings.filter_map(finding => {
    :overruled(overruled_by) = finding.ruling else return none
    if kept.has(finding.evidence.identifier) { return none }
    Withheld { disputed: finding.evidence, overruled_by }
  })
}

// A value that the entity has already isn't listed, since nothing is lost by giving it up.
fn newly_given_up(
  group: Group,
  placements: Placements,
  known: [Identifier],
) -> List<Frozen<Match>> {
  claim every each in result { placements.given_up.get(each.identifier) == each }
  claim every value: Identifier {
    (any each in result { each.identifier == value })
      == (placements.is_given_up_by(group, value) and not known.has(value))
  }

  given_up = placements.given_up_by(group)
  if given_up.is_empty() { return given_up }

  kept = Set.of(known)
  given_up.filter(evidence => not kept.has(evidence.identifier))
}

pub spec fn is_withheld_from(withheld: Withheld, group: Group) -> Bool {
  any finding in group.findings {
    finding.evidence == withheld.disputed and finding.ruling == :overruled(withheld.overruled_by)
  }
}
