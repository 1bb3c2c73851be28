// One shape for a plan's creations, updates and conflicts, so that a test can cover all three.

import idmatch { Match, Plan, Withheld }

pub type Verdict = creation | update | conflict

pub data Decision {
  verdict: Verdict,
  records: List<Text>,
  stored: List<Text> = [],
  links: List<Frozen<Match>>,
  withheld: List<Withheld> = [],
}

pub fn decisions(plan: Plan) -> List<Decision> {
  creations = plan.creations.map(each => {
    Decision {
      verdict: :creation,
      records: each.records,
      links: each.links,
      withheld: each.withheld,
    }
  })

  updates = plan.updates.map(each => Decision {
    verdict: :update,
    records: each.records,
    stored: [each.stored],
    links: each.links,
    withheld: each.withheld,
  })

  conflicts = plan.conflicts.map(each => {
    Decision { verdict: :conflict, records: each.records, stored: each.stored, links: each.links }
  })

  creations + updates + conflicts
}

pub fn Decision.ids(self) -> List<Text> { @records + @stored }

pub fn rows_in_conflict(plan: Plan) -> List<Text> {
  plan.conflicts.flat_map(conflict => conflict.records)
}

// The id that each row's entity has once the plan is stored, as `World.after` names it. A row
// that's in conflict has none.
pub fn entities_by_row(plan: Plan) -> Map<Text, Text> {
  var entities = Map<Text, Text>()
  for decision in decisions(plan).filter(each => each.verdict is not :conflict) {
    entity = if decision.stored is [id] { id } else { "new {decision.records[0]}" }
    for row in decision.records { entities[row] = entity }
  }

  entities
}
