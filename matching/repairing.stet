// What a reviewer's answers do to the store, before any row is decided.

import ./answer { Answers, InvalidAnswer }
import ./identifier { without }
import ./plan { Repair }
import ./policy { Policy }
import ./record { Record }

// The entities are canonical, and still have their struck values.
pub fn repairs_of(entities: [Record], answers: Answers) -> List<Repair> {
  named = entities.filter(entity => answers.ids_named(:stored).has(entity.id))
  named.map(entity => repair_of(entity, answers)).filter(repair => not repair.removed.is_empty())
}

fn repair_of(entity: Record, answers: Answers) -> Repair {
  identifiers = answers.values_left(entity, :stored)
  Repair { stored: entity.id, identifiers, removed: without(entity.identifiers, identifiers) }
}

pub fn check_single_values(policy: Policy, repairs: [Repair]) fails InvalidAnswer {
  for repair in repairs {
    for kind, values in repair.identifiers.group_by(value => value.kind) {
      if values.size > 1 and policy.is_single_valued(kind) {
        fail :several_values(repair.stored, values)
      }
    }
  }
}
