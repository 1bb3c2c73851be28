// What a reviewer's answers do to the store, before any row is decided.

import ./answer { Answers, InvalidAnswer }
import ./identifier { distinct, without }
import ./merging { Survivors }
import ./plan { Repair }
import ./policy { Policy }
import ./record { Record, repeat_nothing }

// The entities are canonical, and still have their struck values.
pub fn repairs_of(entities: [Record], answers: Answers, survivors: Survivors) -> List<Repair> {
  claim every repair in result { repair.identifiers.all_distinct(each => each) }

  named = entities.filter(entity => answers.ids_named(:stored).has(entity.id))
  var repairs = List<Repair>()
  for survivor, merged in named.group_by(entity => survivors.of(entity.id)) {
    repair = repair_of(survivor, merged, answers)
    if not repair.removed.is_empty() or not repair.absorbed.is_empty() { repairs.push(repair) }
  }

  repairs.sort_by(repair => repair.stored)
  repairs
}

// `merged` has the survivor and all of its duplicates.
fn repair_of(survivor: Text, merged: [Record], answers: Answers) -> Repair {
  had = distinct(merged.flat_map(entity => entity.identifiers))
  identifiers = distinct(merged.flat_map(entity => answers.values_left(entity, :stored)))
  absorbed = merged.map(entity => entity.id).filter(id => id != survivor)
  Repair { stored: survivor, identifiers, removed: without(had, identifiers), absorbed }
}

pub fn check_single_values(policy: Policy, repairs: [Repair]) fails InvalidAnswer {
  for repair in repairs {
    for kind, values in repair.identifiers.group_by(value => value.kind) {
      if values.size > 1 and policy.is_single_valued(kind) {
        fail :several_values(repair.stored, values)
      }
    }
  }
}

// Carries the repairs out, as the caller will.
pub fn repaired(take entities: List<Record>, repairs: [Repair]) -> List<Record> {
  proved require repeat_nothing(entities)
  proved require every repair in repairs { repair.identifiers.all_distinct(each => each) }

  claim repeat_nothing(result)

  absorbed = Set.of(repairs.flat_map(repair => repair.absorbed))
  entities.retain(entity => not absorbed.has(entity.id))

  identifiers_by_id = Map.of(repairs, repair => (repair.stored, repair.identifiers))
  for edit entity in entities {
    if identifiers_by_id.get(entity.id) is some(identifiers) { entity.identifiers = identifiers }
  }

  entities
}
