// What a reviewer's answers do to the store, before any row is decided.

part repairing_terms

import ./answer { Answers, InvalidAnswer }
import ./identifier { Identifier, distinct, without }
import ./merging { Survivors }
import ./plan { Repair }
import ./policy { Policy }
import ./record { Record, has_id, has_value, repeat_nothing }
import ./striking { is_left, values_left }

// The entities are canonical, and still have their struck values.
pub fn repairs_of(entities: [Record], answers: Answers, survivors: Survivors) -> List<Repair> {
  proved require survivors.are_right(answers)

  claim every repair in result { repair.identifiers.all_distinct(each => each) }
  claim are_repairs_of(result, entities, answers, survivors)
  claim if answers.is_empty() { result.is_empty() }

  var repairs = repairs_of_named(entities, answers, survivors)

  // A repair that changes nothing is only ever for an entity that's untouched.
  prove every repair in repairs {
    every entity in entities {
      if repair.stored == survivors.survivor(entity.id)
          and repair.removed.is_empty()
          and repair.absorbed.is_empty() {
        is_untouched(entity, answers, survivors)
      }
    }
  }

  repairs.retain(repair => not repair.removed.is_empty() or not repair.absorbed.is_empty())
  repairs.sort_by(repair => repair.stored)
  repairs
}

// Some of these may change nothing.
fn repairs_of_named(entities: [Record], answers: Answers, survivors: Survivors) -> List<Repair> {
  proved require survivors.are_right(answers)

  claim every repair in result { is_repair_of(repair, entities, answers, survivors) }
  claim result.all_distinct(repair => repair.stored)
  claim every entity in entities {
    if answers.ids_named(:stored).has(entity.id) {
      any repair in result { repair.stored == survivors.survivor(entity.id) }
    }
  }

  named = entities.filter(entity => answers.ids_named(:stored).has(entity.id))
  by_survivor = named.group_by(entity => survivors.of(entity.id))
  prove every survivor, merged in by_survivor {
    is_named_survivor(survivor, answers, survivors)
      and all_survive_as(merged, survivor, entities, survivors)
  } by {
    prove merged.has(merged[0])
      and named.has(merged[0])
      and survivors.survivor(merged[0].id) == survivor
  }

  repairs = by_survivor.map((survivor, merged) => repair_of(survivor, merged, answers))

  prove every repair in repairs {
    every survivor, merged in by_survivor {
      if repair.stored == survivor and is_made_from(repair, merged, answers) {
        is_repair_of(repair, entities, answers, survivors)
      }
    }
  } by {
    merged_entities_are_enough(repair, merged, entities, answers, survivors)
  }

  repairs
}

// `merged` has the survivor and all of its duplicates.
fn repair_of(survivor: Text, merged: [Record], answers: Answers) -> Repair {
  claim result.stored == survivor, is_made_from(result, merged, answers)

  had = distinct(merged.flat_map(entity => entity.identifiers))
  prove every value: Identifier {
    had.has(value) == any entity in merged { entity.identifiers.has(value) }
  }

  identifiers = values_left_in(merged, answers)
  absorbed = merged.map(entity => entity.id).filter(id => id != survivor)
  Repair { stored: survivor, identifiers, removed: without(had, identifiers), absorbed }
}

fn values_left_in(merged: [Record], answers: Answers) -> List<Identifier> {
  claim result.all_distinct(each => each)
  claim every value: Identifier {
    result.has(value) == any entity in merged { is_left(value, entity, :stored, answers) }
  }

  var values = List<Identifier>()
  for entity in merged { values.append(values_left(entity, :stored, answers)) }

  distinct(values)
}

pub fn check_single_values(policy: Policy, repairs: [Repair]) fails InvalidAnswer {
  claim if repairs.is_empty() { succeeds }
  claim if succeeds {
    every repair in repairs { policy.allows(repair.identifiers) }
  }

  for repair in repairs {
    for kind, values in repair.identifiers.group_by(value => value.kind) {
      if values.size > 1 and policy.is_single_valued(kind) {
        fail :several_values(repair.stored, values)
      }
    }
  }
}

// Carries the repairs out, as the caller will.
pub fn repaired(take entities: List<Record>, repairs: [Repair]) -> List<Record> {
  proved require repeat_nothing(entities)
  proved require every repair in repairs { repair.identifiers.all_distinct(each => each) }
  proved require repairs.all_distinct(repair => repair.stored)

  claim repeat_nothing(result), are_repaired(result, old entities, repairs)
  claim if repairs.is_empty() { result == old entities }

  with_repaired_values(without_absorbed(entities, repairs), repairs)
}

fn without_absorbed(take entities: List<Record>, repairs: [Repair]) -> List<Record> {
  proved require repeat_nothing(entities)

  claim repeat_nothing(result)
  claim every entity: Record {
    result.has(entity)
      == ((old entities).has(entity)
        and not any repair in repairs { repair.absorbed.has(entity.id) })
  }

  claim if repairs.is_empty() { result == old entities }

  absorbed = Set.of(repairs.flat_map(repair => repair.absorbed))
  entities.retain(entity => not absorbed.has(entity.id))
  entities
}

fn with_repaired_values(take entities: List<Record>, repairs: [Repair]) -> List<Record> {
  proved require repairs.all_distinct(repair => repair.stored)

  claim result.size == (old entities).size
  claim every at, before in old entities {
    result[at].id == before.id
      and if any repair in repairs { repair.stored == before.id } {
        any repair in repairs {
          repair.stored == before.id and result[at].identifiers == repair.identifiers
        }
      } else {
        result[at] == before
      }
  }

  identifiers_by_id = Map.of(repairs, repair => (repair.stored, repair.identifiers))
  for edit entity in entities {
    if identifiers_by_id.get(entity.id) is some(identifiers) { entity.identifiers = identifiers }
  }

  entities
}
