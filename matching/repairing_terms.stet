// The terms for what's claimed of repairs.

part of repairing

// Whether these are one repair for each survivor that lost a value or absorbed another entity.
pub spec fn are_repairs_of(
  repairs: [Repair],
  entities: [Record],
  answers: Answers,
  survivors: Survivors,
) -> Bool {
  repairs.all_distinct(repair => repair.stored)
    and (every repair in repairs {
      is_repair_of(repair, entities, answers, survivors)
        and repair.removed.size + repair.absorbed.size > 0
    })
    and every entity in entities {
      is_untouched(entity, answers, survivors)
        or any repair in repairs { repair.stored == survivors.survivor(entity.id) }
    }
}

pub spec fn is_untouched(entity: Record, answers: Answers, survivors: Survivors) -> Bool {
  survivors.survivor(entity.id) == entity.id
    and every value in entity.identifiers { is_left(value, entity, :stored, answers) }
}

pub spec fn is_repair_of(
  repair: Repair,
  entities: [Record],
  answers: Answers,
  survivors: Survivors,
) -> Bool {
  opaque
  is_named_survivor(repair.stored, answers, survivors)
    and repair.identifiers.all_distinct(each => each)
    and (every id: Text {
      repair.absorbed.has(id)
        == (id != repair.stored
          and has_id(entities, id)
          and survivors.survivor(id) == repair.stored)
    })
    and (every value: Identifier {
      repair.identifiers.has(value) == any entity in entities {
        survivors.survivor(entity.id) == repair.stored and is_left(value, entity, :stored, answers)
      }
    })
    and every value: Identifier {
      repair.removed.has(value)
        == (not repair.identifiers.has(value) and any entity in entities {
          survivors.survivor(entity.id) == repair.stored and entity.identifiers.has(value)
        })
    }
}

// Whether `merged` has just those of the entities that have this survivor.
spec fn all_survive_as(
  merged: [Record],
  survivor: Text,
  entities: [Record],
  survivors: Survivors,
) -> Bool {
  (every entity in merged {
    entities.has(entity) and survivors.survivor(entity.id) == survivor
  })
    and every entity in entities {
      merged.has(entity) or survivors.survivor(entity.id) != survivor
    }
}

spec fn is_made_from(repair: Repair, merged: [Record], answers: Answers) -> Bool {
  opaque
  repair.identifiers.all_distinct(each => each)
    and (every id: Text {
      repair.absorbed.has(id) == (id != repair.stored and has_id(merged, id))
    })
    and every value: Identifier {
      had = any entity in merged { entity.identifiers.has(value) }
      is_kept = any entity in merged { is_left(value, entity, :stored, answers) }
      repair.identifiers.has(value) == is_kept
        and repair.removed.has(value) == (had and not is_kept)
    }
}

spec fn is_named_survivor(id: Text, answers: Answers, survivors: Survivors) -> Bool {
  answers.ids_named(:stored).has(id) and survivors.survivor(id) == id
}

pub spec fn are_repaired(entities: [Record], before: [Record], repairs: [Repair]) -> Bool {
  every id: Text {
    has_id(entities, id)
        == (has_id(before, id) and not any repair in repairs { repair.absorbed.has(id) })
      and every value: Identifier {
        has_value(entities, id, value)
          == (has_id(entities, id)
            and if any repair in repairs { repair.stored == id } {
              any repair in repairs { repair.stored == id and repair.identifiers.has(value) }
            } else {
              has_value(before, id, value)
            })
      }
  }
}

proof fn merged_entities_are_enough(
  repair: Repair,
  merged: [Record],
  entities: [Record],
  answers: Answers,
  survivors: Survivors,
) {
  require is_named_survivor(repair.stored, answers, survivors),
    is_made_from(repair, merged, answers)
  require all_survive_as(merged, repair.stored, entities, survivors)

  claim is_repair_of(repair, entities, answers, survivors)
}
