// What strikes and merges do to the store, and to the rows.

part of promises

pub spec fn entity_named(id: Text) -> Name { Name { source: :stored, id } }

// Whether a row or an entity has this meaningful value, and it isn't struck.
pub spec fn Review.keeps(self, name: Name, value: Identifier) -> Bool {
  @input.holds(name, value) and not @answers.has(:strike(name.source, name.id, value))
}

// Whether `survivor` isn't merged into another, and is this entity or one that its merges lead to.
// Those are the smallest side that has the entity, and that no merge leads out of.
pub spec fn Review.survives_as(self, entity: Text, survivor: Text) -> Bool {
  opaque
  (every into: Text { not @answers.has(:merge(survivor, into)) }) and every side: [Text] {
    if side.has(entity) and @no_merge_leaves(side) { side.has(survivor) }
  }
}

pub spec fn Review.no_merge_leaves(self, side: [Text]) -> Bool {
  every duplicate in side {
    every into: Text { side.has(into) or not @answers.has(:merge(duplicate, into)) }
  }
}

// Each repair is right, and each entity that's merged or loses a value is in exactly one.
pub spec fn Review.calls_for(self, repairs: [Repair]) -> Bool {
  (every repair in repairs { @is_right(repair) })
    and (every entity in @input.stored {
      @leaves_alone(entity.id) or any repair in repairs { repair.takes_in(entity.id) }
    })
    and every at, repair in repairs {
      every other_at, other in repairs {
        every id: Text {
          if repair.takes_in(id) and other.takes_in(id) { at == other_at }
        }
      }
    }
}

pub spec fn Review.leaves_alone(self, id: Text) -> Bool {
  @survives_as(id, id) and every value: Identifier {
    @keeps(entity_named(id), value) == @input.holds(entity_named(id), value)
  }
}

pub spec fn Review.is_right(self, repair: Repair) -> Bool {
  @input.policy.allows(repair.identifiers)
    and repair.removed.size + repair.absorbed.size > 0
    and not repair.absorbed.has(repair.stored)
    and (every id: Text {
      if repair.takes_in(id) {
        @input.has(entity_named(id)) and @survives_as(id, repair.stored)
      }
    })
    and every value: Identifier {
      had = any id: Text {
        repair.takes_in(id) and @input.holds(entity_named(id), value)
      }

      is_kept = any id: Text { repair.takes_in(id) and @keeps(entity_named(id), value) }
      repair.identifiers.has(value) == is_kept
        and repair.removed.has(value) == (had and not is_kept)
    }
}

// What the rows are decided against: the store once these repairs are carried out, and the batch
// without its struck values.
pub spec fn Review.after(self, repairs: [Repair]) -> Input {
  opaque

  claim identical(result.policy, @input.policy)

  untouched =
    @input.stored.filter(entity => not any repair in repairs { repair.takes_in(entity.id) })
  repaired = repairs.map(repair => Record { id: repair.stored, identifiers: repair.identifiers })
  Input {
    policy: @input.policy,
    stored: untouched + repaired,
    batch: @input.batch.map(row => @struck(row)),
  }
}

pub spec fn Review.struck(self, row: Record) -> Record {
  claim result.id == row.id
  claim every value: Identifier {
    result.identifiers.has(value)
      == (row.identifiers.has(value) and not @answers.has(:strike(:batch, row.id, value)))
  }

  Record {
    ..row,
    identifiers: row.identifiers.filter(value => not @answers.has(:strike(:batch, row.id, value))),
  }
}

// Rule 9. Once all of a plan is carried out, each value that isn't struck is with its survivor.
pub spec fn Review.loses_only_struck_values(self, plan: Plan) -> Bool {
  every id: Text {
    every value: Identifier {
      if @keeps(entity_named(id), value) {
        any entity in @after(plan.repairs).store_after(plan) {
          entity.identifiers.has(value)
            and any survivor in entity.stored { @survives_as(id, survivor) }
        }
      }
    }
  }
}

// Rule 9. No repair has a value that's struck from its entity, or from one that it absorbs.
pub spec fn Review.no_strike_is_undone(self, repairs: [Repair]) -> Bool {
  opaque
  every repair in repairs {
    every value in repair.identifiers {
      every id: Text {
        not (repair.takes_in(id) and @answers.has(:strike(:stored, id, value)))
      }
    }
  }
}

// No struck value that's meaningful is of an unknown kind, unless the one who's named holds it.
pub spec fn Review.no_strike_has_unknown_kind(self) -> Bool {
  opaque
  every answer in @answers {
    if answer is :strike(source, id, value) and @input.policy.is_meaningful(value) {
      (any kind in @input.policy.kinds { kind.name == value.kind })
        or @input.holds(Name { source, id }, value)
    }
  }
}
