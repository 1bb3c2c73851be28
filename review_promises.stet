// The terms for what `resolve_with_answers` claims. Like those in promises.stet, they speak only of
// the caller's own records and answers, and of the plan.

import ./matching/answer { Answer }
import ./matching/identifier { Identifier }
import ./matching/plan { Repair }
import ./matching/record { Name }
import ./promises { Input }

pub spec data Review { input: Input, answers: List<Answer> }

pub spec fn entity_named(id: Text) -> Name { Name { source: :stored, id } }

// Whether a row or an entity has this meaningful value, and it isn't struck.
pub spec fn Review.keeps(self, name: Name, value: Identifier) -> Bool {
  @input.holds(name, value) and not @answers.has(:strike(name.source, name.id, value))
}

// Whether `survivor` isn't merged into another, and is this entity or one that its merges lead to.
// Those are the smallest side that has the entity, and that no merge leads out of.
pub spec fn Review.survives_as(self, entity: Text, survivor: Text) -> Bool {
  opaque
  (every into: Text { not @answers.has(:merge(survivor, into)) }) and every side: [Text] {
    if side.has(entity) and @no_merge_leaves(side) { side.has(survivor) }
  }
}

pub spec fn Review.no_merge_leaves(self, side: [Text]) -> Bool {
  every duplicate in side {
    every into: Text { side.has(into) or not @answers.has(:merge(duplicate, into)) }
  }
}

// Each repair is right, and each entity that's merged or loses a value is in exactly one.
pub spec fn Review.calls_for(self, repairs: [Repair]) -> Bool {
  (every repair in repairs { @is_right(repair) })
    and (every entity in @input.stored {
      @leaves_alone(entity.id) or any repair in repairs { repair.takes_in(entity.id) }
    })
    and every at, repair in repairs {
      every other_at, other in repairs {
        every id: Text {
          if repair.takes_in(id) and other.takes_in(id) { at == other_at }
        }
      }
    }
}

pub spec fn Review.leaves_alone(self, id: Text) -> Bool {
  @survives_as(id, id) and every value: Identifier {
    @keeps(entity_named(id), value) == @input.holds(entity_named(id), value)
  }
}

pub spec fn Review.is_right(self, repair: Repair) -> Bool {
  @input.policy.allows(repair.identifiers)
    and repair.removed.size + repair.absorbed.size > 0
    and not repair.absorbed.has(repair.stored)
    and (every id: Text {
      if repair.takes_in(id) {
        @input.has(entity_named(id)) and @survives_as(id, repair.stored)
      }
    })
    and every value: Identifier {
      had = any id: Text {
        repair.takes_in(id) and @input.holds(entity_named(id), value)
      }

      is_kept = any id: Text { repair.takes_in(id) and @keeps(entity_named(id), value) }
      repair.identifiers.has(value) == is_kept
        and repair.removed.has(value) == (had and not is_kept)
    }
}
