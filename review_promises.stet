// The terms for what `resolve_with_answers` claims. Like those in promises.stet, they speak only of
// the caller's own records and answers, and of the plan.

import ./matching/answer { Answer, Person }
import ./matching/decision { Decision, decisions }
import ./matching/identifier { Identifier }
import ./matching/plan { Plan, Repair }
import ./matching/policy { Policy }
import ./matching/record { Name, Record }
import ./promises { Input }

pub spec data Review { input: Input, answers: List<Answer> }

pub spec fn Review.as_read(
  policy: Policy,
  stored: [Record],
  batch: [Record],
  answers: [Answer],
) -> Review {
  Review {
    input: Input.as_read(policy, stored, batch),
    answers: answers.map(each => each.as_read(policy)),
  }
}

pub spec fn entity_named(id: Text) -> Name { Name { source: :stored, id } }

// Whether a row or an entity has this meaningful value, and it isn't struck.
pub spec fn Review.keeps(self, name: Name, value: Identifier) -> Bool {
  @input.holds(name, value) and not @answers.has(:strike(name.source, name.id, value))
}

// Whether `survivor` isn't merged into another, and is this entity or one that its merges lead to.
// Those are the smallest side that has the entity, and that no merge leads out of.
pub spec fn Review.survives_as(self, entity: Text, survivor: Text) -> Bool {
  opaque
  (every into: Text { not @answers.has(:merge(survivor, into)) }) and every side: [Text] {
    if side.has(entity) and @no_merge_leaves(side) { side.has(survivor) }
  }
}

pub spec fn Review.no_merge_leaves(self, side: [Text]) -> Bool {
  every duplicate in side {
    every into: Text { side.has(into) or not @answers.has(:merge(duplicate, into)) }
  }
}

// Each repair is right, and each entity that's merged or loses a value is in exactly one.
pub spec fn Review.calls_for(self, repairs: [Repair]) -> Bool {
  (every repair in repairs { @is_right(repair) })
    and (every entity in @input.stored {
      @leaves_alone(entity.id) or any repair in repairs { repair.takes_in(entity.id) }
    })
    and every at, repair in repairs {
      every other_at, other in repairs {
        every id: Text {
          if repair.takes_in(id) and other.takes_in(id) { at == other_at }
        }
      }
    }
}

pub spec fn Review.leaves_alone(self, id: Text) -> Bool {
  @survives_as(id, id) and every value: Identifier {
    @keeps(entity_named(id), value) == @input.holds(entity_named(id), value)
  }
}

pub spec fn Review.is_right(self, repair: Repair) -> Bool {
  @input.policy.allows(repair.identifiers)
    and repair.removed.size + repair.absorbed.size > 0
    and not repair.absorbed.has(repair.stored)
    and (every id: Text {
      if repair.takes_in(id) {
        @input.has(entity_named(id)) and @survives_as(id, repair.stored)
      }
    })
    and every value: Identifier {
      had = any id: Text {
        repair.takes_in(id) and @input.holds(entity_named(id), value)
      }

      is_kept = any id: Text { repair.takes_in(id) and @keeps(entity_named(id), value) }
      repair.identifiers.has(value) == is_kept
        and repair.removed.has(value) == (had and not is_kept)
    }
}

// What the rows are decided against: the store once these repairs are carried out, and the batch
// without its struck values.
pub spec fn Review.after(self, repairs: [Repair]) -> Input {
  opaque

  claim identical(result.policy, @input.policy)

  untouched =
    @input.stored.filter(entity => not any repair in repairs { repair.takes_in(entity.id) })
  repaired = repairs.map(repair => Record { id: repair.stored, identifiers: repair.identifiers })
  Input {
    policy: @input.policy,
    stored: untouched + repaired,
    batch: @input.batch.map(row => @struck(row)),
  }
}

pub spec fn Review.struck(self, row: Record) -> Record {
  claim result.id == row.id
  claim every value: Identifier {
    result.identifiers.has(value)
      == (row.identifiers.has(value) and not @answers.has(:strike(:batch, row.id, value)))
  }

  Record {
    ..row,
    identifiers: row.identifiers.filter(value => not @answers.has(:strike(:batch, row.id, value))),
  }
}

// Rule 9. Once all of a plan is carried out, each value that isn't struck is with its survivor.
pub spec fn Review.loses_only_struck_values(self, plan: Plan) -> Bool {
  every id: Text {
    every value: Identifier {
      if @keeps(entity_named(id), value) {
        any entity in @after(plan.repairs).store_after(plan) {
          entity.identifiers.has(value)
            and any survivor in entity.stored { @survives_as(id, survivor) }
        }
      }
    }
  }
}

// Rule 9. No repair has a value that's struck from its entity, or from one that it absorbs.
pub spec fn Review.no_strike_is_undone(self, repairs: [Repair]) -> Bool {
  opaque
  every repair in repairs {
    every value in repair.identifiers {
      every id: Text {
        not (repair.takes_in(id) and @answers.has(:strike(:stored, id, value)))
      }
    }
  }
}

// No struck value that's meaningful is of an unknown kind, unless the one who's named holds it.
pub spec fn Review.no_strike_has_unknown_kind(self) -> Bool {
  opaque
  every answer in @answers {
    if answer is :strike(source, id, value) and @input.policy.is_meaningful(value) {
      (any kind in @input.policy.kinds { kind.name == value.kind })
        or @input.holds(Name { source, id }, value)
    }
  }
}

pub spec fn Review.is_placed(self, row: Text) -> Bool {
  any person: Person { @answers.has(:place(row, person)) }
}

// Rule 8. Each decision lists its placed rows, and is a conflict or is for the person of each.
pub spec fn Review.placements_are_heeded(self, plan: Plan) -> Bool {
  every decision in decisions(plan) { @is_heeded_by(decision) }
}

pub spec fn Review.is_heeded_by(self, decision: Decision) -> Bool {
  (every row: Text {
    decision.placed.has(row) == (decision.records.has(row) and @is_placed(row))
  })
    and every row: Text {
      every person: Person {
        if decision.records.has(row) and @answers.has(:place(row, person)) {
          decision.is_conflict or @is_for(decision, person)
        }
      }
    }
}

// A new person's creation has all of their rows, and none of anyone else's.
pub spec fn Review.is_for(self, decision: Decision, person: Person) -> Bool {
  match person {
    :stored(entity) => any survivor in decision.stored { @survives_as(entity, survivor) }
    :new(_) => decision.stored.is_empty() and every row: Text {
      decision.placed.has(row) == @answers.has(:place(row, person))
    }
  }
}

pub spec fn Review.places_every_row(self) -> Bool {
  every row in @input.batch { @is_placed(row.id) }
}

pub spec fn Review.each_conflict_has_a_mismatch(self, plan: Plan) -> Bool {
  every decision in decisions(plan) {
    if decision.is_conflict {
      not @after(plan.repairs).have_no_mismatch(decision.records, decision.stored)
    }
  }
}
