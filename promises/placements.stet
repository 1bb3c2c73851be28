// Where a placed row goes.

part of promises

pub spec fn Review.is_placed(self, row: Text) -> Bool {
  any person: Person { @answers.has(:place(row, person)) }
}

// Rule 8. Each decision lists its placed rows, and is a conflict or is for the person of each.
pub spec fn Review.placements_are_heeded(self, plan: Plan) -> Bool {
  every decision in decisions(plan) { @is_heeded_by(decision) }
}

pub spec fn Review.is_heeded_by(self, decision: Decision) -> Bool {
  (every row: Text {
    decision.placed.has(row) == (decision.records.has(row) and @is_placed(row))
  })
    and every row: Text {
      every person: Person {
        if decision.records.has(row) and @answers.has(:place(row, person)) {
          decision.is_conflict or @is_for(decision, person)
        }
      }
    }
}

// A new person's creation has all of their rows, and none of anyone else's.
pub spec fn Review.is_for(self, decision: Decision, person: Person) -> Bool {
  match person {
    :stored(entity) => any survivor in decision.stored { @survives_as(entity, survivor) }
    :new(_) => decision.stored.is_empty() and every row: Text {
      decision.placed.has(row) == @answers.has(:place(row, person))
    }
  }
}

pub spec fn Review.places_every_row(self) -> Bool {
  every row in @input.batch { @is_placed(row.id) }
}

pub spec fn Review.each_conflict_has_a_mismatch(self, plan: Plan) -> Bool {
  every decision in decisions(plan) {
    if decision.is_conflict {
      not @after(plan.repairs).have_no_mismatch(decision.records, decision.stored)
    }
  }
}
