// What the store is like once a plan's creations and updates are carried out.

part of promises

// Whether each creation and update joins no mismatch, and stores just what its members hold, apart
// from the new values that it reports as withheld or given up.
pub spec fn Input.is_accounted_for(self, plan: Plan) -> Bool {
  every decision in decisions(plan) { decision.is_conflict or @is_accounted_for_in(decision) }
}

pub spec fn Input.is_accounted_for_in(self, decision: Decision) -> Bool {
  @have_no_mismatch(decision.records, decision.stored) and every value: Identifier {
    is_known = @any_holds([], decision.stored, value)
    is_new = @any_holds(decision.records, decision.stored, value) and not is_known
    is_left_out = (any each in decision.withheld { each.disputed.identifier == value })
      or any each in decision.given_up { each.identifier == value }
    (is_new or not is_left_out)
      and decision.added.has(value) == (is_new and not is_left_out)
      and decision.identifiers.has(value) == (is_known or decision.added.has(value))
  }
}

// An entity once a plan has been carried out, with the ids of all that went into it.
pub spec data Entity {
  is_written: Bool,
  records: List<Text>,
  stored: List<Text>,
  identifiers: List<Identifier>,
}

// This doesn't suppose that an entity is updated only once. The last update wins.
pub spec fn Entity.updated(before: Record, plan: Plan) -> Entity {
  updates = plan.updates.filter(update => update.stored == before.id)
  Entity {
    is_written: updates.size > 0,
    records: updates.flat_map(update => update.records),
    stored: [before.id],
    identifiers: if updates.last() is some(last) { last.identifiers } else { before.identifiers },
  }
}

pub spec fn Entity.created(creation: Creation) -> Entity {
  Entity {
    is_written: true,
    records: creation.records,
    stored: [],
    identifiers: creation.identifiers,
  }
}

pub spec fn Input.store_after(self, plan: Plan) -> List<Entity> {
  @stored.map(before => Entity.updated(before, plan))
    + plan.creations.map(each => Entity.created(each))
}

// Rule 1. An entity that isn't written stays as it was, even with two single values.
pub spec fn Input.store_has_no_new_mismatch(self, plan: Plan) -> Bool {
  every entity in @store_after(plan) {
    if entity.is_written {
      @policy.allows(entity.identifiers) and @have_no_mismatch(entity.records, entity.stored)
    }
  }
}

pub spec fn Input.store_loses_nothing(self, plan: Plan) -> Bool {
  every at, before in @stored {
    every value in before.identifiers {
      if @policy.is_meaningful(value) { @store_after(plan)[at].identifiers.has(value) }
    }
  }
}

// Rule 5. An entity that gains a value which can't be shared is then its only holder.
pub spec fn Input.store_has_no_new_duplicate(self, plan: Plan) -> Bool {
  store = @store_after(plan)
  every at, entity in store {
    every value in entity.identifiers {
      if entity.is_written
          and @policy.links_by(value)
          and not @any_holds([], entity.stored, value) {
        every other_at, other in store { other_at == at or not other.identifiers.has(value) }
      }
    }
  }
}
