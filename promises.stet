// The terms for what `resolve` claims. They speak only of the caller's own records and of the plan,
// and not of how it's made. The proofs are in proofs/.

import ./matching/decision { Decision, decisions }
import ./matching/identifier { Identifier }
import ./matching/plan { Creation, Plan, Reason, Withheld }
import ./matching/policy { Policy }
import ./matching/pool { Match }
import ./matching/record { Name, Record, as_read }

pub spec data Input { policy: Policy, stored: List<Record>, batch: List<Record> }

// What's claimed of a plan is about this input, where two spellings of a value are one if its kind
// ignores case.
pub spec fn Input.as_read(policy: Policy, stored: [Record], batch: [Record]) -> Input {
  Input { policy, stored: as_read(policy, stored), batch: as_read(policy, batch) }
}

pub spec fn Input.has(self, name: Name) -> Bool {
  any record in if name.source is :batch { @batch } else { @stored } { record.id == name.id }
}

// Nobody counts as holding a meaningless value.
pub spec fn Input.holds(self, name: Name, value: Identifier) -> Bool {
  @policy.is_meaningful(value)
    and any record in if name.source is :batch { @batch } else { @stored } {
      record.id == name.id and record.identifiers.has(value)
    }
}

pub spec fn Input.any_holds(self, records: [Text], stored: [Text], value: Identifier) -> Bool {
  any name: Name { name.is_among(records, stored) and @holds(name, value) }
}

pub spec fn Input.have_no_mismatch(self, records: [Text], stored: [Text]) -> Bool {
  every a: Identifier {
    every b: Identifier {
      if @any_holds(records, stored, a) and @any_holds(records, stored, b) {
        not @policy.is_mismatch(a, b)
      }
    }
  }
}

// Whether each creation and update joins no mismatch, and stores just what its members hold, apart
// from the new values that it reports as withheld or given up.
pub spec fn Input.is_accounted_for(self, plan: Plan) -> Bool {
  every decision in decisions(plan) { decision.is_conflict or @is_accounted_for_in(decision) }
}

pub spec fn Input.is_accounted_for_in(self, decision: Decision) -> Bool {
  @have_no_mismatch(decision.records, decision.stored) and every value: Identifier {
    is_known = @any_holds([], decision.stored, value)
    is_new = @any_holds(decision.records, decision.stored, value) and not is_known
    is_left_out = (any each in decision.withheld { each.disputed.identifier == value })
      or any each in decision.given_up { each.identifier == value }
    (is_new or not is_left_out)
      and decision.added.has(value) == (is_new and not is_left_out)
      and decision.identifiers.has(value) == (is_known or decision.added.has(value))
  }
}

pub spec fn shows_no_answers(plan: Plan) -> Bool {
  plan.repairs.is_empty() and every decision in decisions(plan) {
    decision.placed.is_empty() and decision.given_up.is_empty()
  }
}

// Whether each decision has a batch record, and names only real records and entities, which no
// other decision names.
pub spec fn Input.is_divided_by(self, plan: Plan) -> Bool {
  every at, decision in decisions(plan) {
    decision.records.size > 0 and every name: Name {
      if decision.names(name) {
        @has(name)
          and every other_at, other in decisions(plan) { other_at == at or not other.names(name) }
      }
    }
  }
}

// An entity once a plan has been carried out, with the ids of all that went into it.
pub spec data Entity {
  is_written: Bool,
  records: List<Text>,
  stored: List<Text>,
  identifiers: List<Identifier>,
}

// This doesn't suppose that an entity is updated only once. The last update wins.
pub spec fn Entity.updated(before: Record, plan: Plan) -> Entity {
  updates = plan.updates.filter(update => update.stored == before.id)
  Entity {
    is_written: updates.size > 0,
    records: updates.flat_map(update => update.records),
    stored: [before.id],
    identifiers: if updates.last() is some(last) { last.identifiers } else { before.identifiers },
  }
}

pub spec fn Entity.created(creation: Creation) -> Entity {
  Entity {
    is_written: true,
    records: creation.records,
    stored: [],
    identifiers: creation.identifiers,
  }
}

pub spec fn Input.store_after(self, plan: Plan) -> List<Entity> {
  @stored.map(before => Entity.updated(before, plan))
    + plan.creations.map(each => Entity.created(each))
}

// Rule 1. An entity that isn't written stays as it was, even with two single values.
pub spec fn Input.store_has_no_new_mismatch(self, plan: Plan) -> Bool {
  every entity in @store_after(plan) {
    if entity.is_written {
      @policy.allows(entity.identifiers) and @have_no_mismatch(entity.records, entity.stored)
    }
  }
}

pub spec fn Input.store_loses_nothing(self, plan: Plan) -> Bool {
  every at, before in @stored {
    every value in before.identifiers {
      if @policy.is_meaningful(value) { @store_after(plan)[at].identifiers.has(value) }
    }
  }
}

// Rule 5. An entity that gains a value which can't be shared is then its only holder.
pub spec fn Input.store_has_no_new_duplicate(self, plan: Plan) -> Bool {
  store = @store_after(plan)
  every at, entity in store {
    every value in entity.identifiers {
      if entity.is_written
          and @policy.links_by(value)
          and not @any_holds([], entity.stored, value) {
        every other_at, other in store { other_at == at or not other.identifiers.has(value) }
      }
    }
  }
}

// Whether a batch record has this value in common with another record, or with a stored entity.
pub spec fn Input.is_common(self, value: Identifier) -> Bool {
  any record: Name {
    record.source is :batch
      and @holds(record, value)
      and any other: Name { other != record and @holds(other, value) }
  }
}

pub spec fn Input.is_match(self, evidence: Match) -> Bool {
  @is_common(evidence.identifier) and every name: Name {
    name.is_among(evidence.records, evidence.stored) == @holds(name, evidence.identifier)
  }
}

// Whether `side` has all of a value's holders, or none of them.
pub spec fn Input.is_on_one_side(self, side: [Name], value: Identifier) -> Bool {
  every a: Name {
    every b: Name {
      if @holds(a, value) and @holds(b, value) { side.has(a) == side.has(b) }
    }
  }
}

// Each link is a real match within the decision. And however the decision's members are split in
// two, one of its links runs between the parts.
pub spec fn Input.is_held_together(self, decision: Decision) -> Bool {
  (every link in decision.links {
    @is_match(link) and @policy.links_by(link.identifier) and every name: Name {
      if @holds(name, link.identifier) { decision.names(name) }
    }
  })
    and every side: [Name] {
      if every link in decision.links { @is_on_one_side(side, link.identifier) } {
        every a: Name {
          every b: Name {
            if decision.names(a) and decision.names(b) { side.has(a) == side.has(b) }
          }
        }
      }
    }
}

pub spec fn Input.links_are_right(self, plan: Plan) -> Bool {
  every decision in decisions(plan) { @is_held_together(decision) }
}

// Whether `side` has everyone whom `start` leads to, along matches that are at least as strong.
pub spec fn Input.has_all_reached(self, side: [Name], start: Identifier) -> Bool {
  (every name: Name {
    if @holds(name, start) { side.has(name) }
  })
    and every value: Identifier {
      if @policy.links_by(value)
          and @policy.rank_of(value) <= @policy.rank_of(start)
          and @is_common(value) {
        @is_on_one_side(side, value)
      }
    }
}

pub spec fn Input.mismatch_on(self, side: [Name], value: Identifier) -> Bool {
  (any name in side { @holds(name, value) }) and any other: Identifier {
    @policy.is_mismatch(value, other) and any name in side { @holds(name, other) }
  }
}

// A value is *contested* if those whom it leads to mismatch on a stronger kind. They're the
// smallest of these sides, so a mismatch is in every side only if it's among them.
pub spec fn Input.is_contested(self, value: Identifier) -> Bool {
  opaque
  @policy.links_by(value) and every side: [Name] {
    if @has_all_reached(side, value) {
      any stronger: Identifier {
        @policy.rank_of(stronger) < @policy.rank_of(value) and @mismatch_on(side, stronger)
      }
    }
  }
}

// All the holders of a value are in one decision, unless it can be shared or is contested. Nobody
// is in two decisions, so the same goes for a chain of such values.
pub spec fn Input.chains_are_followed(self, plan: Plan) -> Bool {
  every value: Identifier {
    if @is_common(value) and @policy.links_by(value) and not @is_contested(value) {
      any decision in decisions(plan) {
        every name: Name {
          if @holds(name, value) { decision.names(name) }
        }
      }
    }
  }
}

// Rule 6. A record that goes ahead is with every holder of its values that can't be shared, apart
// from records that are in conflict, and those that a stronger kind shows to be someone else.
pub spec fn Input.only_mismatches_part(self, plan: Plan) -> Bool {
  every decision in decisions(plan) {
    every value: Identifier {
      every other: Name {
        if not decision.is_conflict
            and @policy.links_by(value)
            and @any_holds(decision.records, [], value)
            and @holds(other, value)
            and not decision.names(other) {
          is_held_back(plan, other) or @differs_above(plan, decision, other, value)
        }
      }
    }
  }
}

pub spec fn is_held_back(plan: Plan, name: Name) -> Bool {
  name.source is :batch
    and any decision in decisions(plan) { decision.is_conflict and decision.names(name) }
}

// Whether a decision mismatches `other`, or one that's decided with it, on a kind above `value`'s.
pub spec fn Input.differs_above(
  self,
  plan: Plan,
  decision: Decision,
  other: Name,
  value: Identifier,
) -> Bool {
  any own: Identifier {
    @any_holds(decision.records, decision.stored, own)
      and @policy.rank_of(own) < @policy.rank_of(value)
      and any theirs: Identifier {
        @policy.is_mismatch(own, theirs) and @side_holds(plan, other, theirs)
      }
  }
}

pub spec fn Input.side_holds(self, plan: Plan, name: Name, value: Identifier) -> Bool {
  any holder: Name {
    (holder == name or are_together(plan, holder, name)) and @holds(holder, value)
  }
}

// Rule 4. Each conflict has a reason, and all that a plan gives as a reason is true.
pub spec fn Input.reasons_are_right(self, plan: Plan) -> Bool {
  every decision in decisions(plan) { @is_explained(decision) }
}

pub spec fn Input.is_explained(self, decision: Decision) -> Bool {
  decision.is_conflict == (decision.reasons.size > 0)
    and (every reason in decision.reasons { @is_true_of(decision, reason) })
    and every each in decision.withheld { @is_rightly_withheld(decision, each) }
}

pub spec fn Input.is_true_of(self, decision: Decision, reason: Reason) -> Bool {
  match reason {
    :several_values(values) => any first in values {
      (any other in values { @policy.is_mismatch(first, other) }) and every value: Identifier {
        values.has(value)
          == (value.kind == first.kind and @any_holds(decision.records, decision.stored, value))
      }
    }
    :several_stored => decision.stored.size > 1 and decision.stored.all_distinct(id => id)
    :ambiguous(evidence) => @is_match(evidence)
      and @any_holds(decision.records, decision.stored, evidence.identifier)
      and (@is_contested(evidence.identifier) or @has_nothing_of_its_own(decision))
    :placed_apart => false
  }
}

// Whether each value that a decision's members hold can be shared, or is contested.
pub spec fn Input.has_nothing_of_its_own(self, decision: Decision) -> Bool {
  every value: Identifier {
    if @any_holds(decision.records, decision.stored, value) and @policy.links_by(value) {
      @is_common(value) and @is_contested(value)
    }
  }
}

// A withheld value leads to a stronger mismatch, and `overruled_by` is this decision's side of it.
pub spec fn Input.is_rightly_withheld(self, decision: Decision, withheld: Withheld) -> Bool {
  value = withheld.disputed.identifier
  @is_match(withheld.disputed)
    and @policy.links_by(value)
    and @policy.rank_of(withheld.overruled_by) < @policy.rank_of(value)
    and @any_holds(decision.records, decision.stored, withheld.overruled_by)
    and every side: [Name] {
      if @has_all_reached(side, value) { @mismatch_on(side, withheld.overruled_by) }
    }
}

pub spec fn differ_only_in_ids(batch: [Record], renamed: [Record]) -> Bool {
  batch.size == renamed.size
    and every at, record in batch { record.identifiers == renamed[at].identifiers }
}

// Whether two plans put each record with the same records and entities, going by their positions.
pub spec fn are_grouped_alike(
  stored: [Record],
  batch: [Record],
  plan: Plan,
  renamed: [Record],
  other: Plan,
) -> Bool {
  names = names_in(batch, stored)
  new_names = names_in(renamed, stored)
  batch.size == renamed.size and every a in 0..batch.size {
    every b in 0..names.size {
      are_together(plan, names[a], names[b]) == are_together(other, new_names[a], new_names[b])
    }
  }
}

pub spec fn names_in(batch: [Record], stored: [Record]) -> List<Name> {
  batch.map(record => Name { source: :batch, id: record.id })
    + stored.map(entity => Name { source: :stored, id: entity.id })
}

pub spec fn are_together(plan: Plan, a: Name, b: Name) -> Bool {
  any decision in decisions(plan) { decision.names(a) and decision.names(b) }
}

// Whether each batch record belongs to one of these people, and has a value that can't be shared.
pub spec fn Input.describes(self, people: [List<Name>]) -> Bool {
  (every person in people { @is_one_person(person) }) and every name: Name {
    if name.source is :batch and @has(name) {
      (any person in people { person.has(name) })
        and any value: Identifier { @holds(name, value) and @policy.links_by(value) }
    }
  }
}

// A person doesn't mismatch, isn't stored twice, and has only shareable values in common with
// others.
pub spec fn Input.is_one_person(self, person: [Name]) -> Bool {
  (every value: Identifier {
    not @mismatch_on(person, value)
      and (@is_on_one_side(person, value) or not @policy.links_by(value))
  })
    and every a in person {
      every b in person { a == b or a.source is :batch or b.source is :batch }
    }
}

pub spec fn goes_through(plan: Plan, people: [List<Name>]) -> Bool {
  plan.conflicts.is_empty() and every decision in decisions(plan) {
    decision.withheld.is_empty() and any person in people {
      every name: Name {
        if decision.names(name) { person.has(name) }
      }
    }
  }
}
