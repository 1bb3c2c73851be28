// Who is decided together, and who may be kept apart.

part of promises

pub spec fn are_together(plan: Plan, a: Name, b: Name) -> Bool {
  any decision in decisions(plan) { decision.names(a) and decision.names(b) }
}

// All the holders of a value are in one decision, unless it can be shared or is contested. Nobody
// is in two decisions, so the same goes for a chain of such values.
pub spec fn Input.chains_are_followed(self, plan: Plan) -> Bool {
  every value: Identifier {
    if @is_common(value) and @policy.links_by(value) and not @is_contested(value) {
      any decision in decisions(plan) {
        every name: Name {
          if @holds(name, value) { decision.names(name) }
        }
      }
    }
  }
}

// A value is *contested* if those whom it leads to mismatch on a stronger kind. They're the
// smallest of these sides, so a mismatch is in every side only if it's among them.
pub spec fn Input.is_contested(self, value: Identifier) -> Bool {
  opaque
  @policy.links_by(value) and every side: [Name] {
    if @has_all_reached(side, value) {
      any stronger: Identifier {
        @policy.rank_of(stronger) < @policy.rank_of(value) and @mismatch_on(side, stronger)
      }
    }
  }
}

// Whether `side` has everyone whom `start` leads to, along matches that are at least as strong.
pub spec fn Input.has_all_reached(self, side: [Name], start: Identifier) -> Bool {
  (every name: Name {
    if @holds(name, start) { side.has(name) }
  })
    and every value: Identifier {
      if @policy.links_by(value)
          and @policy.rank_of(value) <= @policy.rank_of(start)
          and @is_common(value) {
        @is_on_one_side(side, value)
      }
    }
}

// Rule 6. A record that goes ahead is with every holder of its values that can't be shared, apart
// from records that are in conflict, and those that a stronger kind shows to be someone else.
pub spec fn Input.only_mismatches_part(self, plan: Plan) -> Bool {
  every decision in decisions(plan) {
    every value: Identifier {
      every other: Name {
        if not decision.is_conflict
            and @policy.links_by(value)
            and @any_holds(decision.records, [], value)
            and @holds(other, value)
            and not decision.names(other) {
          is_held_back(plan, other) or @differs_above(plan, decision, other, value)
        }
      }
    }
  }
}

pub spec fn is_held_back(plan: Plan, name: Name) -> Bool {
  name.source is :batch
    and any decision in decisions(plan) { decision.is_conflict and decision.names(name) }
}

// Whether a decision mismatches `other`, or one that's decided with it, on a kind above `value`'s.
pub spec fn Input.differs_above(
  self,
  plan: Plan,
  decision: Decision,
  other: Name,
  value: Identifier,
) -> Bool {
  any own: Identifier {
    @any_holds(decision.records, decision.stored, own)
      and @policy.rank_of(own) < @policy.rank_of(value)
      and any theirs: Identifier {
        @policy.is_mismatch(own, theirs) and @side_holds(plan, other, theirs)
      }
  }
}

pub spec fn Input.side_holds(self, plan: Plan, name: Name, value: Identifier) -> Bool {
  any holder: Name {
    (holder == name or are_together(plan, holder, name)) and @holds(holder, value)
  }
}

pub spec fn differ_only_in_ids(batch: [Record], renamed: [Record]) -> Bool {
  batch.size == renamed.size
    and every at, record in batch { record.identifiers == renamed[at].identifiers }
}

// Whether two plans put each record with the same records and entities, going by their positions.
pub spec fn are_grouped_alike(
  stored: [Record],
  batch: [Record],
  plan: Plan,
  renamed: [Record],
  other: Plan,
) -> Bool {
  names = names_in(batch, stored)
  new_names = names_in(renamed, stored)
  batch.size == renamed.size and every a in 0..batch.size {
    every b in 0..names.size {
      are_together(plan, names[a], names[b]) == are_together(other, new_names[a], new_names[b])
    }
  }
}

pub spec fn names_in(batch: [Record], stored: [Record]) -> List<Name> {
  batch.map(record => Name { source: :batch, id: record.id })
    + stored.map(entity => Name { source: :stored, id: entity.id })
}

// Whether each batch record belongs to one of these people, and has a value that can't be shared.
pub spec fn Input.describes(self, people: [List<Name>]) -> Bool {
  (every person in people { @is_one_person(person) }) and every name: Name {
    if name.source is :batch and @has(name) {
      (any person in people { person.has(name) })
        and any value: Identifier { @holds(name, value) and @policy.links_by(value) }
    }
  }
}

// A person doesn't mismatch, isn't stored twice, and has only shareable values in common with
// others.
pub spec fn Input.is_one_person(self, person: [Name]) -> Bool {
  (every value: Identifier {
    not @mismatch_on(person, value)
      and (@is_on_one_side(person, value) or not @policy.links_by(value))
  })
    and every a in person {
      every b in person { a == b or a.source is :batch or b.source is :batch }
    }
}

pub spec fn goes_through(plan: Plan, people: [List<Name>]) -> Bool {
  plan.conflicts.is_empty() and every decision in decisions(plan) {
    decision.withheld.is_empty() and any person in people {
      every name: Name {
        if decision.names(name) { person.has(name) }
      }
    }
  }
}
