// That each record is decided once, and that what a decision shows for it is true.

part of promises

// Whether each decision has a batch record, and names only real records and entities, which no
// other decision names.
pub spec fn Input.is_divided_by(self, plan: Plan) -> Bool {
  every at, decision in decisions(plan) {
    decision.records.size > 0 and every name: Name {
      if decision.names(name) {
        @has(name)
          and every other_at, other in decisions(plan) { other_at == at or not other.names(name) }
      }
    }
  }
}

pub spec fn shows_no_answers(plan: Plan) -> Bool {
  plan.repairs.is_empty() and every decision in decisions(plan) {
    decision.placed.is_empty() and decision.given_up.is_empty()
  }
}

pub spec fn Input.links_are_right(self, plan: Plan) -> Bool {
  every decision in decisions(plan) { @is_held_together(decision) }
}

// Each link is a real match within the decision. And however the decision's members are split in
// two, one of its links runs between the parts.
pub spec fn Input.is_held_together(self, decision: Decision) -> Bool {
  (every link in decision.links {
    @is_match(link) and @policy.links_by(link.identifier) and every name: Name {
      if @holds(name, link.identifier) { decision.names(name) }
    }
  })
    and every side: [Name] {
      if every link in decision.links { @is_on_one_side(side, link.identifier) } {
        every a: Name {
          every b: Name {
            if decision.names(a) and decision.names(b) { side.has(a) == side.has(b) }
          }
        }
      }
    }
}

// Rule 4. Each conflict has a reason, and all that a plan gives as a reason is true.
pub spec fn Input.reasons_are_right(self, plan: Plan) -> Bool {
  every decision in decisions(plan) { @is_explained(decision) }
}

pub spec fn Input.is_explained(self, decision: Decision) -> Bool {
  decision.is_conflict == (decision.reasons.size > 0)
    and (every reason in decision.reasons { @is_true_of(decision, reason) })
    and every each in decision.withheld { @is_rightly_withheld(decision, each) }
}

pub spec fn Input.is_true_of(self, decision: Decision, reason: Reason) -> Bool {
  match reason {
    :several_values(values) => any first in values {
      (any other in values { @policy.is_mismatch(first, other) }) and every value: Identifier {
        values.has(value)
          == (value.kind == first.kind and @any_holds(decision.records, decision.stored, value))
      }
    }
    :several_stored => decision.stored.size > 1 and decision.stored.all_distinct(id => id)
    :ambiguous(evidence) => @is_match(evidence)
      and @any_holds(decision.records, decision.stored, evidence.identifier)
      and (@is_contested(evidence.identifier) or @has_nothing_of_its_own(decision))
    :placed_apart => false
  }
}

// Whether each value that a decision's members hold can be shared, or is contested.
pub spec fn Input.has_nothing_of_its_own(self, decision: Decision) -> Bool {
  every value: Identifier {
    if @any_holds(decision.records, decision.stored, value) and @policy.links_by(value) {
      @is_common(value) and @is_contested(value)
    }
  }
}

// A withheld value leads to a stronger mismatch, and `overruled_by` is this decision's side of it.
pub spec fn Input.is_rightly_withheld(self, decision: Decision, withheld: Withheld) -> Bool {
  value = withheld.disputed.identifier
  @is_match(withheld.disputed)
    and @policy.links_by(value)
    and @policy.rank_of(withheld.overruled_by) < @policy.rank_of(value)
    and @any_holds(decision.records, decision.stored, withheld.overruled_by)
    and every side: [Name] {
      if @has_all_reached(side, value) { @mismatch_on(side, withheld.overruled_by) }
    }
}
