// The terms for what `resolve` claims. They speak only of the caller's own records and of the plan,
// and not of how it's made. The proofs are in proofs/.

import ./matching/decision { Decision, decisions }
import ./matching/identifier { Identifier }
import ./matching/plan { Plan }
import ./matching/policy { Policy }
import ./matching/record { Name, Record }

pub spec data Input { policy: Policy, stored: List<Record>, batch: List<Record> }

pub spec fn Input.has(self, name: Name) -> Bool {
  any record in if name.source is :batch { @batch } else { @stored } { record.id == name.id }
}

// Nobody counts as holding a meaningless value.
pub spec fn Input.holds(self, name: Name, value: Identifier) -> Bool {
  @policy.is_meaningful(value)
    and any record in if name.source is :batch { @batch } else { @stored } {
      record.id == name.id and record.identifiers.has(value)
    }
}

pub spec fn Input.any_holds(self, records: [Text], stored: [Text], value: Identifier) -> Bool {
  any name: Name { name.is_among(records, stored) and @holds(name, value) }
}

pub spec fn Input.have_no_mismatch(self, records: [Text], stored: [Text]) -> Bool {
  every a: Identifier {
    every b: Identifier {
      if @any_holds(records, stored, a) and @any_holds(records, stored, b) {
        not @policy.is_mismatch(a, b)
      }
    }
  }
}

// Whether each creation and update joins no mismatch, and stores just what its members hold, apart
// from the new values that it reports as withheld.
pub spec fn Input.is_accounted_for(self, plan: Plan) -> Bool {
  every decision in decisions(plan) { decision.is_conflict or @is_accounted_for_in(decision) }
}

pub spec fn Input.is_accounted_for_in(self, decision: Decision) -> Bool {
  @have_no_mismatch(decision.records, decision.stored) and every value: Identifier {
    is_known = @any_holds([], decision.stored, value)
    is_new = @any_holds(decision.records, decision.stored, value) and not is_known
    is_withheld = any each in decision.withheld { each.disputed.identifier == value }
    (is_new or not is_withheld)
      and decision.added.has(value) == (is_new and not is_withheld)
      and decision.identifiers.has(value) == (is_known or decision.added.has(value))
  }
}
