// Why a clean import goes through. This uses only what `resolve` claims, so it also shows that
// those claims leave no room for a needless conflict.

import ../matching/decision { Decision, decisions }
import ../matching/identifier { Identifier }
import ../matching/plan { Plan, Reason, Withheld }
import ../matching/record { Name }
import ../promises { Input, goes_through }

pub proof fn clean_plan_has_no_objection(plan: Plan, input: Input, people: [List<Name>]) {
  require input.describes(people), every person in people { person.size <= Size.max_items() }
  require input.is_divided_by(plan), input.links_are_right(plan), input.reasons_are_right(plan)
  require input.is_accounted_for(plan)

  claim goes_through(plan, people)

  prove every decision in decisions(plan) {
    any person in people { is_plain(decision, person) }
  } by {
    spec first = Name { source: :batch, id: decision.records[0] }
    prove every person in people {
      if person.has(first) { is_plain(decision, person) }
    } by {
      decision_is_plain(decision, first, person, input)
    }
  }
}

spec fn is_plain(decision: Decision, person: [Name]) -> Bool {
  not decision.is_conflict and decision.withheld.is_empty() and is_within(decision, person)
}

proof fn decision_is_plain(decision: Decision, first: Name, person: [Name], input: Input) {
  require input.is_held_together(decision), input.is_explained(decision), decision.names(first)
  require decision.is_conflict or input.is_accounted_for_in(decision)
  require input.is_one_person(person), person.size <= Size.max_items(), person.has(first)
  require any value: Identifier { input.holds(first, value) and input.policy.links_by(value) }

  claim is_plain(decision, person)

  if decision.reasons.size > 0 {
    no_reason_is_true(decision, decision.reasons[0], first, person, input)
  }

  if decision.withheld.size > 0 {
    nothing_is_withheld(decision, decision.withheld[0], person, input)
  }
}

spec fn is_within(decision: Decision, person: [Name]) -> Bool {
  every name: Name {
    if decision.names(name) { person.has(name) }
  }
}

proof fn no_reason_is_true(
  decision: Decision,
  reason: Reason,
  first: Name,
  person: [Name],
  input: Input,
) {
  require input.is_one_person(person), person.size <= Size.max_items(), is_within(decision, person)
  require decision.names(first),
    any value: Identifier { input.holds(first, value) and input.policy.links_by(value) }

  claim not input.is_true_of(decision, reason)

  match reason {
    :several_values(_) => prove input.have_no_mismatch(decision.records, decision.stored)
    :several_stored => prove every id in decision.stored {
      person.has(Name { source: :stored, id })
    }
    :placed_apart => {}
    :ambiguous(_) => {
      prove every value: Identifier {
        if input.any_holds(decision.records, decision.stored, value) {
          not input.is_contested(value)
        }
      }
    }
  }
}

proof fn nothing_is_withheld(decision: Decision, withheld: Withheld, person: [Name], input: Input) {
  require input.is_one_person(person), person.size <= Size.max_items(), is_within(decision, person)
  require input.any_holds(decision.records, decision.stored, withheld.disputed.identifier)

  claim not input.is_rightly_withheld(decision, withheld)
}
