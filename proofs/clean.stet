// Why a clean import goes through. This uses only what `resolve` claims, so it also shows that
// those claims leave no room for a needless conflict.

import ../matching/decision { Decision, decisions }
import ../matching/identifier { Identifier }
import ../matching/plan { Plan }
import ../matching/record { Name }
import ../promises { Input, goes_through }

pub proof fn clean_plan_has_no_objection(plan: Plan, input: Input, people: [List<Name>]) {
  require input.describes(people), every person in people { person.size <= Size.max_items() }
  require input.is_divided_by(plan), input.links_are_right(plan), input.reasons_are_right(plan)
  require input.is_accounted_for(plan)

  claim goes_through(plan, people)

  prove every decision in decisions(plan) {
    any person in people { is_plain(decision, person) }
  } by {
    spec first = Name { source: :batch, id: decision.records[0] }
    prove every person in people {
      if person.has(first) { is_plain(decision, person) }
    } by {
      decision_is_plain(decision, first, person, input)
    }
  }
}

spec fn is_plain(decision: Decision, person: [Name]) -> Bool {
  not decision.is_conflict and decision.withheld.is_empty() and every name: Name {
    if decision.names(name) { person.has(name) }
  }
}

proof fn decision_is_plain(decision: Decision, first: Name, person: [Name], input: Input) {
  require input.is_held_together(decision), input.is_explained(decision), decision.names(first)
  require decision.is_conflict or input.is_accounted_for_in(decision)
  require input.is_one_person(person), person.size <= Size.max_items(), person.has(first)
  require any value: Identifier { input.holds(first, value) and input.policy.links_by(value) }

  claim is_plain(decision, person)

  prove every name: Name {
    if decision.names(name) { person.has(name) }
  }

  prove every value: Identifier {
    if input.any_holds(decision.records, decision.stored, value) and input.policy.links_by(value) {
      input.has_all_reached(person, value) and not input.is_contested(value)
    }
  }

  prove every id in decision.stored { decision.names(Name { source: :stored, id }) }
  prove every reason in decision.reasons { not input.is_true_of(decision, reason) }
  prove decision.reasons.is_empty() or not input.is_true_of(decision, decision.reasons[0])

  // Naming a withheld value keeps the search short.
  prove decision.withheld.is_empty()
    or input.any_holds(decision.records, decision.stored, decision.withheld[0].disputed.identifier)
}
