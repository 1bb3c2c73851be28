// A policy for the tests of answers, and a short way to write answers and repairs.

import idmatch { Answer, InvalidAnswer, Kind, Plan, Policy, Repair, resolve_with_answers }
import ./contacts { details, identifiers, records }

pub fn answered(stored: [Str], batch: [Str], answers: [Answer]) -> Plan {
  policy = Policy([
    Kind { name: "account", is_single_valued: true, meaningless: ["0"] },
    Kind { name: "email" },
    Kind { name: "born", is_single_valued: true, can_be_shared: true },
    Kind { name: "phone", can_be_shared: true },
  ])

  resolve_with_answers(policy, records(stored), records(batch), answers)
}

// A line for each repair and each decision, or else the reason for a refusal.
pub fn outcome(stored: [Str], batch: [Str], answers: [Answer]) -> List<Text> {
  plan = answered(stored, batch, answers) catch InvalidAnswer(flaw) { return ["refused: {flaw}"] }
  plan.repairs.map(described) + details(plan)
}

pub fn described(repair: Repair) -> Text {
  "repair {repair.stored} to {repair.identifiers}"
    + repair.removed.map(value => "; removes {value}").join("")
    + repair.absorbed.map(id => "; absorbs {id}").join("")
}

// A row's id starts with "r".
pub fn strike(id: Str, value: Str) -> Answer {
  :strike(if id.starts_with("r") { :batch } else { :stored }, id, identifiers(value)[0])
}

// A stored entity's id is in upper case, and a new person's label is in lower case.
pub fn place(row: Str, person: Str) -> Answer {
  :place(row, if person == person.upper_ascii() { :stored(person) } else { :new(person) })
}
