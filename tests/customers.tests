// A policy with placeholders and weak kinds, and a way to write values that have blanks in them.

import idmatch {
  Answer, InvalidAnswer, Kind, Policy, Record, identifiers_to_look_up, resolve_with_answers,
}
import ./contacts { details, records }
import ./reviewer { described }

pub fn customer_policy() -> Policy {
  Policy([
    Kind { name: "account", is_single_valued: true, meaningless: ["0 "] },
    Kind { name: "email", ignores_case: true, meaningless: ["n/a"] },
    Kind { name: "born", is_single_valued: true, can_be_shared: true },
    Kind { name: "login" },
    Kind { name: "mobile" },
    Kind { name: "device" },
  ])
}

// In a value, "_" stands for a space, and "<tab>" for a tab.
pub fn customers(lines: [Str]) -> List<Record> {
  var all = records(lines)
  for edit record in all {
    for edit each in record.identifiers {
      each.value = each.value.replace("_", " ").replace("<tab>", "\t")
    }
  }

  all
}

pub fn looked_up(batch: [Str]) -> Text {
  "{identifiers_to_look_up(customer_policy(), customers(batch))}"
}

// A line for each repair and each decision, or else the reason for a refusal.
pub fn outcome(stored: [Str], batch: [Str], answers: [Answer] = []) -> List<Text> {
  plan = resolve_with_answers(
    customer_policy(),
    customers(stored),
    customers(batch),
    answers,
  ) catch InvalidAnswer(flaw) {
    return ["refused: {flaw}"]
  }

  plan.repairs.map(described) + details(plan)
}
