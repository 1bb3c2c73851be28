// The policies that several files of examples share, and the calls that run an example.

import idmatch { Answer, InvalidAnswer, Kind, Plan, Policy, resolve, resolve_with_answers }
import ./notation { details, records }

pub const contacts = Policy([
  Kind { name: "account", is_single_valued: true, meaningless: ["0"] },
  Kind { name: "email", meaningless: ["none"] },
  Kind { name: "card", is_single_valued: true },
  Kind { name: "born", is_single_valued: true, can_be_shared: true },
  Kind { name: "mobile" },
  Kind { name: "home", can_be_shared: true },
])

// Its weak kinds can all be shared, so a row with only those needs an answer.
pub const members = Policy([
  Kind { name: "account", is_single_valued: true, meaningless: ["0"] },
  Kind { name: "email" },
  Kind { name: "born", is_single_valued: true, can_be_shared: true },
  Kind { name: "phone", can_be_shared: true },
])

// It has a placeholder with a blank in it, and one whose kind ignores case.
pub const customers = Policy([
  Kind { name: "account", is_single_valued: true, meaningless: ["0 "] },
  Kind { name: "email", ignores_case: true, meaningless: ["n/a"] },
  Kind { name: "born", is_single_valued: true, can_be_shared: true },
  Kind { name: "login" },
  Kind { name: "mobile" },
  Kind { name: "device" },
])

// It has a single-valued kind below all the others.
pub const tagged = Policy([
  Kind { name: "account", is_single_valued: true },
  Kind { name: "email", ignores_case: true },
  Kind { name: "born", is_single_valued: true, can_be_shared: true },
  Kind { name: "login" },
  Kind { name: "mobile" },
  Kind { name: "tag", is_single_valued: true },
])

pub fn plan_for(stored: [Str], batch: [Str], policy: Policy = contacts) -> Plan {
  resolve(policy, records(stored), records(batch))
}

pub fn answered(policy: Policy, stored: [Str], batch: [Str], answers: [Answer]) -> Plan {
  resolve_with_answers(policy, records(stored), records(batch), answers)
}

// A line for each repair and each decision, or else the reason for a refusal.
pub fn outcome(policy: Policy, stored: [Str], batch: [Str], answers: [Answer] = []) -> List<Text> {
  details(answered(policy, stored, batch, answers)) catch InvalidAnswer(flaw) {
    ["refused: {flaw}"]
  }
}
