// A policy for contacts, and a short way to write records and plans.

import idmatch { Identifier, Kind, Plan, Policy, Record, resolve }

pub fn contact_policy() -> Policy {
  Policy([
    Kind { name: "account", is_single_valued: true, meaningless: ["0"] },
    Kind { name: "email", meaningless: ["none"] },
    Kind { name: "card", is_single_valued: true },
    Kind { name: "born", is_single_valued: true, can_be_shared: true },
    Kind { name: "mobile" },
    Kind { name: "home", can_be_shared: true },
  ])
}

// Reads lines such as "r1 account=7 email=a".
pub fn records(lines: [Str]) -> List<Record> {
  lines.map(line => {
    words = line.words().list()
    Record { id: words[0], identifiers: words[1..].map(identifier) }
  })
}

pub fn identifiers(text: Str) -> List<Identifier> { text.words().map(identifier) }

fn identifier(word: Str) -> Identifier {
  (kind, value) = word.cut('=')
  Identifier(kind, value else panic("an identifier is written as kind=value"))
}

pub fn plan_for(stored: [Str], batch: [Str]) -> Plan {
  resolve(contact_policy(), records(stored), records(batch))
}

// Writes a plan as in "create r1 r2; update r3 S; conflict r4 T U".
pub fn outline(plan: Plan) -> Text {
  creations = plan.creations.map(creation => "create {creation.records.join(" ")}")
  updates = plan.updates.map(update => "update {update.records.join(" ")} {update.stored}")
  conflicts =
    plan.conflicts.map(conflict => "conflict {(conflict.records + conflict.stored).join(" ")}")
  (creations + updates + conflicts).join("; ")
}
