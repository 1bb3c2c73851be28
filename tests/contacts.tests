// A policy for contacts, and a short way to write records and plans.

import idmatch { Identifier, Kind, Match, Plan, Policy, Record, Withheld, resolve }

pub fn contact_policy() -> Policy {
  Policy([
    Kind { name: "account", is_single_valued: true, meaningless: ["0"] },
    Kind { name: "email", meaningless: ["none"] },
    Kind { name: "card", is_single_valued: true },
    Kind { name: "born", is_single_valued: true, can_be_shared: true },
    Kind { name: "mobile" },
    Kind { name: "home", can_be_shared: true },
  ])
}

// Reads lines such as "r1 account=7 email=a".
pub fn records(lines: [Str]) -> List<Record> {
  lines.map(line => {
    words = line.words().list()
    Record { id: words[0], identifiers: words[1..].map(identifier) }
  })
}

pub fn identifiers(text: Str) -> List<Identifier> { text.words().map(identifier) }

fn identifier(word: Str) -> Identifier {
  (kind, value) = word.cut('=')
  Identifier(kind, value else panic("an identifier is written as kind=value"))
}

pub fn plan_for(stored: [Str], batch: [Str]) -> Plan {
  resolve(contact_policy(), records(stored), records(batch))
}

// Writes a plan as in "create r1 r2; update r3 S; conflict r4 T U".
pub fn outline(plan: Plan) -> Text {
  creations = plan.creations.map(creation => "create {creation.records.join(" ")}")
  updates = plan.updates.map(update => "update {update.records.join(" ")} {update.stored}")
  conflicts =
    plan.conflicts.map(conflict => "conflict {(conflict.records + conflict.stored).join(" ")}")
  (creations + updates + conflicts).join("; ")
}

// Writes each decision as in "update r1 S; linked by email a; adds account 1".
pub fn details(plan: Plan) -> List<Text> {
  creations = plan.creations.map(each => {
    "create {each.records.join(" ")}{ties(each.placed, each.links)}"
      + changes(each.identifiers, each.withheld, each.given_up)
  })

  updates = plan.updates.map(each => {
    "update {each.records.join(" ")} {each.stored}{ties(each.placed, each.links)}"
      + changes(each.added, each.withheld, each.given_up)
  })

  conflicts = plan.conflicts.map(each => {
    "conflict {(each.records + each.stored).join(" ")}{ties(each.placed, each.links)}"
      + each.reasons.map(reason => "; {reason}").join("")
  })

  creations + updates + conflicts
}

fn ties(placed: [Text], links: [Frozen<Match>]) -> Text {
  placed.map(row => "; places {row}").join("")
    + links.map(link => "; linked by {link.identifier}").join("")
}

fn changes(added: [Identifier], withheld: [Withheld], given_up: [Frozen<Match>]) -> Text {
  added.map(each => "; adds {each}").join("")
    + withheld.map(each => "; {each.overruled_by} overrules {each.disputed.identifier}").join("")
    + given_up.map(each => "; gives up {each}").join("")
}
