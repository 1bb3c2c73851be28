// A short way to write an example's records and answers, and to read the plan that comes of them.

import idmatch { Answer, Identifier, Match, Plan, Record, Repair, Withheld }

// Reads lines such as "r1 account=7 email=a".
pub fn records(lines: [Str]) -> List<Record> {
  lines.map(line => {
    words = line.words().list()
    Record { id: words[0], identifiers: words[1..].map(identifier) }
  })
}

pub fn identifiers(text: Str) -> List<Identifier> { text.words().map(identifier) }

// In a value, "_" stands for a space, and "<tab>" for a tab.
fn identifier(word: Str) -> Identifier {
  (kind, rest) = word.cut('=')
  value = rest else panic("an identifier is written as kind=value")
  Identifier(kind, value.replace("_", " ").replace("<tab>", "\t"))
}

// A row's id starts with "r".
pub fn strike(id: Str, value: Str) -> Answer {
  :strike(if id.starts_with("r") { :batch } else { :stored }, id, identifier(value))
}

// A stored entity's id is in upper case, and a new person's label is in lower case.
pub fn place(row: Str, person: Str) -> Answer {
  :place(row, if person == person.upper_ascii() { :stored(person) } else { :new(person) })
}

// Writes a plan as in "create r1 r2; update r3 S; conflict r4 T U".
pub fn outline(plan: Plan) -> Text {
  creations = plan.creations.map(creation => "create {creation.records.join(" ")}")
  updates = plan.updates.map(update => "update {update.records.join(" ")} {update.stored}")
  conflicts =
    plan.conflicts.map(conflict => "conflict {(conflict.records + conflict.stored).join(" ")}")
  (creations + updates + conflicts).join("; ")
}

// Writes each repair and each decision, as in "update r1 S; linked by email a; adds account 1".
pub fn details(plan: Plan) -> List<Text> {
  creations = plan.creations.map(each => {
    "create {each.records.join(" ")}{ties(each.placed, each.links)}"
      + changes(each.identifiers, each.withheld, each.given_up)
  })

  updates = plan.updates.map(each => {
    "update {each.records.join(" ")} {each.stored}{ties(each.placed, each.links)}"
      + changes(each.added, each.withheld, each.given_up)
  })

  conflicts = plan.conflicts.map(each => {
    "conflict {(each.records + each.stored).join(" ")}{ties(each.placed, each.links)}"
      + each.reasons.map(reason => "; {reason}").join("")
  })

  plan.repairs.map(described) + creations + updates + conflicts
}

fn described(repair: Repair) -> Text {
  "repair {repair.stored} to {repair.identifiers}"
    + repair.removed.map(value => "; removes {value}").join("")
    + repair.absorbed.map(id => "; absorbs {id}").join("")
}

fn ties(placed: [Text], links: [Frozen<Match>]) -> Text {
  placed.map(row => "; places {row}").join("")
    + links.map(link => "; linked by {link.identifier}").join("")
}

fn changes(added: [Identifier], withheld: [Withheld], given_up: [Frozen<Match>]) -> Text {
  added.map(each => "; adds {each}").join("")
    + withheld.map(each => "; {each.overruled_by} overrules {each.disputed.identifier}").join("")
    + given_up.map(each => "; gives up {each}").join("")
}
