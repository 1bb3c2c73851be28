// Resolves large imports, including the shapes that would take quadratic time or memory if records
// were compared in pairs. It prints how long each takes. An argument sets the number of records.

import idmatch { Answer, Identifier, Kind, Plan, Policy, Record, resolve, resolve_with_answers }

const default_size = 50_000
const max_bytes_per_identifier = 200

// This is far more than any shape needs, so that a slow machine passes.
const max_time_per_identifier = 200us

data Counts { repairs: Int = 0, creations: Int = 0, updates: Int = 0, conflicts: Int = 0 }
data WrongCounts { shape: Text, actual: Counts, expected: Counts }
data TooSlow { shape: Text }
data TooMuchToPrint { shape: Text }
data NotASize {}

fn evidence_fits(plan: Plan, limit: Int) -> Bool {
  var left = limit
  plan.creations.all(each => fits("{each.links} {each.withheld}", edit left))
    and plan.updates.all(each => fits("{each.links} {each.withheld}", edit left))
    and plan.conflicts.all(each => fits("{each.links} {each.reasons}", edit left))
}

fn fits(text: Str, edit left: Int) -> Bool {
  left -= text.size
  left >= 0
}

fn run(
  shape: Str,
  stored: [Record],
  batch: [Record],
  expected: Counts,
  weaker: List<Kind> = [],
  answers: [Answer] = [],
  ignores_case: Bool = false,
) {
  kinds: List<Kind> = [
    Kind { name: "account", is_single_valued: true },
    Kind { name: "email", meaningless: ["n/a"] },
    Kind { name: "card", is_single_valued: true },
    Kind { name: "phone", can_be_shared: true },
  ]

  policy = Policy((kinds + weaker).map(kind => Kind { ..kind, ignores_case }))
  start = Clock.monotonic()
  plan = if answers.is_empty() {
    resolve(policy, stored, batch)
  } else {
    resolve_with_answers(policy, stored, batch, answers)
  }

  elapsed = Clock.monotonic() - start
  Console.print("{shape}: {elapsed.ms()} ms")

  actual = Counts {
    repairs: plan.repairs.size,
    creations: plan.creations.size,
    updates: plan.updates.size,
    conflicts: plan.conflicts.size,
  }

  if actual != expected { fail WrongCounts { shape, actual, expected } }

  identifier_count =
    stored.sum(each => each.identifiers.size) + batch.sum(each => each.identifiers.size)
  if elapsed > 1s + max_time_per_identifier * identifier_count { fail TooSlow { shape } }
  if not evidence_fits(plan, identifier_count * max_bytes_per_identifier) {
    fail TooMuchToPrint { shape }
  }
}

fn contact(n: Int) -> Record {
  Record("{n}", [
    ("account", "A-{n}"),
    ("email", "{n}@home.example"),
    ("email", "{n}@work.example"),
    ("phone", "555-{n / 3}"),
  ])
}

fn main() {
  size: Size = match Env.args() {
    [] => default_size
    [argument] if argument.to_int() is some(n) and Size.of(n) is some(given) and given > 1 => given
    else => fail NotASize {}
  }

  half = size / 2
  run(
    "contacts, half of them new",
    List.filled_by(size, contact),
    List.filled_by(size, n => contact(n + half)),
    Counts { creations: half, updates: size - half },
  )

  chain = List.filled_by(size, n => Record("{n}", [("email", "{n}"), ("email", "{n + 1}")]))
  run("one long chain", [], chain, Counts { creations: 1 })

  ends = [0, size].map(n => Record("{n}", [("account", "{n}"), ("email", "{n}")]))
  run("a chain between two accounts", ends, chain, Counts { conflicts: size })

  accounts = List.filled_by(size, n => Record("{n}", [("account", "{n}"), ("email", "tbd")]))
  run("many accounts with one email", [], accounts, Counts { creations: size })

  cards = List.filled_by(size, n => Record("{n}", [("email", "tbd"), ("card", "{n}")]))
  run("records that could be any of those", accounts, cards, Counts { conflicts: size })
  run("one email with many cards", [], cards, Counts { conflicts: 1 })

  mobile = Kind { name: "mobile" }
  staff = List.filled_by(size, n => Record("{n}", [("account", "{n}"), ("mobile", "5")]))
  callers = List.filled_by(size, n => Record("caller {n}", [("card", "{n}"), ("mobile", "5")]))
  run(
    "accounts behind one switchboard, and as many callers",
    staff,
    staff + callers,
    Counts { updates: size, conflicts: size },
    [mobile],
  )

  homes = List.filled_by(size, n => Record("{n}", [("email", "{n}")]))
  sons = List.filled_by(size, n => {
    Record("{n}", [("account", "{n}"), ("email", "{n}"), ("email", "tbd")])
  })

  run("matches that also give one disputed email", homes, sons, Counts { updates: size })

  // This entity's card ends a chain at each of its mobiles, so it's in as many chains.
  hub = Record {
    id: "hub",
    identifiers: [Identifier("card", "hub")]
      + List.filled_by(size, n => Identifier("account", "{n}"))
      + List.filled_by(size, n => Identifier("mobile", "{n}")),
  }

  spokes = List.filled_by(size, n => Record("{n}", [("card", "{n}"), ("mobile", "{n}")]))
  run("an entity at the end of many chains", [hub], spokes, Counts { creations: size }, [mobile])

  others =
    List.filled_by(size, n => Record("{n}", [("account", "{n}"), ("email", "{n}@home.example")]))
  everyone = Record {
    id: "all",
    identifiers: List.filled_by(size, contact).flat_map(each => each.identifiers),
  }

  run("an entity with many accounts and emails", [everyone], others, Counts { creations: size })

  systems = List.filled_by(400, n => Kind { name: "system {n}", is_single_valued: true })
  spread = List.filled_by(size, n => Record("{n}", [(systems[n % systems.size].name, "{n}")]))
  run("hundreds of kinds", spread, spread, Counts { updates: size }, systems)

  padded = List.filled_by(size, n => Record("{n}", [("email", "{" ".repeat(n % 50)}n/a\u{200e}")]))
  run("a placeholder with blanks around it", padded, padded, Counts { creations: size })

  run_repairs(size)
  run_placements(size)
  run_ignoring_case(size)
}

fn run_repairs(size: Size) {
  contacts = List.filled_by(size, contact)
  strikes = List.filled_by(size, n => Answer.strike(:stored, "{n}", Identifier("account", "A-{n}")))
  each_repaired = Counts { repairs: size, updates: size }
  run("a strike on every entity", contacts, contacts, each_repaired, answers: strikes)

  one_repaired = Counts { repairs: 1, updates: 1 }
  upward = List.filled_by(size - 1, n => Answer.merge("{n}", "{n + 1}"))
  run("one long chain of merges", contacts, contacts[..1], one_repaired, answers: upward + strikes)

  downward = List.filled_by(size - 1, n => Answer.merge("{n + 1}", "{n}"))
  run("that chain in reverse", contacts, contacts[..1], one_repaired, answers: downward + strikes)

  everyone = Record { id: "all", identifiers: contacts.flat_map(each => each.identifiers) }
  all_struck = everyone.identifiers.map(value => Answer.strike(:stored, "all", value))
  run("many strikes on one entity", [everyone], [], Counts { repairs: 1 }, answers: all_struck)

  faxed = List.filled_by(size, n => Record("{n}", [("fax", "{n}")]))
  faxes = List.filled_by(size, n => Answer.strike(:stored, "{n}", Identifier("fax", "{n}")))
  run("strikes of an unranked kind", faxed, [], Counts { repairs: size }, answers: faxes)
}

fn run_placements(size: Size) {
  rows = List.filled_by(size, n => Record("{n}", [("email", "{n}"), ("email", "tbd")]))
  apart = List.filled_by(size, n => Answer.place("{n}", :new("{n}")))
  run("new people who give up every value", rows, rows, Counts { creations: size }, answers: apart)

  half = size / 2
  half_in_doubt = Counts { creations: half, conflicts: size - half }
  run("unplaced rows with a given-up email", [], rows, half_in_doubt, answers: apart[..half])

  together = List.filled_by(size, n => Answer.place("{n}", :stored("0")))
  run("every row placed with one entity", rows, rows, Counts { updates: 1 }, answers: together)
}

fn run_ignoring_case(size: Size) {
  half = size / 2
  contacts = List.filled_by(size, contact)
  var rows = List.filled_by(size, n => contact(n + half))
  for edit row in rows {
    for edit each in row.identifiers { each.value = each.value.upper_ascii() }
  }

  half_new = Counts { creations: half, updates: size - half }
  run("contacts in capitals, half of them new", contacts, rows, half_new, ignores_case: true)

  answers = List.filled_by(
    size,
    n => Answer.strike(:stored, "{n}", Identifier("email", "{n}@Home.Example")),
  )
  each_repaired = Counts { ..half_new, repairs: size }
  run(
    "those with a strike on every entity",
    contacts,
    rows,
    each_repaired,
    answers: answers,
    ignores_case: true,
  )
}
