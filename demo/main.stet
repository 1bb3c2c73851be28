// Imports a few contacts into an address book, and says why each one went where it did.

import idmatch { Identifier, Kind, Match, Plan, Policy, Record, Withheld, resolve }

fn main() {
  // The strongest kind comes first.
  policy = Policy([
    Kind { name: "account", is_single_valued: true, meaningless: ["0000"] },
    Kind { name: "email", meaningless: ["none@example.com"] },
    Kind { name: "phone", can_be_shared: true },
  ])

  stored = [
    Record("ann", [("account", "1001"), ("email", "ann@example.com"), ("phone", "555-0101")]),
    Record("bo", [("account", "1002"), ("email", "bo@example.com")]),
    Record("cy", [("account", "1003"), ("email", "cy@example.com")]),
  ]

  batch = [
    // Row 1 reaches Ann only through row 2.
    Record("row 1", [("email", "ann@work.example"), ("phone", "555-0199")]),
    Record("row 2", [("account", "1001"), ("email", "ann@work.example")]),

    // Someone in Ann's household, who has no account yet.
    Record("row 3", [("account", "0000"), ("email", "di@example.com"), ("phone", "555-0101")]),

    // A new account, which gave Ann's address.
    Record("row 4", [("account", "1004"), ("email", "ann@example.com")]),

    // This could be Bo or Cy.
    Record("row 5", [("email", "bo@example.com"), ("email", "cy@example.com")]),
  ]

  print_plan(resolve(policy, stored, batch))
}

fn print_plan(plan: Plan) {
  for creation in plan.creations {
    Console.print("create from {creation.records.join(", ")}")
    print_details(creation.links, creation.identifiers, creation.withheld)
  }

  for update in plan.updates {
    Console.print("update {update.stored} from {update.records.join(", ")}")
    print_details(update.links, update.added, update.withheld)
  }

  for conflict in plan.conflicts {
    Console.print("conflict in {conflict.records.join(", ")}")
    for link in conflict.links { Console.print("  linked by {link}") }
    for reason in conflict.reasons { Console.print("  {reason}") }
  }
}

fn print_details(links: [Frozen<Match>], added: [Identifier], withheld: [Withheld]) {
  for link in links { Console.print("  linked by {link}") }
  for identifier in added { Console.print("  gets {identifier}") }
  for each in withheld {
    Console.print("  {each.disputed} is overruled by {each.overruled_by}")
  }
}
