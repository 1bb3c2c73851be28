import idmatch { Identifier, Kind, Policy, identifiers_to_look_up }
import ./helpers/blanks { blank_set }
import ./helpers/examples { customers, outcome, plan_for }
import ./helpers/notation { details, identifiers, records }

fn looked_up(batch: [Str]) -> Text { "{identifiers_to_look_up(customers, records(batch))}" }

test "a placeholder with blanks around it links nobody, and isn't stored or looked up" {
  batch = ["r1 email=n/a_ mobile=5", "r2 email=n/a_ mobile=6", "r3 email=\u{a0}N/A<tab> mobile=7"]
  expect outcome(customers, [], batch)
    == ["create r1; adds mobile 5", "create r2; adds mobile 6", "create r3; adds mobile 7"]
  expect looked_up(batch) == "[mobile 5, mobile 6, mobile 7]"
}

test "a placeholder may be declared with blanks, and any other value keeps its own" {
  batch = ["r1 account=0 account=1 email=a", "r2 email=a_", "r3 email=n_/a", "r4 email=n_/a"]
  plan = plan_for(["S account=_0 email=a"], batch, customers)
  expect details(plan) == [
    "create r2; adds email a ",
    "create r3 r4; linked by email n /a; adds email n /a",
    "update r1 S; linked by email a; adds account 1",
  ]

  expect plan.updates[0].identifiers == identifiers("account=1 email=a")
}

test "a repair leaves out a placeholder with blanks around it, which is no mismatch" {
  expect outcome(customers, ["S account=_0 email=N/A_", "T account=1"], [], [:merge("T", "S")])
    == ["repair S to [account 1]; absorbs T"]
}

test "a cell with only invisible marks links nobody, and any other value keeps its marks" {
  batch = [
    "r1 email=\u{200e} mobile=5",
    "r2 email=\u{200e} mobile=6",
    "r3 email=\u{202a}n/a\u{202c} login=_\u{ad} mobile=\u{200e}5",
  ]

  expect outcome(customers, [], batch)
    == ["create r1; adds mobile 5", "create r2; adds mobile 6", "create r3; adds mobile \u{200e}5"]
  expect looked_up(batch) == "[mobile 5, mobile 6, mobile \u{200e}5]"
}

test "a declared placeholder is lower-cased and trimmed just as a record's value is" {
  policy = Policy([
    Kind { name: "email", ignores_case: true, meaningless: [" N/É\u{200e}"] },
    Kind { name: "login", meaningless: [" N/A"] },
  ])

  expect outcome(policy, [], ["r1 email=n/É_ login=N/A fax=_", "r2 email=N/é login=n/a"])
    == ["create r1", "create r2; adds email n/é; adds login n/a"]
}

test "of all the characters, just these are blank, alone or at either end of a placeholder" {
  policy = Policy([Kind { name: "email", meaningless: ["n/a"] }])
  for point in 0..=0x10ffff {
    char = Char.of(u32(point)) else continue
    for value in ["{char}", "{char}n/a", "n/a{char}"] {
      expect policy.is_meaningful(Identifier("email", value)) != blank_set.has(char)
    }
  }
}
