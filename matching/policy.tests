test "a kind can't have two ranks" {
  kinds: List<Kind> = [Kind { name: "email" }, Kind { name: "phone" }, Kind { name: "email" }]
  expect Policy(kinds) fails RepeatedKind { name: "email" }
  repeated = RepeatedKind { name: "email" }
  expect "{repeated}" == "the kind \"email\" is ranked twice"
}

test "a value is meaningless only for the kind that declares it" {
  policy = Policy([Kind { name: "account", meaningless: ["0", "n/a"] }, Kind { name: "badge" }])
  expect not policy.is_meaningful(Identifier("account", each("0", "n/a")))
  expect policy.is_meaningful(Identifier("account", "00"))
  expect policy.is_meaningful(Identifier("badge", "0"))
}

test "a blank value is always meaningless" {
  policy = Policy([Kind { name: "email" }])
  expect not policy.is_meaningful(Identifier("email", each("", " ", "\t\r\n")))
}

test "a kind is single-valued only if it says so" {
  policy = Policy([Kind { name: "account", is_single_valued: true }, Kind { name: "email" }])
  expect policy.is_single_valued("account") and not policy.is_single_valued("email")
  expect policy.has_kind("email") and not policy.has_kind("Email")
}

test "only the letters A to Z are respelled, and only in the value of a kind that ignores case" {
  policy = Policy([Kind { name: "Email", ignores_case: true }, Kind { name: "email" }])
  expect policy.respelled(Identifier("Email", " @AZ[`az ÉİΣ9"))
    == Identifier("Email", " @az[`az ÉİΣ9")
  exact = Identifier(each("email", "unranked"), "Ann")
  expect policy.respelled(exact) == exact
}

test "a meaningless value covers its other spellings only if its kind ignores case" {
  ignores_case = each(false, true)
  declared = each("n/a", "N/A")
  given = each("n/a", "N/A", "n/A")
  policy = Policy([Kind { name: "email", meaningless: [declared], ignores_case }])
  expect policy.is_meaningful(Identifier("email", given))
    == (not ignores_case and given != declared)
}
