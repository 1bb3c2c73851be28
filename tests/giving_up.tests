import ./helpers/examples { answered, members, outcome, tagged }
import ./helpers/notation { place, strike }

test "a placed row gives up another entity's values, and only those that its own lacks are listed" {
  stored = ["S account=1 email=a", "T email=a email=b"]
  batch = ["r1 account=1 email=a email=b email=c", "r2 email=c", "r3 email=b"]
  expect outcome(members, stored, batch, [place("r1", "S")]) == [
    "update r1 r2 S; places r1; linked by account 1; linked by email c; adds email c; "
      + "gives up email b (r1, r3, T)",
    "update r3 T; linked by email b",
  ]

  expect "{answered(members, stored, batch, [place("r1", "S")]).updates[1].links}"
    == "[email b (r3, T)]"
}

test "a given-up value that isn't stored links nobody" {
  batch = ["r1 email=a email=b", "r2 email=a email=c", "r3 email=a"]
  expect outcome(members, [], batch, [place("r1", "x"), place("r2", "y")]) == [
    "create r1; places r1; adds email b; gives up email a (r1, r2, r3)",
    "create r2; places r2; adds email c; gives up email a (r1, r2, r3)",
    "conflict r3; email a (r1, r2, r3) is ambiguous",
  ]
}

test "a given-up value that isn't stored puts each unplaced holder's group in its own conflict" {
  batch = ["r1 email=a email=b", "r2 email=a", "r3 email=a email=b", "r4 email=a"]
  expect outcome(members, [], batch, [place("r1", "x"), place("r2", "y")]) == [
    "create r2; places r2; gives up email a (r1, r2, r3, r4)",
    "conflict r1 r3; places r1; linked by email b; email a (r1, r2, r3, r4) is ambiguous",
    "conflict r4; email a (r1, r2, r3, r4) is ambiguous",
  ]
}

test "a given-up value still counts in a mismatch" {
  expect outcome(members, ["S account=1", "T account=2"], ["r1 account=2"], [place("r1", "S")])
    == ["conflict r1 S; places r1; one entity can't have account 1 and account 2"]
}

test "a given-up value still overrules a weaker match" {
  batch = ["r1 account=1 email=a", "r2 account=2 email=a"]
  expect outcome(members, ["S account=1"], batch, [place("r1", "x")]) == [
    "create r1; places r1; account 1 overrules email a; gives up account 1 (r1, S)",
    "create r2; adds account 2; account 2 overrules email a",
  ]
}

test "an unplaced row can't add the value that its group's placed row gave up" {
  batch = ["r1 email=a", "r2 account=1 email=a"]
  expect outcome(members, ["S account=1", "T account=2 email=a"], batch, [place("r1", "S")]) == [
    "update r1 r2 S; places r1; linked by account 1; account 1 overrules email a; "
      + "gives up email a (r1, r2, T)",
  ]
}

test "a value isn't given up to an entity that it's struck from, or that's absorbed" {
  stored = ["S", "T email=a"]
  expect outcome(members, stored, ["r1 email=a"], [place("r1", "S"), strike("T", "email=a")])
    == ["repair T to []; removes email a", "update r1 S; places r1; adds email a"]
  expect outcome(members, stored, ["r1 email=a"], [place("r1", "S"), :merge("T", "S")])
    == ["repair S to [email a]; absorbs T", "update r1 S; places r1; linked by email a"]
}

test "a new person whose rows give up every value is still created, and can't be found again" {
  batch = ["r1 account=1", "r2 email=a"]
  expect outcome(members, ["S account=1 email=a"], batch, [place("r1", "x"), place("r2", "x")])
    == ["create r1 r2; places r1; places r2; gives up account 1 (r1, S); gives up email a (r2, S)"]

  expect outcome(members, ["S account=1 email=a", "X"], batch, [])
    == ["update r1 r2 S; linked by account 1; linked by email a"]
}

test "a conflict lists its contradictions, then its disputed values, and then the given-up ones" {
  stored = ["S account=1 email=a", "T account=2 email=a", "U mobile=5", "V mobile=5"]
  batch = ["r1 login=x mobile=6", "r2 login=x", "r3 email=a login=x mobile=5 mobile=6 tag=1 tag=2"]

  expect outcome(tagged, stored, batch, [place("r1", "x"), place("r2", "y")]) == [
    "create r2; places r2; gives up login x (r1, r2, r3)",
    "conflict r1 r3 U V; places r1; linked by mobile 6; linked by mobile 5; "
      + "one entity can't have tag 1 and tag 2; more than one stored entity matches; "
      + "a new person matches another person; email a (r3, S, T) is ambiguous; "
      + "login x (r1, r2, r3) is ambiguous",
  ]
}
