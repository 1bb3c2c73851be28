import idmatch { Answer }
import ./helpers/examples { answered, members, outcome }
import ./helpers/notation { place, strike }

test "placed rows go ahead with only shareable values, and with none in common" {
  batch = ["r1 born=1990 phone=5", "r2 phone=5", "r3 phone=5", "r4 phone=5"]
  answers = [place("r1", "S"), place("r2", "x"), place("r3", "x")]
  expect outcome(members, ["S account=1 phone=5"], batch, answers) == [
    "create r2 r3; places r2; places r3; adds phone 5",
    "update r1 S; places r1; adds born 1990",
    "conflict r4; phone 5 (r1, r2, r3, r4, S) is ambiguous",
  ]
}

test "a row that's placed with a duplicate goes to its survivor" {
  stored = ["S account=1 born=1990", "T email=a born=1909", "U email=b"]
  batch = ["r1 account=1 email=a", "r2 phone=5"]
  answers: List<Answer> = [:merge("U", "T"), :merge("T", "S"), place("r2", "U")]
  expect outcome(members, stored, batch, answers + [strike("T", "born=1909")]) == [
    "repair S to [account 1, born 1990, email a, email b]; removes born 1909; absorbs T; absorbs U",
    "update r1 r2 S; places r2; linked by account 1; linked by email a; adds phone 5",
  ]

  expect outcome(members, stored, batch, answers)
    == [`refused: "S" would be repaired to have born 1909 and born 1990`]
}

test "an unplaced row can join a new person" {
  expect outcome(
    members,
    [],
    ["r1 email=a", "r2 email=b", "r3 email=b"],
    [place("r1", "x"), place("r2", "x")],
  ) == ["create r1 r2 r3; places r1; places r2; linked by email b; adds email a; adds email b"]
}

test "placing doesn't overrule a mismatch" {
  expect outcome(members, ["S born=1990"], ["r1 born=1991"], [place("r1", "S")])
    == ["conflict r1 S; places r1; one entity can't have born 1990 and born 1991"]
}

test "a row that joins a new person to a stored one is a conflict" {
  plan = answered(members, ["S email=a"], ["r1 email=b", "r2 email=a email=b"], [place("r1", "x")])
  expect plan.conflicts is [conflict] and conflict.reasons == [:placed_apart]
  expect plan.conflicts[0].records == ["r1", "r2"] and plan.conflicts[0].stored == ["S"]
}

test "a row that joins two new people is a conflict" {
  batch = ["r1 email=a", "r2 email=b", "r3 email=a email=b"]
  expect outcome(members, [], batch, [place("r1", "x"), place("r2", "y")]) == [
    "conflict r1 r2 r3; places r1; places r2; linked by email a; linked by email b; "
      + "a new person matches another person",
  ]
}

test "two stored entities are only placed apart from a new person" {
  stored = ["S email=a", "T email=b"]
  batch = ["r1 email=c", "r2 email=a email=b email=c"]
  expect answered(members, stored, batch, [place("r1", "S")]).conflicts[0].reasons
    == [:several_stored]
  expect answered(members, stored, batch, [place("r1", "x")]).conflicts[0].reasons
    == [:several_stored, :placed_apart]
}

test "a row between a new person and one that they mismatch is the only conflict" {
  batch = ["r1 account=2 email=b", "r2 email=a email=b"]
  expect outcome(members, ["S account=1 email=a"], batch, [place("r1", "x")]) == [
    "create r1; places r1; adds account 2; adds email b",
    "conflict r2; email b (r1, r2) is ambiguous; email a (r2, S) is ambiguous",
  ]
}

test "a new person keeps a disputed value, as a stored entity would" {
  stored = ["S account=1 email=a", "T account=2 email=b"]
  plan = answered(members, stored, ["r1 email=c", "r2 email=a email=b email=c"], [place("r1", "x")])
  expect plan.creations is [creation] and "{creation.identifiers}" == "[email c]"
}

test "a new person is never passed over" {
  batch = ["r1 account=1 email=a", "r2 account=2 email=a", "r3 email=a"]
  expect answered(members, [], batch, []).conflicts.size == 1
  expect answered(members, [], batch, [place("r3", "x")]).conflicts.size == 3
}

test "a label isn't an id" {
  expect outcome(
    members,
    ["S"],
    ["r1", "r2"],
    [:place("r1", :new("S")), :place("r2", :stored("S"))],
  ) == ["create r1; places r1", "update r2 S; places r2"]
}

fn outcome_for_one_row(answers: [Answer]) -> List<Text> {
  outcome(members, ["S account=1", "T account=2", "U email=a"], ["r1 email=b"], answers)
}

test "a row can only be placed if it was passed, and with one person who's new or was passed" {
  expect outcome_for_one_row([place("r2", "S")])
    == [`refused: an answer names the batch record "r2", which wasn't passed`]
  expect outcome_for_one_row([place("r1", "V")])
    == [`refused: an answer names the stored record "V", which wasn't passed`]
  expect outcome_for_one_row([place("r1", "x"), place("r1", "S")])
    == [`refused: "r1" is placed with both the stored entity "S" and the new person "x"`]
}

test "a duplicate and its survivor are one person" {
  merge = Answer.merge("U", "S")
  answers = [merge, merge, place("r1", "U"), place("r1", "S"), strike("T", "email=z")]
  expect outcome_for_one_row(answers)
    == ["repair S to [account 1, email a]; absorbs U", "update r1 S; places r1; adds email b"]
}
