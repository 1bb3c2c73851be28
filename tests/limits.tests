// The results that README.md lists as limits. reimport.tests has those of a second import's
// conflicts.

import ./helpers/examples { outcome, tagged }
import ./helpers/notation { place }

test "a held row's lent value can cause a duplicate" {
  stored = ["S email=a mobile=5"]
  row = "r2 account=2 mobile=5"
  expect outcome(tagged, stored, [row]) == ["update r2 S; linked by mobile 5; adds account 2"]
  expect outcome(tagged, stored, ["r1 account=1 email=a born=1960 born=1961", row]) == [
    "create r2; adds account 2; account 2 overrules mobile 5",
    "conflict r1 S; linked by email a; one entity can't have born 1960 and born 1961",
  ]
}

test "the next import can undo an answer" {
  batch = ["r1 email=a born=1990"]
  expect outcome(tagged, ["S email=a"], batch, [place("r1", "x")])
    == ["create r1; places r1; adds born 1990; gives up email a (r1, S)"]
  expect outcome(tagged, ["S email=a", "T born=1990"], batch)
    == ["update r1 S; linked by email a; adds born 1990"]
}

test "a value that's withheld from everyone is forgotten" {
  batch: List<Str> = ["r1 account=1 email=a", "r2 account=2 email=a"]
  creations: List<Text> = [
    "create r1; adds account 1; account 1 overrules email a",
    "create r2; adds account 2; account 2 overrules email a",
  ]

  expect outcome(tagged, [], batch) == creations
  expect outcome(tagged, ["S account=1", "T account=2"], ["r3 email=a"])
    == ["create r3; adds email a"]
  expect outcome(tagged, [], batch + ["r3 email=a"])
    == creations + ["conflict r3; email a (r1, r2, r3) is ambiguous"]
}

test "a row that's sent twice can be held where one copy goes through" {
  stored = ["S born=1960 mobile=5", "T born=1990 mobile=6"]
  values = "born=1990 mobile=5 mobile=6"
  expect outcome(tagged, stored, ["r1 {values}"])
    == ["update r1 T; linked by mobile 6; born 1990 overrules mobile 5"]
  expect outcome(tagged, stored, ["r1 {values}", "r2 {values}"]) == [
    "conflict r1; mobile 5 (r1, r2, S) is ambiguous; mobile 6 (r1, r2, T) is ambiguous",
    "conflict r2; mobile 5 (r1, r2, S) is ambiguous; mobile 6 (r1, r2, T) is ambiguous",
  ]
}

test "repeating a placement with a new person, once that's stored, creates them again" {
  batch = ["r1 email=a born=1990"]
  answers = [place("r1", "x")]
  expect outcome(tagged, [], batch, answers)
    == ["create r1; places r1; adds born 1990; adds email a"]
  expect outcome(tagged, ["S email=a born=1990"], batch, answers)
    == ["create r1; places r1; adds born 1990; gives up email a (r1, S)"]
}

test "a blank row makes an empty entity at each import" {
  expect outcome(tagged, [], ["r1 email=_"]) == ["create r1"]
  expect outcome(tagged, ["S"], ["r1 email=_"]) == ["create r1"]
}
