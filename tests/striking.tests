import idmatch { Answer, Identifier, InvalidRecord }
import ./helpers/examples { answered, members, outcome }
import ./helpers/notation { strike }

const store: List<Str> = ["S account=1 email=a born=1990"]
const rows: List<Str> = ["r1 account=1 born=1991", "r2 email=a"]

test "a value that's struck from an entity is free, whatever becomes of the entity's rows" {
  expect outcome(members, store, rows, [strike("S", "email=a")]) == [
    "repair S to [account 1, born 1990]; removes email a",
    "create r2; adds email a",
    "conflict r1 S; linked by account 1; one entity can't have born 1990 and born 1991",
  ]
}

test "a row can replace a single value that's struck from its entity" {
  expect outcome(members, store, rows, [strike("S", "email=a"), strike("S", "born=1990")]) == [
    "repair S to [account 1]; removes born 1990; removes email a",
    "create r2; adds email a",
    "update r1 S; linked by account 1; adds born 1991",
  ]
}

test "striking a row's value needs no repair" {
  expect outcome(members, store, rows, [strike("r1", "born=1991")])
    == ["update r1 r2 S; linked by account 1; linked by email a"]
}

test "a value is struck from one holder alone, even if a row and an entity have the same id" {
  answer = Answer.strike(:stored, "1", Identifier("email", "a"))
  expect outcome(members, ["1 email=a", "2 email=a"], ["1 email=a"], [answer, answer])
    == ["repair 1 to []; removes email a", "update 1 2; linked by email a"]
}

test "striking a value that's absent or meaningless does nothing" {
  answer = strike("S", each("email=z", "fax=", "account=0", "email="))
  expect outcome(members, ["S account=0 account=1 account=2 email="], [], [answer]) == []
}

test "repairs are sorted by id, and leave out meaningless values" {
  stored = ["T email=a email=b", "S account=0 email=c"]
  expect outcome(members, stored, [], [strike("T", "email=a"), strike("S", "email=c")])
    == ["repair S to []; removes email c", "repair T to [email b]; removes email a"]
}

test "a repair can't leave two single values" {
  stored = ["S account=1 account=2 email=a"]
  expect outcome(members, stored, [], [strike("S", "email=a")])
    == [`refused: "S" would be repaired to have account 1 and account 2`]
  expect outcome(members, stored, [], [strike("S", "account=2")])
    == ["repair S to [account 1, email a]; removes account 2"]
}

test "a strike has to name someone in its own list" {
  expect outcome(members, store, rows, [strike("V", "account=0")])
    == [`refused: an answer names the stored record "V", which wasn't passed`]
  expect outcome(members, store, rows, [:strike(:batch, "S", Identifier("email", "a"))])
    == [`refused: an answer names the batch record "S", which wasn't passed`]
}

test "records are checked once their values are struck" {
  expect outcome(members, ["S fax=5"], ["r1 fax=5"], [strike("S", "fax=5"), strike("r1", "fax=5")])
    == ["repair S to []; removes fax 5", "create r1"]
  expect answered(
    members,
    ["S fax=5"],
    ["r1 fax=5"],
    [strike(each("S", "r1"), "fax=5")],
  ) fails InvalidRecord { flaw: :unknown_kind("fax"), .. }
}
