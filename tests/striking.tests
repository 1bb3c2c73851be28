// Examples of what a strike does, and then of those that are refused because they would fail.

import idmatch { Answer, Identifier, InvalidRecord }
import ./helpers/examples { answered, customers, members, outcome }
import ./helpers/notation { place, strike }

const store: List<Str> = ["S account=1 email=a born=1990"]
const rows: List<Str> = ["r1 account=1 born=1991", "r2 email=a"]

test "a value that's struck from an entity is free, whatever becomes of the entity's rows" {
  expect outcome(members, store, rows, [strike("S", "email=a")]) == [
    "repair S to [account 1, born 1990]; removes email a",
    "create r2; adds email a",
    "conflict r1 S; linked by account 1; one entity can't have born 1990 and born 1991",
  ]
}

test "a row can replace a single value that's struck from its entity" {
  expect outcome(members, store, rows, [strike("S", "email=a"), strike("S", "born=1990")]) == [
    "repair S to [account 1]; removes born 1990; removes email a",
    "create r2; adds email a",
    "update r1 S; linked by account 1; adds born 1991",
  ]
}

test "striking a row's value needs no repair" {
  expect outcome(members, store, rows, [strike("r1", "born=1991")])
    == ["update r1 r2 S; linked by account 1; linked by email a"]
}

test "a value is struck from one holder alone, even if a row and an entity have the same id" {
  answer = Answer.strike(:stored, "1", Identifier("email", "a"))
  expect outcome(members, ["1 email=a", "2 email=a"], ["1 email=a"], [answer, answer])
    == ["repair 1 to []; removes email a", "update 1 2; linked by email a"]
}

test "striking a value that's absent or meaningless does nothing" {
  answer = strike("S", each("email=z", "fax=", "account=0", "email="))
  expect outcome(members, ["S account=0 account=1 account=2 email="], [], [answer]) == []
}

test "repairs are sorted by id, and leave out meaningless values" {
  stored = ["T email=a email=b", "S account=0 email=c"]
  expect outcome(members, stored, [], [strike("T", "email=a"), strike("S", "email=c")])
    == ["repair S to []; removes email c", "repair T to [email b]; removes email a"]
}

test "a repair can't leave two single values" {
  stored = ["S account=1 account=2 email=a"]
  expect outcome(members, stored, [], [strike("S", "email=a")])
    == [`refused: "S" would be repaired to have account 1 and account 2`]
  expect outcome(members, stored, [], [strike("S", "account=2")])
    == ["repair S to [account 1, email a]; removes account 2"]
}

test "a strike has to name someone in its own list" {
  expect outcome(members, store, rows, [strike("V", "account=0")])
    == [`refused: an answer names the stored record "V", which wasn't passed`]
  expect outcome(members, store, rows, [:strike(:batch, "S", Identifier("email", "a"))])
    == [`refused: an answer names the batch record "S", which wasn't passed`]
}

test "records are checked once their values are struck" {
  expect outcome(members, ["S fax=5"], ["r1 fax=5"], [strike("S", "fax=5"), strike("r1", "fax=5")])
    == ["repair S to []; removes fax 5", "create r1"]
  expect answered(
    members,
    ["S fax=5"],
    ["r1 fax=5"],
    [strike(each("S", "r1"), "fax=5")],
  ) fails InvalidRecord { flaw: :unknown_kind("fax"), .. }
}

fn after_merging(strikes: [Answer]) -> List<Text> {
  outcome(
    customers,
    ["S account=1 email=a", "T email=a email=b"],
    ["r1 email=a"],
    [Answer.merge("T", "S")] + strikes,
  )
}

fn undone(entity: Str, value: Str) -> List<Text> {
  ["refused: {value} is struck from \"{entity}\", but not from an entity that it's merged with"]
}

fn unknown_kind(source: Str, id: Str, value: Str) -> List<Text> {
  holder = "the {source} record \"{id}\""
  ["refused: {value} is of an unranked kind, and is struck from {holder}, which doesn't have it"]
}

test "a strike is refused if the survivor would still have its value" {
  expect after_merging([strike("S", "email=a")]) == undone("S", "email a")
  expect after_merging([strike("T", "email=A")]) == undone("T", "email a")
  expect after_merging([strike("S", "email=b")]) == undone("S", "email b")
}

test "a value can't be struck from just one of two merged entities that have it" {
  entity = each("S", "T")
  answers: List<Answer> = [:merge("T", "S"), strike(entity, "email=a")]
  expect outcome(members, ["S email=a", "T email=a"], [], answers) == undone(entity, "email a")
}

test "a value that's struck from each merged entity that has it is free" {
  expect after_merging([strike("S", "email=a"), strike("T", "email=a")])
    == ["repair S to [account 1, email b]; removes email a; absorbs T", "create r1; adds email a"]
  expect after_merging([strike(each("S", "T"), "email=b"), strike("T", "email=b")]) == [
    "repair S to [account 1, email a]; removes email b; absorbs T",
    "update r1 S; linked by email a",
  ]
}

test "a struck value can't come back by a chain of merges, or from another duplicate" {
  answers: List<Answer> = [:merge("U", each("S", "T")), :merge("T", "S"), strike("U", "email=a")]
  stored: List<Str> = each(["S email=a", "T", "U"], ["S", "T email=a", "U"])
  expect outcome(customers, stored, [], answers) == undone("U", "email a")
}

const one_entity: List<Str> = ["S account=1 email=a"]
const one_row: List<Str> = ["r1 email=a"]

test "a strike whose kind is misspelled is refused" {
  expect outcome(customers, one_entity, one_row, [strike("S", "Email=a")])
    == unknown_kind("stored", "S", "Email a")
  expect outcome(customers, one_entity, one_row, [strike("r1", "Email=a")])
    == unknown_kind("batch", "r1", "Email a")
}

test "a strike isn't refused for a value that's blank, meaningless, or absent and of a ranked kind" {
  blank = Answer.strike(:stored, "S", Identifier("fax", each(" ", "\u{200e}")))
  expect outcome(customers, one_entity, one_row, [strike("S", "email=z"), blank])
    == ["update r1 S; linked by email a"]
  expect outcome(
    customers,
    ["S email=n/a", "T email=n/a"],
    [],
    [:merge("T", "S"), strike("S", "email=n/a")],
  ) == ["repair S to []; absorbs T"]
}

test "a value of an unranked kind can be struck from one that has it, and from no other" {
  faxed: List<Str> = ["S account=1 email=a fax=5", "T"]
  fax = strike("S", "fax=5")
  expect outcome(customers, faxed, one_row, [fax])
    == ["repair S to [account 1, email a]; removes fax 5", "update r1 S; linked by email a"]
  expect outcome(customers, faxed, one_row, [fax, strike("S", "fax=6")])
    == unknown_kind("stored", "S", "fax 6")
  expect outcome(customers, faxed, one_row, [fax, :merge("T", "S"), strike("T", "fax=5")])
    == unknown_kind("stored", "T", "fax 5")
  expect outcome(customers, faxed, ["S"], [fax, :strike(:batch, "S", Identifier("fax", "5"))])
    == unknown_kind("batch", "S", "fax 5")
}

test "a row may add a value that's struck only from its entity" {
  expect outcome(customers, one_entity, ["r1 account=1 email=a"], [strike("S", "email=a")]) == [
    "repair S to [account 1]; removes email a",
    "update r1 S; linked by account 1; adds email a",
  ]
}

test "any other reason to refuse a call comes before a strike that would fail" {
  failed = each(strike("S", "email=a"), strike("S", "Email=a"), strike("r1", "Email=a"))
  mistakes: List<List<Answer>> = [
    [place("r1", "x"), place("r1", "y")],
    [strike("r9", "Email=a")],
    [strike("V", "Email=a")],
    [:merge("S", "T")],
  ]

  for mistake in mistakes {
    expect after_merging([failed] + mistake) == after_merging(mistake)
  }

  answers: List<Answer> = [:merge("T", "S"), failed]
  expect outcome(customers, ["S account=1", "T account=2 email=a"], one_row, answers)
    == [`refused: "S" would be repaired to have account 1 and account 2`]
  expect outcome(customers, ["S", "T email=a"], ["r1 fax=5"], answers) fails InvalidRecord {
    id: "r1",
    ..,
  }
}
