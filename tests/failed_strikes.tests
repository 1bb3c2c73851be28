// Strikes that would fail without a word, if they weren't refused.

import idmatch { Answer, Identifier, InvalidRecord }
import ./helpers/examples { customers, outcome }
import ./helpers/notation { place, strike }

fn after_merging(strikes: [Answer]) -> List<Text> {
  outcome(
    customers,
    ["S account=1 email=a", "T email=a email=b"],
    ["r1 email=a"],
    [Answer.merge("T", "S")] + strikes,
  )
}

fn undone(entity: Str, value: Str) -> List<Text> {
  ["refused: {value} is struck from \"{entity}\", but not from an entity that it's merged with"]
}

fn unranked(source: Str, id: Str, value: Str) -> List<Text> {
  holder = "the {source} record \"{id}\""
  ["refused: {value} is of an unranked kind, and is struck from {holder}, which doesn't have it"]
}

test "a strike is refused if the survivor would still have its value" {
  expect after_merging([strike("S", "email=a")]) == undone("S", "email a")
  expect after_merging([strike("T", "email=A")]) == undone("T", "email a")
  expect after_merging([strike("S", "email=b")]) == undone("S", "email b")
}

test "a value that's struck from each merged entity that has it is free" {
  expect after_merging([strike("S", "email=a"), strike("T", "email=a")])
    == ["repair S to [account 1, email b]; removes email a; absorbs T", "create r1; adds email a"]
  expect after_merging([strike(each("S", "T"), "email=b"), strike("T", "email=b")]) == [
    "repair S to [account 1, email a]; removes email b; absorbs T",
    "update r1 S; linked by email a",
  ]
}

test "a struck value can't come back by a chain of merges, or from another duplicate" {
  answers: List<Answer> = [:merge("U", each("S", "T")), :merge("T", "S"), strike("U", "email=a")]
  stored: List<Str> = each(["S email=a", "T", "U"], ["S", "T email=a", "U"])
  expect outcome(customers, stored, [], answers) == undone("U", "email a")
}

const store: List<Str> = ["S account=1 email=a"]
const rows: List<Str> = ["r1 email=a"]

test "a strike whose kind is misspelled is refused" {
  expect outcome(customers, store, rows, [strike("S", "Email=a")])
    == unranked("stored", "S", "Email a")
  expect outcome(customers, store, rows, [strike("r1", "Email=a")])
    == unranked("batch", "r1", "Email a")
}

test "a strike isn't refused for a value that's blank, meaningless, or absent and of a ranked kind" {
  blank = Answer.strike(:stored, "S", Identifier("fax", each(" ", "\u{200e}")))
  expect outcome(customers, store, rows, [strike("S", "email=z"), blank])
    == ["update r1 S; linked by email a"]
  expect outcome(
    customers,
    ["S email=n/a", "T email=n/a"],
    [],
    [:merge("T", "S"), strike("S", "email=n/a")],
  ) == ["repair S to []; absorbs T"]
}

test "a value of an unranked kind can be struck from one that has it, and from no other" {
  faxed: List<Str> = ["S account=1 email=a fax=5", "T"]
  fax = strike("S", "fax=5")
  expect outcome(customers, faxed, rows, [fax])
    == ["repair S to [account 1, email a]; removes fax 5", "update r1 S; linked by email a"]
  expect outcome(customers, faxed, rows, [fax, strike("S", "fax=6")])
    == unranked("stored", "S", "fax 6")
  expect outcome(customers, faxed, rows, [fax, :merge("T", "S"), strike("T", "fax=5")])
    == unranked("stored", "T", "fax 5")
  expect outcome(customers, faxed, ["S"], [fax, :strike(:batch, "S", Identifier("fax", "5"))])
    == unranked("batch", "S", "fax 5")
}

test "a row may add a value that's struck only from its entity" {
  expect outcome(customers, store, ["r1 account=1 email=a"], [strike("S", "email=a")]) == [
    "repair S to [account 1]; removes email a",
    "update r1 S; linked by account 1; adds email a",
  ]
}

test "any other reason to refuse a call comes before a strike that would fail" {
  failed = each(strike("S", "email=a"), strike("S", "Email=a"), strike("r1", "Email=a"))
  mistakes: List<List<Answer>> = [
    [place("r1", "x"), place("r1", "y")],
    [strike("r9", "Email=a")],
    [strike("V", "Email=a")],
    [:merge("S", "T")],
  ]

  for mistake in mistakes {
    expect after_merging([failed] + mistake) == after_merging(mistake)
  }

  answers: List<Answer> = [:merge("T", "S"), failed]
  expect outcome(customers, ["S account=1", "T account=2 email=a"], rows, answers)
    == [`refused: "S" would be repaired to have account 1 and account 2`]
  expect outcome(customers, ["S", "T email=a"], ["r1 fax=5"], answers) fails InvalidRecord {
    id: "r1",
    ..,
  }
}
