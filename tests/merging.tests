import idmatch { Answer }
import ./helpers/examples { members, outcome }
import ./helpers/notation { strike }

const store: List<Str> = ["S account=1 born=1990", "T email=a born=1909", "U email=b"]

test "the last entity of a chain survives, and rows are matched with all of their values" {
  answers: List<Answer> = [:merge("U", "T"), :merge("T", "S"), strike("T", "born=1909")]
  expect outcome(members, store, ["r1 account=1 email=a", "r2 email=b"], answers) == [
    "repair S to [account 1, born 1990, email a, email b]; removes born 1909; absorbs T; absorbs U",
    "update r1 r2 S; linked by account 1; linked by email a; linked by email b",
  ]
}

test "a merge can't give its survivor two single values" {
  expect outcome(members, store, [], [:merge("U", "T"), :merge("T", "S")])
    == [`refused: "S" would be repaired to have born 1909 and born 1990`]
}

test "a repeated merge counts once, and repairs are sorted by their survivors" {
  expect outcome(
    members,
    ["S", "T", "U", "V"],
    [],
    [:merge("S", "V"), :merge("U", "T"), :merge("S", "V")],
  ) == ["repair T to []; absorbs U", "repair V to []; absorbs S"]
}

test "an entity can't be merged into itself, or into two others" {
  expect outcome(members, store, [], [:merge("U", "U")]) == [`refused: "U" is merged into itself`]

  twice: List<Text> = [`refused: "U" is merged into both "S" and "T"`]
  expect outcome(members, store, [], [:merge("U", "T"), :merge("U", "S")]) == twice
  expect outcome(
    members,
    ["S", "T", "U"],
    [],
    [:merge("U", "S"), :merge("U", "T"), :merge("T", "S")],
  ) == twice
}

test "a circle of merges is refused, by the names of just those on it" {
  circle: List<Text> = [`refused: "S" and "U" are merged round a circle`]
  expect outcome(members, store, [], [:merge("U", "S"), :merge("S", "U")]) == circle
  expect outcome(
    members,
    ["A", "S", "U"],
    [],
    [:merge("A", "S"), :merge("U", "S"), :merge("S", "U")],
  ) == circle
}

test "both ends of a merge have to be stored" {
  unknown: List<Text> = [`refused: an answer names the stored record "V", which wasn't passed`]
  expect outcome(members, store, ["V"], [:merge("U", "V")]) == unknown
  expect outcome(members, store, ["V"], [:merge("V", "U")]) == unknown
}
