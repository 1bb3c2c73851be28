// Which refusal a call gets when it has several mistakes.

import idmatch { Answer, Identifier, InvalidAnswer, InvalidRecord }
import ./helpers/examples { answered, outcome, tagged }
import ./helpers/notation { identifiers, place, strike }

test "of eight mistaken answers, each is the refusal once those before it are taken away" {
  stored = ["S account=1 email=a", "T email=a", "U account=2"]
  batch = ["r1 login=x"]
  good: List<Answer> = [:merge("T", "S"), place("r1", "y")]
  mistakes: List<(Answer, InvalidAnswer)> = [
    (:merge("U", "U"), :merged_into_itself("U")),
    (strike("V", "email=a"), :unknown_id(:stored, "V")),
    (strike("r9", "email=a"), :unknown_id(:batch, "r9")),
    (:merge("U", "S"), :several_values("S", identifiers("account=1 account=2"))),
    (place("r1", "x"), :placed_twice("r1", :new("x"), :new("y"))),
    (strike("S", "email=a"), :strike_undone("S", Identifier("email", "a"))),
    (strike("U", "Email=z"), :unknown_kind(:stored, "U", Identifier("Email", "z"))),
    (strike("r1", "Email=a"), :unknown_kind(:batch, "r1", Identifier("Email", "a"))),
  ]

  for at, (_, refusal) in mistakes {
    answers = good + mistakes[at..].map(((answer, _)) => answer)
    expect outcome(tagged, stored, batch, answers) == ["refused: {refusal}"]
  }

  expect outcome(tagged, stored, batch, good)
    == ["repair S to [account 1, email a]; absorbs T", "create r1; places r1; adds login x"]
}

test "a bad merge is refused first, and then each list's records before the ids that it lacks" {
  batch = ["r1 fax=5"]
  expect answered(tagged, ["S", "S"], batch, [:merge("S", "S")]) fails :merged_into_itself("S")
  expect answered(tagged, ["S", "S"], batch, [:merge("V", "S")]) fails InvalidRecord {
    source: :stored,
    id: "S",
    flaw: :repeated_id,
  }

  expect answered(tagged, ["S"], batch, [:merge("V", "S")]) fails :unknown_id(:stored, "V")
  expect answered(tagged, ["S"], batch, [place("r9", "S")]) fails InvalidRecord {
    source: :batch,
    id: "r1",
    flaw: :unknown_kind("fax"),
  }
}

test "a circle of merges is refused after any other bad merge, and before an invalid record" {
  circle: List<Answer> = [:merge("S", "T"), :merge("T", "S")]
  stored = ["S", "T", "U fax=5"]
  expect answered(tagged, stored, [], circle + [:merge("U", "U")]) fails :merged_into_itself("U")
  expect answered(
    tagged,
    stored,
    [],
    circle + [:merge("U", "S"), :merge("U", "T")],
  ) fails :merged_twice("U", "S", "T")
  expect answered(tagged, stored, [], circle) fails :merged_in_a_circle(_)
}
