test "an overlap names everyone who holds the value" {
  stored: List<Record> = [Record("S", [("email", "a")])]
  batch: List<Record> = [
    Record("1", [("email", "a"), ("email", "b")]),
    Record("2", [("email", "a")]),
  ]
  overlaps = Pool(stored, batch).overlaps("email")
  expect overlaps.map(overlap => "{overlap.evidence}") == ["email a (1, 2, S)"]
  expect overlaps[0].holders == [0, 1, 2] and overlaps[0].evidence.stored == ["S"]
}

test "equal values of different kinds don't overlap" {
  pool = Pool([], [Record("1", [("account", "7")]), Record("2", [("badge", "7")])])
  expect pool.overlaps(each("account", "badge")).is_empty()
}

test "a value that the batch doesn't mention is left out" {
  pool = Pool(
    [Record("S", [("email", "a")]), Record("T", [("email", "a")])],
    [Record("1", [("email", "b")])],
  )
  expect pool.overlaps("email").is_empty()
}

test "a match's text names the first few holders from each list, and counts the rest" {
  batch = List.filled_by(1000, n => Record("{n}", [("phone", "5")]))
  stored = List.filled_by(6, n => Record("S{n}", [("phone", "5")]))
  expect "{Pool(stored[..1], batch[..5]).overlaps("phone")[0].evidence}"
    == "phone 5 (0, 1, 2, 3, 4, S0)"
  expect "{Pool(stored, batch).overlaps("phone")[0].evidence}"
    == "phone 5 (0, 1, 2, 3, 4, S0, S1, S2, S3, S4 and 996 more)"
}
