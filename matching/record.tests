import ./policy { Kind }

fn emails() -> Policy { Policy([Kind { name: "email", meaningless: ["n/a"] }]) }

test "the canonical form is sorted, and has nothing repeated or meaningless" {
  records = [
    Record("2", [("email", "b"), ("email", "n/a"), ("email", "a"), ("email", "b")]),
    Record("1", [("email", "")]),
  ]

  expect canonical(emails(), records)
    == [Record("1", []), Record("2", [("email", "a"), ("email", "b")])]
}

test "an id can't name two records" {
  records = canonical(emails(), [Record("1", [("email", "a")]), Record("2", []), Record("1", [])])
  expect validate(emails(), records, :batch) fails InvalidRecord {
    source: :batch,
    id: "1",
    flaw: :repeated_id,
  }
}

test "a kind that isn't ranked is refused" {
  records = [Record("1", [("e-mail", "a")])]
  expect validate(emails(), records, :stored) fails InvalidRecord {
    source: :stored,
    id: "1",
    flaw: :unknown_kind("e-mail"),
  }
}

test "a refusal names the record" {
  repeated = InvalidRecord { source: :batch, id: "7", flaw: :repeated_id }
  expect "{repeated}" == "two batch records have the id \"7\""
  unknown = InvalidRecord { source: :stored, id: "7", flaw: :unknown_kind("fax") }
  expect "{unknown}" == "stored record \"7\" has the unranked kind \"fax\""
}
