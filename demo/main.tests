import system { FakeLog, FakeStdout }

test "the demo explains each decision" {
  var stdout = FakeStdout.new()
  code = with Console = edit stdout, Log = FakeLog.new() { main() }
  expect code == 0
  expect stdout.out.utf8_lossy() == """
    create from row 3
      gets email di@example.com
      gets phone 555-0101
    create from row 4
      gets account 1004
      email ann@example.com (row 4, ann) is overruled by account 1004
    update ann from row 1, row 2
      linked by account 1001 (row 2, ann)
      linked by email ann@work.example (row 1, row 2)
      gets email ann@work.example
      gets phone 555-0199
    conflict in row 5
      email bo@example.com (row 5, bo) is ambiguous
      email cy@example.com (row 5, cy) is ambiguous

    """
}
