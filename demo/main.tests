import system { FakeLog, FakeStdout }

test "the minified code is traced to the formulas, and back" {
  var stdout = FakeStdout.new()
  with Console = edit stdout, Log = FakeLog.new() { main() }
  expect stdout.out.utf8_lossy().lines().last_items(4) == [
    "column 1 is generated code",
    "column 45 is price at bill.calc:1:7",
    "column 69 is net at bill.calc:2:9",
    "line 2 of bill.calc went to columns [61, 66, 67, 70, 71]",
  ]
}
