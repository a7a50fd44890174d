import system { FakeLog, FakeStdout }

test "the west, which opens late, still gets its share" {
  var stdout = FakeStdout.new()
  code = with Console = edit stdout, Log = FakeLog.new() { main() }
  expect code == 0
  rows = stdout.out.utf8_lossy().lines().map(line => line.words().list().join(" "))

  // By Neyman's formula, its share of the 200 is 35.1.
  expect rows.has("office = west, 0.00 <= amount <= 2999.99 11756 858 35 335.9")
}
