import system { FakeLog, FakeStdout }

test "the west, which opens late, still gets its share" {
  var stdout = FakeStdout.new()
  code = with Console = edit stdout, Log = FakeLog.new() { main() }
  expect code == 0
  rows = stdout.out.utf8_lossy().lines().map(line => line.words().list().join(" "))

  // The north keeps 42 for its size. By Neyman's formula, this stratum's share of the rest is 33.0.
  expect rows.has("office = west, 0.00 <= amount <= 2999.99 11756 858 33 356.2")
}
