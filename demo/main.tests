import system { FakeLog, FakeStdout }

// A scan of all the ticks finds the same second, but takes too long to be a test.
test "the demo finds the first crossing with a few thousand splits" {
  var stdout = FakeStdout.new()
  code = with Console = edit stdout, Log = FakeLog.new() { main() }
  expect code == 0
  expect stdout.out.utf8_lossy().lines() == [
    "Day 0, second 0: 100.000 and 50.000",
    "Day 365, second 0: 110.000 and 49.205",
    "From those alone, the chance of reaching 115 is 68.7%.",
    "This path does, and finding when took 3,662 splits of 31,536,000 ticks:",
    "Day 254, second 39859: 115.000 and 53.387",
  ]
}
