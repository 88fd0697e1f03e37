import brownian { Extreme, Hit }
import system { FakeLog, FakeStdout }

// A scan of all the ticks finds the same second, but takes too long to be a test.
test "the demo finds the first crossing with a few thousand splits, and then the peak" {
  var stdout = FakeStdout.new()
  code = with Console = edit stdout, Log = FakeLog.new() { main() }
  expect code == 0
  expect stdout.out.utf8_lossy().lines() == [
    "Day 0, second 0: 100.000 and 50.000",
    "Day 365, second 0: 110.000 and 49.205",
    "From those alone, the chance of reaching 115 is 68.7%.",
    "This path does, and finding when took 5,029 splits of 31,536,000 ticks:",
    "Day 254, second 39859: 115.000 and 53.387",
    "The first price peaks at 116.681:",
    "Day 353, second 50866: 116.681 and 51.260",
  ]
}

test "a corridor across both prices is left by whichever limit comes first" {
  var path = prices()
  above = Limit.at_or_above(115.0)
  expect path.first_hit(0, year, [above, Limit.at_or_below(45.0, channel: 1)])
    == Hit { tick: 21_985_459, position: 0, value: 115.00039128440625 }
  expect path.first_hit(0, year, [above, Limit.at_or_below(47.0, channel: 1)])
    == Hit { tick: 8_106_328, position: 1, value: 46.99933881786118 }
  expect path.highest(0, year) == Extreme { tick: 30_550_066, value: 116.68073470846832 }
}
