// A search's work depends on the seed, so no claim limits it. This measures its average.
import brownian { Channel, Limit, Pin, RandomPath, Settings }

const seed_count = 20

data Wrong { what: Text }

fn main() {
  // At 1e20, the last few lose some or all of their motion in rounding.
  for volatility in [1.0, 0.0, 5e-324, 1e3, 1e-2, 1e-5, 1e-6, 1e-9] {
    for drift in [0.0, 1e-13, -1.0] {
      for origin in [0.0, 1e20] {
        channel = Channel { drift, volatility }
        expect_average_under(50_000, one_channel(0, 1 << 40, channel, origin))
        expect_average_under(
          100_000,
          one_channel(Int.min_value(), Int.max_value(), channel, origin),
        )
        expect_average_under(100_000, Settings {
          ..one_channel(0, 1000, channel, origin),
          runs_on: true,
        })
      }
    }
  }
}

fn one_channel(start: Int, end: Int, channel: Channel, origin: F64) -> Settings {
  Settings { seed: 0, start, end, channels: [channel], pins: [Pin { tick: start, value: origin }] }
}

fn expect_average_under(allowed: Int, settings: Settings) {
  var totals = Map<Text, Int>()
  for seed in 0..seed_count {
    var path = RandomPath.new(Settings { ..copy settings, seed: u64(seed) }, cache_size: 0)
    last = if settings.runs_on { Int.max_value() } else { path.end }
    (from, to) = if seed % 2 == 0 { (path.start, last) } else { (last - 7, path.start + 5) }
    for (search, splits) in costs(edit path, from, to) { totals.get_or_insert(search, 0) += splits }
  }

  for search, total in totals {
    if total >= allowed * seed_count {
      fail Wrong { what: "{search} averaged {total / seed_count} splits on {settings.channels}" }
    }
  }
}

// Returns the splits that each kind of search took, and checks that their answers agree.
fn costs(edit path: RandomPath, from: Int, to: Int) -> List<(Text, Int)> {
  highest = path.highest(from, to)
  after_highest = path.splits()
  lowest = path.lowest(from, to)
  after_lowest = path.splits()
  hit = path.first_hit(from, to, [Limit.at_or_below(lowest.value)])
  after_hit = path.splits()
  miss = path.first_hit(from, to, [Limit.at_or_above(highest.value.nextafter(F64.infinity()))])
  if hit?.tick != lowest.tick or miss is not none {
    fail Wrong { what: "the limits disagree with {highest} and {lowest}" }
  }

  [
    ("highest", after_highest),
    ("lowest", after_lowest - after_highest),
    ("a hit", after_hit - after_lowest),
    ("a near miss", path.splits() - after_hit),
  ]
}
