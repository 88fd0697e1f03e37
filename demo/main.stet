// Two correlated prices over a year, in ticks of one second. An adaptive simulation finds when the
// first price reaches a limit, and looks closely only where that might have happened.
import brownian { Channel, Pin, RandomPath, Settings }

const day = 86_400
const year = 365 * day
const limit = 115.0

// A step is retried at half its length unless a crossing within it is less likely than this.
const acceptable_risk = 1e-9

fn prices() -> RandomPath {
  // Drift and volatility are for one tick, so these are converted from yearly figures.
  (per_tick, per_root_tick) = (1.0 / F64(year), 1.0 / F64(year).sqrt())
  RandomPath.new(Settings {
    seed: 8,
    end: year,
    channels: [
      Channel { volatility: 20.0 * per_root_tick },
      Channel { drift: 3.0 * per_tick, volatility: 10.0 * per_root_tick },
    ],
    correlation: [[1.0, 0.8], [0.8, 1.0]],
    pins: [
      Pin { tick: 0, channel: 0, value: 100.0 },
      Pin { tick: 0, channel: 1, value: 50.0 },
      Pin { tick: year, channel: 0, value: 110.0 },
    ],
  })
}

// Returns the first tick at which channel 0 is at or above the limit.
fn first_crossing(edit path: RandomPath) -> Int? {
  var now = path.start, step = 30 * day
  while now < path.end {
    next = min(now + step, path.end)
    if step > 1 and path.crossing_chance(now, next, limit) > acceptable_risk {
      step /= 2  // The shorter step sees the same motion, in more detail.
      continue
    }

    if path.value(next) >= limit { return next }
    now = next
    step *= 2
  }

  none
}

fn print_prices(edit path: RandomPath, tick: Int) {
  values = path.values(tick).map(value => value.to_fixed(3)).join(" and ")
  Console.print("Day {tick / day}, second {tick % day}: {values}")
}

fn main() {
  var path = prices()
  print_prices(edit path, 0)
  print_prices(edit path, year)
  chance = path.crossing_chance(0, year, limit)
  Console.print(
    "From those alone, the chance of reaching {limit} is {(100.0 * chance).to_fixed(1)}%."
  )

  tick = first_crossing(edit path) else {
    Console.print("This path never does.")
    return
  }

  Console.print(
    "This path does, and finding when took {path.splits().with_commas()} splits of {year.with_commas()} ticks:"
  )
  print_prices(edit path, tick)
}
