// Two correlated prices over a year, in ticks of one second. This finds when the first price
// reaches a limit, and its peak, without reading every second.
import brownian { Channel, Limit, Pin, RandomPath, Settings }

const day = 86_400
const year = 365 * day
const limit = 115.0

fn prices() -> RandomPath {
  // Drift and volatility are for one tick, so these are converted from yearly figures.
  (per_tick, per_root_tick) = (1.0 / F64(year), 1.0 / F64(year).sqrt())
  RandomPath.new(Settings {
    seed: 8,
    end: year,
    channels: [
      Channel { volatility: 20.0 * per_root_tick },
      Channel { drift: 3.0 * per_tick, volatility: 10.0 * per_root_tick },
    ],
    correlation: [[1.0, 0.8], [0.8, 1.0]],
    pins: [
      Pin { tick: 0, channel: 0, value: 100.0 },
      Pin { tick: 0, channel: 1, value: 50.0 },
      Pin { tick: year, channel: 0, value: 110.0 },
    ],
  })
}

fn print_prices(edit path: RandomPath, tick: Int) {
  values = path.values(tick).map(value => value.to_fixed(3)).join(" and ")
  Console.print("Day {tick / day}, second {tick % day}: {values}")
}

fn main() {
  var path = prices()
  print_prices(edit path, 0)
  print_prices(edit path, year)
  chance = path.crossing_chance(0, year, limit)
  Console.print(
    "From those alone, the chance of reaching {limit} is {(100.0 * chance).to_fixed(1)}%."
  )

  if path.first_hit(0, year, [Limit.at_or_above(limit)]) is some(hit) {
    Console.print(
      "This path does, and finding when took {path.splits().with_commas()} splits of {year.with_commas()} ticks:"
    )
    print_prices(edit path, hit.tick)
  } else {
    Console.print("This path never does.")
  }

  peak = path.highest(0, year)
  Console.print("The first price peaks at {peak.value.to_fixed(3)}:")
  print_prices(edit path, peak.tick)
}
