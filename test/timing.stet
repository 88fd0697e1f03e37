// The claims count splits and looks at anchors, so they'd miss a slow loop that does neither. This
// compares the time of queries on a small path and a large one.
import brownian { Limit, Pin, RandomPath, Settings }

// Logarithmic queries differ by up to 10 times, and a scan of the pins takes several hundred.
const allowed_ratio = 80.0

const query_count = 1000
const rounds = 7

type Query = value | values | increment | increments | crossing_chance | first_hit | highest

data TooSlow { what: Text }

fn evenly_pinned(pin_count: Size, gap: Int, cache_size: Size = 0) -> RandomPath {
  pins = List.filled_by(pin_count, i => Pin { tick: i * gap, value: 0.0 })
  RandomPath.new(Settings { seed: 1, end: pin_count * gap, pins }, cache_size)
}

// Returns the seconds that the fastest round took, since a busy machine can stall any one of them.
fn best_time(edit path: RandomPath, query: Query) -> F64 {
  var best = F64.infinity()
  for round in 0..rounds {
    started = Clock.monotonic()
    var total = 0.0
    for i in 0..query_count {
      tick = path.end / (query_count + 1) * i + round
      total += match query {
        :value => path.value(tick)
        :values => path.values(tick)[0]
        :increment => path.increment(tick, tick + 1)
        :increments => path.increments(tick, tick + 1)[0]
        :crossing_chance => path.crossing_chance(tick, tick + 3, 2.0)
        :first_hit => early_hit(edit path, tick)
        :highest => path.highest(tick, tick + 3).value
      }
    }

    // Using the answers keeps the compiler from leaving the queries out.
    if total.is_finite() {
      best = min(best, (Clock.monotonic() - started).float_seconds())
    }
  }

  best
}

// Searches to the end for a limit that the next tick reaches. The pins past it mustn't add work.
fn early_hit(edit path: RandomPath, tick: Int) -> F64 {
  level = path.value(tick + 1)
  limit = if level > path.value(tick) { Limit.at_or_above(level) } else { Limit.at_or_below(level) }
  hit = path.first_hit(tick, path.end, [limit]) else panic("the next tick reaches it")
  hit.value
}

fn expect_as_fast(what: Str, take large: RandomPath) {
  var small = evenly_pinned(8, 1 << 12)
  for query in Query.all {
    ratio = best_time(edit large, query) / best_time(edit small, query)
    Console.print("{query.name} with {what}: {ratio.to_fixed(1)} times as long")
    if not (ratio <= allowed_ratio) { fail TooSlow { what: "{query.name} with {what}" } }
  }
}

fn main() {
  expect_as_fast("many pins", evenly_pinned(500_000, 1 << 12))
  expect_as_fast("a long span", evenly_pinned(8, 1 << 59))
  expect_as_fast("a large cache", evenly_pinned(8, 1 << 12, cache_size: 1 << 21))
}
