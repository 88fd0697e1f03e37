// Runs every kind of query on the widest span, with many pins and channels.
import brownian { Channel, Limit, Pin, RandomPath, Settings }

const channel_count = 4
const pin_count = 50_000
const last = Int.max_value()

data Wrong { what: Text }

fn main() {
  try_queries(drift: 0.0)

  // Over this span, that's large enough for the anchors to be drawn in wide numbers.
  try_queries(drift: 1e-4)

  // This span ends a little after its last pin.
  try_queries(drift: 0.0, runs_on: true)
  try_leaps()
}

// Two channels that are nearly in lockstep are parted at every tick, after the longest gap.
fn try_leaps() {
  gap_end = last - pin_count
  pins = List.filled_by(pin_count, i => Pin {
    tick: gap_end + i / 2,
    channel: 1 + i % 2,
    value: if i < 2 { 0.0 } else { F64(i % 11) * 1e14 },
  })

  var path = RandomPath.new(Settings {
    seed: 1,
    start: Int.min_value(),
    end: last,
    channels: List.filled(3, Channel {}),
    correlation: [[1.0, 0.5, 0.5001], [0.5, 1.0, 0.99999999], [0.5001, 0.99999999, 1.0]],
    pins,
  })

  // Its standard deviation is 2.1e9.
  before = path.value(gap_end)
  if not (before.abs() < 1e10) { fail Wrong { what: "the leaps moved a channel to {before}" } }
}

fn try_queries(drift: F64, runs_on: Bool = false) {
  // The pins are out of order, and spread over nearly the whole span.
  pins = List.filled_by(pin_count, i => Pin {
    tick: (i * 7919 % pin_count - pin_count / 2) * (1 << 48),
    channel: i % channel_count,
    value: F64(i),
  })

  var path = RandomPath.new(Settings {
    seed: 1,
    start: Int.min_value(),
    end: if runs_on { pin_count / 2 * (1 << 48) } else { last },
    channels: List.filled(channel_count, Channel { drift }),
    correlation: List.filled_by(channel_count, i => List.filled_by(channel_count, j => if i == j {
      1.0
    } else {
      0.5
    })),
    pins,
    runs_on,
  })

  first = path.increments(path.start + 1, last - 1)
  for pin in pins {
    if path.value(pin.tick, pin.channel) != pin.value { fail Wrong { what: "missed {pin}" } }
    if path.increment(pin.tick, pin.tick + 1, pin.channel).abs() > 9.0 {
      fail Wrong { what: "jumped after {pin}" }
    }
  }

  if path.splits() > 64 * (pin_count + 2) { fail Wrong { what: "too many splits" } }
  if path.increments(path.start + 1, last - 1) != first { fail Wrong { what: "an answer changed" } }

  if path.crossing_chance(path.start, last, 1e15) != 0.0 { fail Wrong { what: "crossed 1e15" } }
  try_searches(edit path)
}

fn try_searches(edit path: RandomPath) {
  (highest, lowest) = (path.highest(path.start, last), path.lowest(last, path.start))
  corridor = [Limit.at_or_above(highest.value), Limit.at_or_below(lowest.value)]
  if path.first_hit(path.start, last, corridor)?.tick != min(highest.tick, lowest.tick)
      or path.first_hit(last, path.start, corridor)?.tick != max(highest.tick, lowest.tick) {
    fail Wrong { what: "a corridor disagrees with {highest} and {lowest}" }
  }
}
