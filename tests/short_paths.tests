// Paths that are short enough to read every tick of, for the searches to be compared with.
import brownian { Channel, Pin, RandomPath, Settings }
import random

// Beside 2^53 an F64's steps are 1 and 2, so these volatilities are rounded, partly lost or all
// lost.
const volatilities: List<F64> = [1.0, 0.0, 0.3, 0.05, 0.01, 1e-9, 5e-324, 1e290]
const levels: List<F64> = [0.0, 3.0, 9007199254740992.0, -9007199254740992.0, 1e16, -40.0, 1e300]
const drifts: List<F64> = [0.0, 0.0, 0.02, -1.0]
const correlations: List<F64> = [0.0, 0.7, -0.7, 1.0]
const starts: List<Int> = [0, -100, Int.min_value(), Int.max_value() - 300]

pub data ShortPath { settings: Settings, rows: List<List<F64>> }

pub fn pick<T: Plain>(edit rng: random.Rng, choices: [T]) -> T { choices[rng.below(choices.size)] }

// Returns a path with two channels, and its values as a copy with no cache gives them. If it runs
// on, they go a little past its end.
pub fn ShortPath.new(edit rng: random.Rng) -> ShortPath {
  loop {
    settings = random_settings(edit rng)
    var path = RandomPath.new(settings, cache_size: 0) catch error {
      expect error is :too_large(_) | :conflicting_pins(_, _) | :unreachable_pin(_)
      continue
    }

    last = if settings.runs_on { path.end.saturating_add(100) } else { path.end }
    rows = List.filled_by(last - path.start + 1, i => path.values(settings.start + i))
    return ShortPath { settings, rows }
  }
}

fn random_settings(edit rng: random.Rng) -> Settings {
  (start, length) =
    (pick(edit rng, starts), pick(edit rng, [0, 1, 2, 3, 7, 64, 129, 255, 300, 300]))
  var pins = [0, 1].map(channel => Pin { tick: start, channel, value: pick(edit rng, levels) })
  for _ in 0..pick(edit rng, [0, 0, 1, 2, 6]) {
    channel = rng.below(2)
    other = pick(edit rng, levels)
    value = pick(edit rng, [pins[channel].value, pins[channel].value + 4.0, other])
    pins.push(Pin { tick: start + rng.below(length + 1), channel, value })
  }

  rho = pick(edit rng, correlations)
  Settings {
    seed: u64(rng.below(1 << 32)),
    start,
    end: start + length,
    channels: List.filled_by(2, _ => Channel {
      drift: pick(edit rng, drifts),
      volatility: pick(edit rng, volatilities),
    }),
    correlation: [[1.0, rho], [rho, 1.0]],
    pins,
    runs_on: rng.below(3) == 0,
  }
}

pub fn ShortPath.value(self, tick: Int, channel: Int) -> F64 {
  @rows[tick - @settings.start][channel]
}

// Half of these are pinned ticks or ends of the span.
pub fn ShortPath.random_tick(self, edit rng: random.Rng) -> Int {
  if rng.below(2) == 0 { return @settings.start + rng.below(@rows.size) }
  pick(edit rng, @settings.pins.map(pin => pin.tick) + [@settings.end])
}

pub fn ShortPath.expect_same_values(self, edit path: RandomPath) {
  for i, row in @rows {
    expect path.values(path.start + i).map(value => value.bits()) == row.map(value => value.bits())
  }
}

pub fn ticks_in_turn(from: Int, to: Int) -> List<Int> {
  List.filled_by((to - from).abs() + 1, i => from + i * (to - from).sign())
}
