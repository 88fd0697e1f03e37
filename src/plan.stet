// All that the anchors are drawn from, once the pins have been accepted. It doesn't say whether the
// path runs on, so that can't change them.
import ./bridge { Motion }
import ./constraints { Pinning, are_in_order, constraints }
import ./correlation { finer_loadings, is_square }
import ./factors { Stop }
import ./pins { Trend }
import ./real { Real }
import ./setup { Pin, Settings, SetupError }

pub type Plan {
  pub readonly seed: u64,
  pub readonly trend: read Trend,
  correlation: [List<F64>]?,
  pub readonly pins: [Pin],
  // There's one for each anchor after the start.
  pub readonly pinnings: List<Pinning>,
  // The same pinnings, as constraints for a drawing in F64s.
  pub readonly stops: List<Stop<F64>>,
}
  claim @trend.channels.size >= 1 and @stops.size == @pinnings.size
  claim if @correlation is some(matrix) { is_square(matrix, @trend.channels.size) }
  claim every pin in @pins {
    @trend.start <= pin.tick and 0 <= pin.channel < @trend.channels.size
  }
  claim are_in_order(@pinnings, @trend.channels.size, @trend.start)
  claim factors.are_valid(@stops, @trend.channels.size, @trend.start)

// Plans anchors at these ticks, the first of which is the start. It refuses a pin that's too far
// from where the others at its tick force it.
pub fn Plan.new(settings: Settings, trend: Trend, motion: Motion, ticks: [Int]) -> Plan
    fails SetupError {
  require trend.origins.size == settings.channels.size
  proved require trend.start == settings.start
  proved require if settings.correlation is some(matrix) {
    is_square(matrix, settings.channels.size)
  }

  require motion.volatilities.size == settings.channels.size, ticks.size >= 1
  proved require settings.is_in_range() and ticks[0] == settings.start
  proved require every j in 0..ticks.size {
    every i in 0..j { ticks[i] < ticks[j] }
  }

  claim never fails :conflicting_pins(_, _)
  claim if settings.is_ordinary() { succeeds }
  claim if succeeds {
    result.pinnings.size == ticks.size - 1 and result.channel_count() == settings.channels.size
  }

  // Sorting by channel too keeps the order of the user's list from affecting the rounding.
  sorted = settings.pins.sorted_by(pin => (pin.tick, pin.channel))
  var stops = List<Stop<F64>>(), pinnings = List<Pinning>()
  for tick in ticks[1..] {
    (found, pinning) = constraints(tick, pins_at(sorted, tick), trend, motion, settings.correlation)
    stops.push(Stop { tick, constraints: found })
    pinnings.push(pinning)
  }

  Plan {
    seed: settings.seed,
    trend,
    correlation: settings.correlation,
    pins: settings.pins,
    pinnings,
    stops,
  }
}

fn pins_at(sorted: [Pin], tick: Int) -> [Pin] {
  claim every pin in result {
    any other in sorted { identical(other, pin) }
  }

  claim if sorted.map(pin => pin.tick).is_sorted() {
    every pin in result { pin.tick == tick }
  }

  later = sorted[sorted.partition_point(pin => pin.tick < tick)..]
  later[..later.partition_point(pin => pin.tick <= tick)]
}

pub fn Plan.channel_count(self) -> Size { @trend.channels.size }

// Returns the tick of the anchor before a pinning's.
pub fn Plan.tick_before(self, position: Size) -> Int {
  require position < @pinnings.size

  claim @trend.start <= result <= @pinnings[position].tick

  if position == 0 { @trend.start } else { @pinnings[position - 1].tick }
}

// Returns the channels that share some of their random motion with another.
pub fn Plan.correlated_channels(self) -> Set<Int> {
  var correlated = Set<Int>()
  matrix = @correlation else return correlated
  for i, a in @trend.channels {
    for j, b in @trend.channels {
      if i != j and a.volatility > 0.0 and b.volatility > 0.0 and matrix[i][j] != 0.0 {
        correlated.extend([i, j])
      }
    }
  }

  correlated
}

internal fn Plan.finer_loadings<N: Real>(self) -> List<List<N>> {
  claim is_square(result, @channel_count())

  finer_loadings<N>(@correlation, @channel_count())
}

// There's a row for each pinning, with a number for each channel or factor.
pub spec fn Plan.fits<N: Real>(self, rows: [List<N>]) -> Bool {
  rows.size == @pinnings.size and rows.all(row => row.size == @channel_count())
}
