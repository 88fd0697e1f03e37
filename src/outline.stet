// The part of a path that's drawn when it's made, and that fixes its value at every tick.
import ./bridge { Motion, Point }
import ./correlation
import ./factors { Stop }
import ./pins { Trend }
import ./setup { Pin, Settings, SetupError, max_magnitude }

// The anchors are the points that all splits start from. There's one at each end of the span and at
// each tick that has a pin.
pub type Outline { pub readonly motion: Motion, pub readonly anchors: List<Point> }

pub fn Outline.new(settings: Settings) -> Outline fails SetupError {
  settings.validate()
  pins.check_agreement(settings.pins)
  motion = Motion {
    seed: settings.seed,
    volatilities: settings.channels.map(channel => channel.volatility),
    loadings: correlation.loadings(settings.correlation, settings.channels.size),
  }

  Outline { anchors: draw_anchors(settings, motion), motion }
}

fn draw_anchors(settings: Settings, motion: Motion) -> List<Point> fails SetupError {
  ticks = anchor_ticks(settings)
  rows = draw_values(settings, motion, ticks)
  var anchors = List.filled_by(ticks.size, i => Point { tick: ticks[i], values: rows[i] })

  // The values that were drawn meet the pins only to within rounding.
  for pin in settings.pins {
    position = anchors.partition_point(anchor => anchor.tick < pin.tick)
    anchors[position].values[pin.channel] = pin.value
  }

  anchors
}

fn anchor_ticks(settings: Settings) -> List<Int> {
  var ticks = settings.pins.map(pin => pin.tick)
  ticks.push(settings.start)
  ticks.push(settings.end)
  ticks.sort()
  ticks.dedup()
  ticks
}

// Returns every channel's value at each of the ticks, the first of which is the start.
fn draw_values(settings: Settings, motion: Motion, ticks: [Int]) -> List<List<F64>>
    fails SetupError {
  count = settings.channels.size
  trend = Trend.new(settings)

  // Sorting by channel too keeps the order of the user's list from affecting the rounding.
  sorted = settings.pins.sorted_by(pin => (pin.tick, pin.channel))
  stops = ticks[1..].map(tick => Stop {
    tick,
    constraints: pins.constraints(pins_at(sorted, tick), trend, motion),
  })

  var rows: List<List<F64>> = [trend.origins]
  for i, moves in factors.draw(settings.seed, count, settings.start, stops) {
    rows.push(List.filled_by(count, channel => {
      value = trend.value(stops[i].tick, channel) + motion.channel_move(channel, moves)
      if not (value.abs() <= max_magnitude) { fail SetupError.too_large(channel) }
      value
    }))
  }

  rows
}

fn pins_at(sorted: [Pin], tick: Int) -> [Pin] {
  sorted[
    sorted.partition_point(pin => pin.tick < tick)..sorted.partition_point(pin => pin.tick <= tick)
  ]
}
