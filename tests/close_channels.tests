// Pins on channels that are nearly in lockstep, where rounding is easily magnified.
import brownian { Channel, Pin, RandomPath, Settings }
import math { dot }
import ./matrices { covariances }
import ./settings { correlated, pins_at }

// Points along a curve, such as interest rates by term. Each moves much as its neighbors do.
fn smooth_curve(count: Size, reach: F64) -> Settings {
  matrix =
    List.filled_by(count, i => List.filled_by(count, j => (-(F64(i - j) / reach).powi(2)).exp()))
  correlated(matrix, end: 51)
}

fn pinned_to(settings: Settings, values: [F64]) -> Settings {
  Settings { ..settings, pins: pins_at(50, values) }
}

test "a pin that puts a kink in a smooth curve is refused" {
  (count, reach) = each((12, 10.0), (16, 10.0), (24, 30.0), (40, 10.0))
  var values = List.filled(count, 0.0)
  values[count - 2] = each(1.0, 0.001)
  expect RandomPath.new(pinned_to(smooth_curve(count, reach), values)) fails :unreachable_pin(_)
}

test "a smooth curve that's pinned to its own values carries on from them" {
  count = each(24, 40)
  settings = smooth_curve(count, 10.0)
  var source = RandomPath.new(settings)
  values = source.values(50)
  var path = RandomPath.new(pinned_to(settings, values[..count - 1]))
  expect path.value(50, count - 1).is_near(values[count - 1], 0.001)
  expect path.increments(50, 51).all(step => step.abs() < 6.0)
}

// Returns mixes of four factors. Each of the first few is the one before it, turned a little or a
// lot. The last four are the factors themselves.
fn chain_of_mixes(turns: [([i8; 4], u8)]) -> List<List<F64>> {
  var mixes: List<List<F64>> = [[1.0, 0.0, 0.0, 0.0]]
  for i, (toward, smallness) in turns {
    // Each turn brings in one more factor, and may barely touch it.
    turned = List.filled_by(4, factor => {
      if factor > i + 1 { return 0.0 }
      scale = if factor <= i { 1.0 } else { (0.1).powi(Int(smallness) % 5) }
      mixes[i][factor] + scale * (F64(toward[factor]) + 0.5) / 300.0
    })

    mixes.push(turned.map(x => x / dot(turned, turned).sqrt()))
  }

  mixes + List.filled_by(4, i => List.filled_by(4, j => if i == j { 1.0 } else { 0.0 }))
}

test "however close the channels are, pins are accepted only if one motion meets them all" (
  seed: u64,
  turns: [([i8; 4], u8); 3],
  factors: [i8; 4],
  stray: u8,
) {
  mixes = chain_of_mixes(turns)
  settings = Settings { ..correlated(covariances(mixes), end: 51), seed }
  var values = mixes.map(mix => dot(mix, factors.map(x => F64(x))))
  var path = RandomPath.new(pinned_to(settings, values))

  // The pins are written over what was drawn, so it's the ticks beside them that show a miss.
  for tick in [49, 51] {
    beside = path.values(tick)
    for i, mix in mixes {
      expect beside[i].is_near(dot(mix, beside.last_items(4)), 1e-8)
    }

    expect path.increments(50, tick).all(step => step.abs() < 20.0)
  }

  // A factor may have a weight of only 1e-7 in the mixes, so it has to stray further to move
  // them by more than 1e-8 of all the motion.
  channel = Int(stray) % values.size
  values[channel] += if channel < 4 { 1e-5 } else { 1000.0 }
  expect RandomPath.new(pinned_to(settings, values)) fails :unreachable_pin(_)
}

type CurveSize = Int where 2 <= it <= 24

test "a kink in any smooth curve is refused, or else the path really goes there" (
  count: CurveSize,
  reach: u8,
  place: u8,
) {
  var values = List.filled(count, 0.0)
  values[Int(place) % count] = 1000.0
  var path = RandomPath.new(pinned_to(smooth_curve(count, 1.0 + F64(reach)), values)) catch error {
    expect error is :unreachable_pin(_)
    return
  }

  expect path.increments(50, 51).all(step => step.abs() < 20.0)
}
