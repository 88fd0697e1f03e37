const sizes: List<F64> = [
  0.0, 5e-324, 3e-323, 1e-300, 0.03, 0.3, 1.0, 9007199254740992.0, 1e16, 1e290,
]

fn size(pick: u8) -> F64 { sizes[Int(pick) % sizes.size] }

fn one_channel(volatility: F64) -> Motion {
  Motion { seed: 1, volatilities: [volatility], loadings: [[1.0]] }
}

// Checks channel 1 in this piece and in all that it splits into, and returns its greatest height.
fn checked_peak(motion: Motion, left: Point, right: Point, side: Side) -> F64 {
  peak = if left.tick + 1 == right.tick {
    max(side.height(left.values[1]), side.height(right.values[1]))
  } else {
    point = motion.split(left, right)
    max(checked_peak(motion, left, point, side), checked_peak(motion, point, right, side))
  }

  expect peak <= ceiling(motion, left, right, 1, side)
  peak
}

test "no split passes the ceiling, however it's rounded" (
  seed: u64,
  length: u8,
  picks: [u8; 3],
  is_negative: Bool,
  side: Side,
) {
  motion = Motion { seed, volatilities: [0.0, size(picks[0])], loadings: [[1.0, 0.0], [-0.8, 0.6]] }
  value = if is_negative { -size(picks[1]) } else { size(picks[1]) }
  left = Point { tick: -1, values: [0.0, value] }
  right = Point { tick: length, values: [0.0, value + size(picks[2])] }
  _ = checked_peak(motion, left, right, side)
}

// No seed that a test could find is this unlucky.
test "the ceiling allows for the largest number on every factor, at every split" {
  length = each(2, 3, 5, 64, 65, 1000)
  motion = Motion { seed: 1, volatilities: [0.0, 3.0], loadings: [[1.0, 0.0], [-0.8, 0.6]] }
  (left, right) =
    (Point { tick: 0, values: [0.0, 0.0] }, Point { tick: length, values: [0.0, 0.0] })
  peak = 3.0 * (0.8 + 0.6) * 8.572 * unluckiest_peak(0.0, 0.0, length)
  expect peak <= ceiling(motion, left, right, 1, each(Side.all)) <= 2.5 * peak
}

// The highest value in a piece whose every split moves up by one standard deviation.
fn unluckiest_peak(left: F64, right: F64, length: Int) -> F64 {
  if length == 1 { return max(left, right) }
  (before, after) = (length / 2, length - length / 2)
  value = (left * F64(after) + right * F64(before)) / F64(length)
    + (F64(before * after) / F64(length)).sqrt()
  max(unluckiest_peak(left, value, before), unluckiest_peak(value, right, after))
}

test "the ceiling is the higher end, if there's no motion or it's lost in rounding" {
  motion = one_channel(each(0.0, 1e-9))
  (left, right) = (Point { tick: 0, values: [1e20] }, Point { tick: 1 << 62, values: [2e20] })
  expect ceiling(motion, left, right, 0, :at_or_above) == 2e20
  expect ceiling(motion, left, right, 0, :at_or_below) == -1e20
}

// These pieces are too long to read, and their lengths are rounded as F64s.
test "a half's ceiling is never above the whole's, all the way down a very long piece" (
  seed: u64,
  turns: u64,
  start: Int,
  picks: [u8; 2],
  side: Side,
) {
  motion = Motion { ..one_channel(size(picks[0])), seed }
  var left = Point { tick: start, values: [size(picks[1])] }
  var right = Point { tick: Int.max_value(), values: [size(picks[1])] }
  for depth in 0..64 {
    if distance(left.tick, right.tick) <= 1 { break }
    whole = ceiling(motion, left, right, 0, side)
    point = motion.split(left, right)
    if ((turns >> depth) & 1) == 0 { left = point } else { right = point }
    expect ceiling(motion, left, right, 0, side) <= whole
  }
}
