// A pin with large numbers is roughly rounded, and excuses a large miss in each pin that it helps
// to force. Two of those misses may add up to a conflict that it has no part in. So the pins of a
// tick are judged again without the largest, and so on down.
part of constraints

// Pins are left out together if the misses that they excuse are within this ratio.
const much_larger = 4.0

// A few close channels magnify the matrix's rounding more than they do among the rest, so a group
// gets this in place of `motion_tolerance`.
const group_tolerance = 1e-7

// A covariance this small, for each share in a mix, may be only the rounding of the matrix.
const rounded_covariance = 1e-9

// A pull is worked out to this share of all the motion that the pins call for.
const float_precision = 1e-14

// However large that is, it only counts for this share of the pull, or of one tick's motion.
const pull_precision = 1e-4

// Returns a pin that conflicts with others, though that's excused when they're all met together.
fn hidden_conflict(pins: [Unmet], whole: Meeting, matrix: [List<F64>], elapsed: F64) -> Pin? {
  proved require is_square(matrix, matrix.size)
  proved require are_fresh(pins, matrix.size) and whole.is_on(matrix.size)

  if whole.forced.is_empty() { return none }

  // A pin's offset and its rise must both pass, and with drift another pin may be largest in each.
  for by_rise in [false, true] {
    if by_rise and pins.all(pin => pin.demand.drift == 0.0) { break }

    var excuses = pins.map(pin => pin.excuse(by_rise))
    for _ in 0..pins.size {
      limit = (excuses.max() else break) / much_larger
      excuses.retain(excuse => excuse < limit)
      if excuses.size < 2 { break }
      group = meet(pins.filter(pin => pin.excuse(by_rise) < limit), matrix.size, elapsed)
      if group.forced.is_empty() { break }
      for forced in group.forced {
        demand = forced.excused(group.met, elapsed, group_tolerance)
        if demand.is_negligible() { continue }
        mix = forced.forced_by(group.met)
        is_explained = if pins.any(other => mix.follows(other, group, matrix)) {
          forced.is_within_pull(demand, whole)
        } else {
          forced.matches_pull(demand, whole)
        }

        if not is_explained { return forced.pin }
      }
    }
  }

  none
}

// Returns the most that a pin can excuse, for each share of it.
fn Unmet.excuse(self, by_rise: Bool) -> F64 {
  if by_rise {
    @demand.rise.tolerance + motion_tolerance * @demand.rise.amount.abs()
  } else {
    @demand.offset.tolerance + motion_tolerance * @demand.offset.amount.abs()
  }
}

// Says whether the mix really moves with another pin's channel. A tiny covariance doesn't count if
// it's only what rounding has left of larger correlations.
fn Forced.follows(self, other: Unmet, group: Meeting, matrix: [List<F64>]) -> Bool {
  proved require is_square(matrix, matrix.size) and other.is_after(0, matrix.size)
  proved require @is_on(matrix.size) and group.is_on(matrix.size)

  correlations = matrix[other.pin.channel]
  covariance = @mix.sum(((pin, share)) => share * correlations[pin.channel])
  involvement = @mix.sum(((pin, _)) => correlations[pin.channel].abs())

  // The rounding grows with the shares of the group's pins in both.
  weight = @mix.sum(((_, share)) => share.abs())
  other_weight =
    1.0 + group.units.sum(unit => dot(unit.direction, other.direction).abs() * unit.weight())
  rounding = min(rounded_covariance * weight * other_weight, involvement / 2.0)
  covariance.abs() > max(rounding, F64.epsilon() * weight)
}

// Says whether all the pins pull far enough on this channel's last motion to explain its miss.
fn Unmet.is_within_pull(self, excused: Demand, whole: Meeting) -> Bool {
  proved require whole.is_on(@direction.size)

  var demand = excused
  for unit in whole.units {
    pull = dot(@direction, unit.direction)
    demand = demand.less(unit.demand, pull).allowing_for(unit.demand, pull, 2.0 * pull.abs())
  }

  demand.is_negligible()
}

// A pull that's only rounding excuses nothing. But a path's own values show it, so a pin may be
// just where that takes its channel.
fn Unmet.matches_pull(self, demand: Demand, whole: Meeting) -> Bool {
  proved require whole.is_on(@direction.size)

  noise = float_precision * whole.units.sum(unit => unit.demand.offset.amount.abs())
  pull = whole.units.sum(unit => dot(@direction, unit.direction) * unit.demand.offset.amount)
  shift = if pull.abs() > noise { pull } else { 0.0 }
  doubt = min(noise, pull_precision * max(shift.abs(), 1.0))
  (demand.offset.amount - shift).abs() <= demand.offset.tolerance + doubt
    and (demand.rise.amount - demand.drift - shift).abs() <= demand.rise.tolerance + doubt
}
