// Finds the first tick that reaches a limit. It goes through the pieces in order, and splits only
// those in which a limit could be reached.
import ./bridge { Motion }
import ./ceiling { Side, ceiling }
import ./outline { Outline }
import ./point { Point }
import ./route { Route }
import ./tree { Piece, Tree, is_bounded }

pub data Limit { channel: Int = 0, level: F64, side: Side }

pub fn Limit.at_or_above(level: F64, channel: Int = 0) -> Limit {
  Limit { channel, level, side: :at_or_above }
}

pub fn Limit.at_or_below(level: F64, channel: Int = 0) -> Limit {
  Limit { channel, level, side: :at_or_below }
}

// The position is that of the limit in the caller's list, and the value is its channel's.
pub data Hit { tick: Int, position: Int, value: F64 }

pub fn first(edit tree: Tree, route: Route, limits: [Limit]) -> Hit? {
  proved require tree.outline.start() <= route.low() and route.high() <= tree.outline.last_tick()
  proved require fit(limits, tree.outline.motion.volatilities.size)

  claim identical(tree.outline, old tree.outline)
  claim if result is some(hit) { route.has(hit.tick) and hit.is_on(tree.outline, limits) }
  claim if is_bounded(tree.outline) {
    if result is some(hit) {
      is_clear_before(hit.tick, tree.outline, route, limits)
    } else {
      is_clear_through(route.to, tree.outline, route, limits)
    }
  }

  if hit_at(tree.find(route.from), limits) is some(hit) { return hit }

  // A program that imports this package needs this step, to repeat the proof.
  prove is_clear(route.from, tree.outline, limits)
  if route.from == route.to { return none }

  (low, high) = route.gaps(tree.outline)
  for passed in 0..high - low + 1 {
    invariant if is_bounded(tree.outline) {
      near = tree.outline.anchor(if route.is_forward() { low + passed - 1 } else { high - passed })
      is_clear_through(near.tick, tree.outline, route, limits)
    }

    gap = tree.gap(if route.is_forward() { low + passed } else { high - passed })
    if first_in(edit tree, gap, route, limits) is some(hit) { return hit }
  }

  none
}

// Searches all of a gap but its near end.
fn first_in(edit tree: Tree, take gap: Piece, route: Route, limits: [Limit]) -> Hit? {
  proved require gap.is_of(tree.outline) and fit(limits, tree.outline.motion.volatilities.size)
  proved require if is_bounded(tree.outline) {
    is_clear_through(route.near_end(gap).tick, tree.outline, route, limits)
  }

  spec end = route.far_end(old gap).tick

  claim identical(tree.outline, old tree.outline)
  claim if result is some(hit) { route.has(hit.tick) and hit.is_on(tree.outline, limits) }
  claim if is_bounded(tree.outline) {
    if result is some(hit) {
      is_clear_before(hit.tick, tree.outline, route, limits)
    } else {
      is_clear_through(end, tree.outline, route, limits)
    }
  }

  spec var now = route.near_end(gap).tick
  var ahead: List<Piece> = [gap]  // The nearest piece is the last.
  while ahead.pop() is some(piece) {
    decreases (
      (end - now).abs(),
      if ahead.last() is some(next) { next.right.tick - next.left.tick } else { 0 },
    )
    invariant identical(tree.outline, old tree.outline)
    invariant every waiting in ahead { waiting.is_of(tree.outline) }

    // The pieces lead from now to the gap's far end, with nothing between them.
    invariant now == if ahead.last() is some(next) { route.near_end(next).tick } else { end }
    invariant every i, waiting in ahead {
      route.far_end(waiting).tick == if i == 0 { end } else { route.near_end(ahead[i - 1]).tick }
    }

    invariant every waiting in ahead { not route.meets_first(end, route.far_end(waiting).tick) }
    invariant if is_bounded(tree.outline) { is_clear_through(now, tree.outline, route, limits) }

    if route.enters(piece)
        and limits.any(limit => limit.is_possible_in(piece, tree.outline.motion)) {
      (earlier, later) = tree.halves(piece)
      (nearer, farther) = if route.is_forward() { (earlier, later) } else { (later, earlier) }
      ahead.push(farther)
      ahead.push(nearer)
    } else {
      proof skipping_is_safe(piece, tree.outline, limits)
      point = route.far_end(piece)
      if route.has(point.tick) and hit_at(point, limits) is some(hit) { return hit }
      spec now = point.tick
    }
  }

  none
}

fn hit_at(point: Point, limits: [Limit]) -> Hit? {
  proved require fit(limits, point.values.size)

  position = try limits.find_where(limit => limit.is_reached_at(point))
  Hit { tick: point.tick, position, value: point.values[limits[position].channel] }
}

fn Limit.is_reached_at(self, point: Point) -> Bool {
  proved require 0 <= @channel < point.values.size

  @side.height(point.values[@channel]) >= @side.height(@level)
}

fn Limit.is_possible_in(self, piece: Piece, motion: Motion) -> Bool {
  proved require 0 <= @channel < motion.volatilities.size and piece.left.tick <= piece.right.tick
  proved require @channel < piece.left.values.size and @channel < piece.right.values.size

  ceiling(motion, piece.left, piece.right, @channel, @side) >= @side.height(@level)
}

spec fn fit(limits: [Limit], channel_count: Int) -> Bool {
  every limit in limits { 0 <= limit.channel < channel_count }
}

// The hit is what reading the path at its tick would give.
spec fn Hit.is_on(self, outline: Outline, limits: [Limit]) -> Bool {
  require fit(limits, outline.motion.volatilities.size)

  point = outline.point_at(@tick)
  0 <= @position < limits.size
    and limits[@position].is_reached_at(point)
    and identical(@value, point.values[limits[@position].channel])
    and every earlier in 0..@position { not limits[earlier].is_reached_at(point) }
}

// No limit is reached at this tick.
spec fn is_clear(tick: Int, outline: Outline, limits: [Limit]) -> Bool {
  require fit(limits, outline.motion.volatilities.size)

  every limit in limits { not limit.is_reached_at(outline.point_at(tick)) }
}

spec fn is_clear_before(end: Int, outline: Outline, route: Route, limits: [Limit]) -> Bool {
  require fit(limits, outline.motion.volatilities.size)

  every tick: Int {
    if route.has(tick) and (if route.is_forward() { tick < end } else { tick > end }) {
      is_clear(tick, outline, limits)
    }
  }
}

spec fn is_clear_through(end: Int, outline: Outline, route: Route, limits: [Limit]) -> Bool {
  require fit(limits, outline.motion.volatilities.size)

  every tick: Int {
    if route.has(tick) and (if route.is_forward() { tick <= end } else { tick >= end }) {
      is_clear(tick, outline, limits)
    }
  }
}

proof fn skipping_is_safe(piece: Piece, outline: Outline, limits: [Limit]) {
  require piece.is_of(outline) and fit(limits, outline.motion.volatilities.size)

  claim if is_bounded(outline)
      and not limits.any(limit => limit.is_possible_in(piece, outline.motion)) {
    every tick in piece.left.tick + 1..piece.right.tick { is_clear(tick, outline, limits) }
  }
}
