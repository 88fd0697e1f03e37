// The part of a path that's drawn when it's made, and that fixes its value at every tick.
import ./anchors { check_drawn, draw_anchors, is_met }
import ./bridge { Motion }
import ./conflicts
import ./correlation
import ./halving { halvings, halvings_grow }
import ./pins { Trend }
import ./point { Point, is_rising }
import ./run_on { RunOn }
import ./setup { Settings, SetupError }

// The anchors are the points that all splits start from. There's one at each end of the span and at
// each tick that has a pin. A path that runs on past its end has one more, at the largest tick.
// They're private so that a query has to read them through `anchor`, whose calls its claims count.
pub type Outline {
  pub readonly motion: Motion,
  anchors: List<Point>,
  end_position: Size,
  pub readonly run_on: RunOn?,
}
  where end_position < anchors.size <= end_position + 2
    and anchors.all(anchor => anchor.values.size == motion.volatilities.size)
  claim is_rising(@anchors)
  claim if @run_on is some(past) { past.end.tick == @anchors[@end_position].tick }
  claim @motion.volatilities.all(volatility => volatility.is_finite() and volatility >= 0.0)

pub fn Outline.new(settings: Settings) -> Outline fails SetupError {
  claim if succeeds {
    result.start() == settings.start and result.end() == settings.end
  }

  claim if succeeds { result.last_tick() == settings.last_tick() }
  claim if succeeds { result.motion.volatilities.size == settings.channels.size }
  claim if succeeds {
    every pin in settings.pins { is_met(pin, result.anchors) and result.is_given(pin.tick) }
  }

  claim if succeeds and settings.end < settings.last_tick() and result.is_given(settings.end) {
    settings.pins.any(pin => pin.tick == settings.end)
  }

  claim if succeeds { settings.is_in_range() and pins.agree(settings.pins) }
  claim if succeeds { conflicts.are_each_in_reach(settings, Trend.new(settings)) }
  claim if succeeds { conflicts.are_in_step(settings, Trend.new(settings)) }
  claim if fails :conflicting_pins(_, _) { not pins.agree(settings.pins) }
  claim if fails and settings.is_ordinary() and pins.agree(settings.pins) {
    check_drawn failed _ or (settings.correlation is not none and correlation.loadings failed _)
  }

  settings.validate()
  pins.check_agreement(settings.pins)

  // allow(slow-guard): testing each row's size costs less than building the rows.
  motion = Motion {
    seed: settings.seed,
    volatilities: settings.channels.map(channel => channel.volatility),
    loadings: correlation.loadings(settings.correlation, settings.channels.size),
  }

  trend = Trend.new(settings)
  conflicts.check_each(settings, trend)
  conflicts.check_lockstep(settings, trend)

  // The span is drawn first and by itself, so that running on can't change it.
  anchors = draw_anchors(settings, trend, motion)

  // allow(slow-guard): testing each anchor's size costs less than drawing the anchors.
  var outline = Outline { end_position: anchors.size - 1, anchors, motion, run_on: none }
  if settings.end < settings.last_tick() { outline.add_run_on(settings) }
  outline
}

fn Outline.add_run_on(edit self, settings: Settings) {
  proved require @anchors.size == @end_position + 1 and @end() < settings.last_tick()
  proved require settings.channels.size == @motion.volatilities.size

  past = RunOn {
    end: @anchors[@end_position],
    is_end_pinned: settings.pins.any(pin => pin.tick == settings.end),
    channels: settings.channels,
  }

  @anchors.push(@motion.last_point(past))
  @run_on = past
}

pub fn Outline.start(self) -> Int { @anchors[0].tick }
pub fn Outline.end(self) -> Int { @anchors[@end_position].tick }
pub fn Outline.last_tick(self) -> Int { @anchors[@anchors.size - 1].tick }

fn Outline.passes_free_end(self) -> Bool { @run_on is some(past) and not past.is_end_pinned }

pub fn Outline.anchor(self, position: Size) -> read Point {
  require position < @anchors.size

  @anchors[position]
}

// Returns the position of the first anchor that's at or after a tick, by binary search.
pub fn Outline.first_anchor_from(self, tick: Int) -> Size {
  proved require tick <= @last_tick()

  claim result < @anchors.size
  claim every position, anchor in @anchors { (anchor.tick < tick) == (position < result) }
  claim Outline.anchor.calls.size <= @depth() + 1

  if tick > @end() { return @end_position + 1 }

  proof search_is_shallow(self)
  var low = 0, high: Int = @end_position
  while low < high {
    decreases high - low

    // The answer is from low to high.
    invariant (low == 0 or @anchors[low - 1].tick < tick) and tick <= @anchors[high].tick
    invariant Outline.anchor.calls.size + halvings(high - low + 1) <= halvings(@end_position + 1)

    probe = low + (high - low) / 2
    proof halvings_grow(high - probe, probe - low + 1)
    if @anchor(probe).tick < tick { low = probe + 1 } else { high = probe }
  }

  low
}

// Returns the anchors of the pinned ticks that are strictly between two ticks.
pub fn Outline.anchors_between(self, from: Int, to: Int) -> [Point] {
  proved require from <= to <= @last_tick()

  claim Outline.anchor.calls.size <= 2 * @depth() + 2
  claim every anchor in result { from < anchor.tick < to and @is_given(anchor.tick) }
  claim every anchor in @anchors {
    if from < anchor.tick < to and @is_given(anchor.tick) {
      any kept in result { identical(kept, anchor) }
    }
  }

  claim result.all(anchor => anchor.values.size == @motion.volatilities.size)

  until = if @passes_free_end() { min(to, @end()) } else { to }
  if from >= until { return @anchors[..0] }
  @anchors[@first_anchor_from(from + 1)..@first_anchor_from(until)]
}

// The base-2 logarithm of the span's length, rounded up.
pub spec fn Outline.depth(self) -> Int { halvings(@end() - @start()) }

// For a tick past the end, the span counts as reaching the last tick.
pub spec fn Outline.depth_at(self, tick: Int) -> Int {
  claim result >= @depth() by { halvings_grow(@end() - @start(), @last_tick() - @start()) }

  if tick <= @end() { @depth() } else { halvings(@last_tick() - @start()) }
}

pub spec fn Outline.anchor_count(self) -> Int { @anchors.size }

// A crossing chance that passes this tick takes its values as given. That's so at every anchor but
// an end that has no pin, on a path that runs on.
pub spec fn Outline.is_given(self, tick: Int) -> Bool {
  not (@passes_free_end() and tick == @end()) and any anchor in @anchors { anchor.tick == tick }
}

// There's at most one anchor for each tick.
proof fn search_is_shallow(outline: Outline) {
  claim halvings(outline.end_position + 1) <= outline.depth() + 1

  prove every i in 0..outline.anchors.size { outline.start() + i <= outline.anchors[i].tick }

  spec length = outline.end() - outline.start()
  halvings_grow(outline.end_position + 1, length + 1)
  if length >= 1 { halvings_grow((length + 2) / 2, length) }
}

// Defines the path's point at a tick. It depends on nothing but the outline.
pub spec fn Outline.point_at(self, tick: Int) -> Point {
  claim result.values.size == @motion.volatilities.size

  next = @anchors.find_where(anchor => anchor.tick >= tick) else return @anchors[@anchors.size - 1]
  if next == 0 { @anchors[0] } else { @point_between(@anchors[next - 1], @anchors[next], tick) }
}

// Defines the point at a tick inside a piece, by plain recursion with no cache.
pub spec fn Outline.point_between(self, left: Point, right: Point, tick: Int) -> Point {
  require left.values.size == @motion.volatilities.size
  require right.values.size == @motion.volatilities.size
  decreases max(right.tick - left.tick, 0)

  claim result.values.size == @motion.volatilities.size

  if tick >= right.tick { return right }
  if tick <= left.tick { return left }
  point = @motion.split(left, right, @run_on)
  if tick <= point.tick {
    @point_between(left, point, tick)
  } else {
    @point_between(point, right, tick)
  }
}

// The two have the same motion, and the same anchors up to the end.
pub spec fn Outline.has_span_of(self, other: Outline) -> Bool {
  identical(@motion, other.motion)
    and @end_position == other.end_position
    and every i in 0..@end_position + 1 { identical(@anchors[i], other.anchors[i]) }
}

pub proof fn running_on_keeps_span(settings: Settings) {
  claim if Outline.new(settings) returns one
      and Outline.new(Settings { ..settings, runs_on: false }) returns other {
    one.has_span_of(other)
  }
}

pub proof fn span_decides_points(one: Outline, other: Outline) {
  require one.has_span_of(other)

  claim every tick: Int {
    if tick <= one.end() { identical(one.point_at(tick), other.point_at(tick)) }
  }

  prove every next in 1..one.end_position + 1 {
    are_split_alike(one, other, one.anchors[next - 1], one.anchors[next])
  } by {
    span_decides_piece(one, other, one.anchors[next - 1], one.anchors[next])
  }
}

// Running on only changes a split that's past the end.
proof fn span_decides_piece(one: Outline, other: Outline, left: Point, right: Point) {
  require one.has_span_of(other) and right.tick <= one.end()
  require left.values.size == right.values.size == one.motion.volatilities.size
  decreases max(right.tick - left.tick, 0)

  claim are_split_alike(one, other, left, right)

  if left.tick + 1 < right.tick {
    spec point = one.motion.split(left, right, one.run_on)
    prove identical(point, other.motion.split(left, right, other.run_on))
    span_decides_piece(one, other, left, point)
    span_decides_piece(one, other, point, right)
  }
}

spec fn are_split_alike(one: Outline, other: Outline, left: Point, right: Point) -> Bool {
  require one.has_span_of(other)
  require left.values.size == right.values.size == one.motion.volatilities.size

  every tick: Int {
    identical(one.point_between(left, right, tick), other.point_between(left, right, tick))
  }
}

pub proof fn span_decides_pins(one: Outline, other: Outline, from: Int, to: Int) {
  require one.has_span_of(other) and from <= to <= one.end()

  claim identical(one.anchors_between(from, to), other.anchors_between(from, to))
}
