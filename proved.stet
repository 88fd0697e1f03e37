// The package's rules about several calls. This file is only here for its proofs, and the package's
// users can't import it.
import ./brownian { Limit, Pin, RandomPath, Settings }
import ./src/demand { Target }
import ./src/harm
import ./src/outline { running_on_keeps_span, span_decides_pins, span_decides_points }
import ./src/pins { Trend }

pub type Call =
  | values(Int)
  | value(Int, Int)
  | increments(Int, Int)
  | increment(Int, Int, Int)
  | crossing_chance(Int, Int, F64, Int)
  | first_hit(Int, Int, List<Limit>)
  | highest(Int, Int, Int)
  | lowest(Int, Int, Int)
  | forget

// Everything that decides what a path's cache holds.
pub data History { cache_size: Size, calls: List<Call> }

// Two paths with the same settings give the same bits at a tick, whatever each has been through.
pub fn values_ignore_history(
  settings: Settings,
  a: History,
  b: History,
  tick: Int,
) -> ProofOnly<Bool> {
  claim if succeeds { result }

  var one = path_after(settings, a), other = path_after(settings, b)
  (first, second) = (one.values(tick), other.values(tick))
  proof_only(identical(first, second))
}

// The same is true of a crossing chance.
pub fn chances_ignore_history(
  settings: Settings,
  a: History,
  b: History,
  from: Int,
  to: Int,
  threshold: F64,
  channel: Int,
) -> ProofOnly<Bool> {
  claim if succeeds { result }

  var one = path_after(settings, a), other = path_after(settings, b)
  first = one.crossing_chance(from, to, threshold, channel)
  second = other.crossing_chance(from, to, threshold, channel)
  proof_only(identical(first, second))
}

// And of a search for limits, given that the path keeps to the bound that searches rely on.
pub fn hits_ignore_history(
  settings: Settings,
  a: History,
  b: History,
  from: Int,
  to: Int,
  limits: [Limit],
) -> ProofOnly<Bool> {
  claim if succeeds { result }

  var one = path_after(settings, a), other = path_after(settings, b)
  (first, second) = (one.first_hit(from, to, limits), other.first_hit(from, to, limits))
  prove if first is some(hit) { other.reaches(limits[hit.position], hit.tick) }
  prove if second is some(hit) { one.reaches(limits[hit.position], hit.tick) }
  prove if one.is_bounded() { other.is_bounded() }
  prove if one.is_bounded() and first is some(x) and second is some(y) { x.tick == y.tick }
  proof_only(not one.is_bounded() or identical(first, second))
}

// And of the highest and lowest values, given the same.
pub fn extremes_ignore_history(
  settings: Settings,
  a: History,
  b: History,
  from: Int,
  to: Int,
  channel: Int,
) -> ProofOnly<Bool> {
  claim if succeeds { result }

  var one = path_after(settings, a), other = path_after(settings, b)
  first = (one.highest(from, to, channel), one.lowest(from, to, channel))
  second = (other.highest(from, to, channel), other.lowest(from, to, channel))
  proof_only(not one.is_bounded() or identical(first, second))
}

// Whether a path runs on changes no value within its span, whatever it's been asked.
pub fn running_on_keeps_values(settings: Settings, history: History, tick: Int) -> ProofOnly<Bool> {
  claim if succeeds { result }

  var (path, ending) = with_ending_twin(settings, history)
  (first, second) = (path.values(tick), ending.values(tick))
  proof_only(identical(first, second))
}

// Nor does it change a crossing chance there.
pub fn running_on_keeps_chances(
  settings: Settings,
  history: History,
  from: Int,
  to: Int,
  threshold: F64,
  channel: Int,
) -> ProofOnly<Bool> {
  claim if succeeds { result }

  var (path, ending) = with_ending_twin(settings, history)
  first = path.crossing_chance(from, to, threshold, channel)
  second = ending.crossing_chance(from, to, threshold, channel)
  proof span_decides_pins(path.outline(), ending.outline(), min(from, to), max(from, to))
  proof_only(identical(first, second))
}

// Or a search for limits, given that both paths keep to the bound that searches rely on.
pub fn running_on_keeps_hits(
  settings: Settings,
  history: History,
  from: Int,
  to: Int,
  limits: [Limit],
) -> ProofOnly<Bool> {
  claim if succeeds { result }

  var (path, ending) = with_ending_twin(settings, history)
  (first, second) = (path.first_hit(from, to, limits), ending.first_hit(from, to, limits))
  spec are_bounded = path.is_bounded() and ending.is_bounded()
  prove if first is some(hit) { ending.reaches(limits[hit.position], hit.tick) }
  proof_only(not are_bounded or identical(first, second))
}

// Or the highest and lowest values, given the same.
pub fn running_on_keeps_extremes(
  settings: Settings,
  history: History,
  from: Int,
  to: Int,
  channel: Int,
) -> ProofOnly<Bool> {
  claim if succeeds { result }

  var (path, ending) = with_ending_twin(settings, history)
  first = (path.highest(from, to, channel), path.lowest(from, to, channel))
  second = (ending.highest(from, to, channel), ending.lowest(from, to, channel))
  proof_only(not (path.is_bounded() and ending.is_bounded()) or identical(first, second))
}

// Returns a path, and a new one whose settings are the same except that it doesn't run on.
fn with_ending_twin(settings: Settings, history: History) -> (RandomPath, RandomPath) {
  claim if succeeds { result.0.outline().has_span_of(result.1.outline()) }
  claim if succeeds { result.1.outline().last_tick() == result.1.end }
  claim if succeeds {
    every tick: Int {
      if tick <= result.1.end {
        identical(result.0.outline().point_at(tick), result.1.outline().point_at(tick))
      }
    }
  }

  path = path_after(settings, history)
  ending = RandomPath.new(Settings { ..settings, runs_on: false })
  proof running_on_keeps_span(settings)
  proof span_decides_points(path.outline(), ending.outline())
  (path, ending)
}

// If a path is accepted, asking for a pinned value succeeds and gives exactly that value.
pub fn pin_is_met(settings: Settings, history: History, position: Size) -> Bool {
  require position < settings.pins.size

  claim if succeeds { result }

  var path = path_after(settings, history)
  pin = settings.pins[position]
  value = path.value(pin.tick, pin.channel) catch _ { return false }
  value == pin.value
}

// A crossing is certain if the threshold is from one end's value to that of a pin between the ends.
pub fn pin_shows_crossing(
  settings: Settings,
  history: History,
  position: Size,
  from: Int,
  to: Int,
  threshold: F64,
) -> Bool {
  require position < settings.pins.size

  claim if succeeds { result }

  var path = path_after(settings, history)
  pin = settings.pins[position]
  first = path.value(from, pin.channel)
  is_shown = min(from, to) <= pin.tick <= max(from, to)
    and (first <= threshold <= pin.value or pin.value <= threshold <= first)
  not is_shown or path.crossing_chance(from, to, threshold, pin.channel) == 1.0
}

fn path_after(settings: Settings, history: History) -> RandomPath {
  var path = RandomPath.new(settings, history.cache_size)
  spec original = path
  for call in history.calls {
    invariant path.is_same_path(original)

    make_call(edit path, call) catch _ {}  // A refused query is part of a history too.
  }

  path
}

fn make_call(edit path: RandomPath, call: Call) {
  match call {
    :values(tick) => _ = path.values(tick)
    :value(tick, channel) => _ = path.value(tick, channel)
    :increments(from, to) => _ = path.increments(from, to)
    :increment(from, to, channel) => _ = path.increment(from, to, channel)
    :crossing_chance(from, to, threshold, channel) =>
      _ = path.crossing_chance(from, to, threshold, channel)
    :first_hit(from, to, limits) => _ = path.first_hit(from, to, limits)
    :highest(from, to, channel) => _ = path.highest(from, to, channel)
    :lowest(from, to, channel) => _ = path.lowest(from, to, channel)
    :forget => path.forget()
  }
}

// No accepted pin takes a channel with no volatility off its line.
pub proof fn stray_pin_is_refused(settings: Settings, position: Size) {
  require settings.is_in_range() and position < settings.pins.size

  spec pin = settings.pins[position]
  spec target = Trend.new(settings).target(pin)

  claim describes(target, pin, settings)
  claim if RandomPath.new(settings) returns _ { not harm.leaves_line(target) }

  if harm.leaves_line(target) { harm.leaving_is_noticed(target) }
}

// No two accepted pins pull perfectly correlated channels apart, whatever else is pinned.
pub proof fn parted_pins_are_refused(settings: Settings, first: Size, second: Size, sign: F64) {
  require settings.is_in_range() and first < settings.pins.size and second < settings.pins.size

  spec (a, b) = (settings.pins[first], settings.pins[second])
  spec (leader, follower) = (Trend.new(settings).target(a), Trend.new(settings).target(b))

  require a.tick == b.tick and a.channel < b.channel
  require identical(settings.correlation_of(b.channel, a.channel), some(sign))

  claim describes(leader, a, settings) and describes(follower, b, settings)
  claim if RandomPath.new(settings) returns _ { not harm.break_step(leader, follower, sign) }

  if harm.break_step(leader, follower, sign) { harm.breaking_is_noticed(leader, follower, sign) }
}

// The numbers that a pin is judged by are the user's own.
spec fn describes(target: Target, pin: Pin, settings: Settings) -> Bool {
  settings.channels.get(pin.channel) is some(channel)
    and target.value == pin.value
    and settings.starts_at(pin.channel, target.origin)
    and identical(target.drift, channel.drift)
    and identical(target.volatility, channel.volatility)
    and pin.tick >= settings.start
    and identical(target.elapsed, F64(u64(pin.tick - settings.start)))
}
