// The part of a path that's past its end. It's one more piece, from the end to the largest tick.
import ./point { Point, distance }
import ./setup { Channel }

pub data RunOn { end: Point, is_end_pinned: Bool, channels: List<Channel> }
  where end.values.size == channels.size

// Returns where its drift alone takes a channel. The last point and the lines both come from this,
// so they're rounded alike, and no line passes its last value. Searches rely on that.
pub fn RunOn.expected(self, tick: Int, channel: Size) -> F64 {
  proved require @end.tick <= tick and channel < @channels.size

  @end.values[channel] + @channels[channel].drift * F64(distance(@end.tick, tick))
}

// Returns a channel's value if it has no volatility and the tick is past the end. Splitting such a
// line would hand down the rounding of its huge value at the largest tick.
pub fn RunOn.line_value(self, tick: Int, channel: Size) -> F64? {
  if @end.tick < tick and @channels.get(channel) is some(line) and line.volatility == 0.0 {
    @expected(tick, channel)
  } else {
    none
  }
}
