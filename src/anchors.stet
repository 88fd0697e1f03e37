// The anchors are the points that are drawn when a path is made, and that all splits start from.
import ./bridge { Motion, Point, distance }
import ./noise
import ./setup { Settings, SetupError }

// An F64 reaches 1.8e308. The rest is room for the path to wander between its anchors, which is at
// most a few dozen standard deviations, and for the difference of two values.
const max_magnitude = 1e300

// Returns the points at the ends of the span, in order.
pub fn draw(settings: Settings, motion: Motion) -> List<Point> fails SetupError {
  channels = settings.channels
  var anchors: List<Point> = [Point { tick: settings.start, values: channels.map(_ => 0.0) }]
  if settings.end > settings.start {
    elapsed = F64(distance(settings.start, settings.end))
    normals = noise.normals(settings.seed, settings.end, channels.size)
    values = List.filled_by(
      channels.size,
      i => channels[i].drift * elapsed + elapsed.sqrt() * motion.channel_move(i, normals),
    )

    anchors.push(Point { tick: settings.end, values })
  }

  check_magnitudes(settings, anchors)
  anchors
}

fn check_magnitudes(settings: Settings, anchors: [Point]) fails SetupError {
  length = F64(distance(settings.start, settings.end))
  for position, channel in settings.channels {
    fits = channel.volatility * length.sqrt() <= max_magnitude
      and anchors.all(anchor => anchor.values[position].abs() <= max_magnitude)

    if not fits { fail :too_large(position) }
  }
}
