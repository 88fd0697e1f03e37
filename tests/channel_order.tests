// A matrix can be nearly singular though each channel has plenty of motion beyond those before it.
// It's then the first channel that the others determine, and the last ones must stay distinct.
import brownian { Channel, Pin, RandomPath, Settings }
import ./statistics { mean }

// Each channel leans away from all those before it.
fn cascade(count: Size, first: F64, decay: F64) -> Settings {
  Settings {
    seed: 1,
    end: 1_000_000,
    channels: List.filled(count, Channel {}),
    correlation: List.filled_by(count, i => List.filled_by(count, j => {
      if i == j { 1.0 } else { 1.0 - first * decay.powi(min(i, j)) }
    })),
  }
}

fn at_end(channel: Int, value: F64) -> Pin { Pin { tick: 1_000_000, channel, value } }

test "the last two of 24 channels move apart as their correlation says" {
  set_time_limit(120s)
  settings = cascade(24, 1.5, 0.75)
  gaps = List.filled_by(2000, i => {
    var path = RandomPath.new(Settings { ..settings, seed: u64(i + 1) })
    values = path.values(path.end)
    values[23] - values[22]
  })

  expect mean(gaps.map(gap => gap * gap)).sqrt().is_near(73.2, 5.0)
}

test "they can be pinned apart, and so can the last two of 100" {
  (count, first, decay) = each((24, 1.5, 0.75), (100, 1.13, 0.9831))
  pins: List<Pin> = [at_end(count - 2, 0.0), at_end(count - 1, 1.0)]
  expect RandomPath.new(Settings { ..cascade(count, first, decay), pins }) succeeds
}
