// A large number's rounding only excuses a miss if its channel has a part in forcing the pin.
import brownian { Channel, Pin, RandomPath, Settings }

// Lists the channels in another order. The first in it is the one that comes first.
fn reordered(settings: Settings, order: [Int]) -> Settings {
  matrix = settings.correlation else panic("there's a matrix")
  Settings {
    ..settings,
    channels: order.map(i => settings.channels[i]),
    correlation: order.map(i => order.map(j => matrix[i][j])),
    pins: settings.pins.map(pin => Pin {
      ..pin,
      channel: order.find(pin.channel) else panic("every channel is listed"),
    }),
  }
}

test "a channel near 1e14 doesn't excuse a conflict among three others, in any order" {
  var order: List<Int> = [0]
  for channel in 1..4 { order.insert(each(0..=channel), channel) }
  last = each(14.0, 15.0, 100.0)
  settings = Settings {
    seed: 1,
    end: 100,
    channels: List.filled(4, Channel {}),
    correlation: [
      [1.0, 0.6, -0.8, -0.28],
      [0.6, 1.0, 0.0, 0.6],
      [-0.8, 0.0, 1.0, 0.8],
      [-0.28, 0.6, 0.8, 1.0],
    ],
    pins: [
      Pin { tick: 0, value: 1e14 },
      Pin { tick: 100, value: 1e14 - 2.0 },
      Pin { tick: 100, channel: 1, value: 10.0 },
      Pin { tick: 100, channel: 2, value: 10.0 },
      Pin { tick: 100, channel: 3, value: last },
    ],
  }

  if last == 14.0 {
    expect RandomPath.new(reordered(settings, order)) succeeds
  } else {
    expect RandomPath.new(reordered(settings, order)) fails :unreachable_pin(_)
  }
}
