// Settings for tests. Each has the seed 1, and a span from 0 to 100 unless it's given another end.
import brownian { Channel, Pin, Settings }

pub fn single(channel: Channel, take pins: List<Pin> = [], end: Int = 100) -> Settings {
  Settings { seed: 1, end, channels: [channel], pins }
}

// Each channel has no drift, and a volatility of 1.
pub fn correlated(
  take matrix: List<List<F64>>,
  take pins: List<Pin> = [],
  end: Int = 100,
) -> Settings {
  Settings {
    seed: 1,
    end,
    channels: List.filled(matrix.size, Channel {}),
    correlation: matrix,
    pins,
  }
}

// Pins the first channels to these values.
pub fn pins_at(tick: Int, values: [F64]) -> List<Pin> {
  List.filled_by(values.size, channel => Pin { tick, channel, value: values[channel] })
}

pub fn ending_at(values: [F64]) -> List<Pin> { pins_at(100, values) }

// The span ends a tick after the gap. Each leap is a channel's value then, and it's 0 until then.
pub fn leaping(take matrix: List<List<F64>>, gap: Int, leaps: [(Int, F64)]) -> Settings {
  before = leaps.map(((channel, _)) => Pin { tick: gap, channel, value: 0.0 })
  after = leaps.map(((channel, value)) => Pin { tick: gap + 1, channel, value })
  correlated(matrix, before + after, end: gap + 1)
}
