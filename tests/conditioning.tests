// Compares pinned paths with the textbook way of conditioning a normal distribution, which works on
// one dense covariance matrix and shares no code with the package.
import brownian { Channel, Pin, RandomPath, Settings }
import ./sampling { Sampling }
import ./statistics { expect_covariance, expect_mean }

// Variable `(tick - 1) * channels + channel` is that channel's value at that tick.
type Model { means: List<F64>, covariances: List<List<F64>> }

// The span must start at 0, and have no pin there.
fn Model.new(settings: Settings, correlation: [List<F64>]) -> Model {
  channels = settings.channels
  places =
    List.filled_by(settings.end * channels.size, i => (i / channels.size + 1, i % channels.size))
  var model = Model {
    means: places.map(((tick, a)) => channels[a].drift * F64(tick)),
    covariances: places.map(
      ((s, a)) => places.map(
        ((t, b)) => F64(min(s, t)) * channels[a].volatility * channels[b].volatility
          * correlation[a][b]
      )
    ),
  }

  for pin in settings.pins {
    model.condition((pin.tick - 1) * channels.size + pin.channel, pin.value)
  }

  model
}

fn Model.condition(edit self, known: Int, value: F64) {
  row = copy @covariances[known]
  surprise = value - @means[known]
  for i in 0..row.size {
    @means[i] += row[i] / row[known] * surprise
    for j in 0..row.size { @covariances[i][j] -= row[i] * row[j] / row[known] }
  }
}

test "pins on some channels give every tick of every channel its conditional distribution" {
  correlation: List<List<F64>> = [[1.0, 0.7, -0.4], [0.7, 1.0, 0.2], [-0.4, 0.2, 1.0]]
  settings = Settings {
    seed: 0,
    end: 9,
    channels: [
      Channel { drift: 1.0 },
      Channel { volatility: 2.0 },
      Channel { drift: -0.5, volatility: 0.5 },
    ],
    correlation,
    pins: [
      Pin { tick: 6, channel: 2, value: -1.0 },
      Pin { tick: 3, channel: 0, value: -2.0 },
      Pin { tick: 6, channel: 1, value: 4.0 },
      Pin { tick: 7, channel: 0, value: 9.0 },
    ],
  }

  samples = Sampling { first_seed: 0, count: 3000 }.results(settings, path => {
    List.filled_by(9, i => path.values(i + 1)).flat_map(values => values)
  })

  model = Model.new(settings, correlation)
  variables = List.filled_by(model.means.size, i => samples.map(sample => sample[i]))
  unpinned = List.filled_by(variables.size, i => i).filter(i => model.covariances[i][i] > 1e-9)
  expect unpinned.size == 27 - 4
  for i in unpinned {
    expect_mean(variables[i], model.means[i])
    for j in unpinned.filter(other => other <= i) {
      expect_covariance(variables[i], variables[j], model.covariances[i][j])
    }
  }
}
