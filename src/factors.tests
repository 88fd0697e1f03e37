import math { dot }
import ./real { Wide }
import ../tests/statistics { expect_covariance, expect_normal }

fn free(tick: Int) -> Stop<F64> { Stop { tick, constraints: [] } }

fn fixed(tick: Int, take direction: List<F64>, value: F64) -> Stop<F64> {
  Stop { tick, constraints: [Constraint { direction, value }] }
}

// Returns one factor at one stop, for many seeds.
fn across_seeds(stops: [Stop<F64>], position: Size, factor: Size) -> List<F64> {
  List.filled_by(2000, seed => draw(u64(seed), 2, 0, stops)[position][factor])
}

expect draw<F64>(1, 2, 0, []).is_empty()

test "without constraints, the factors are independent Brownian motions" {
  stops = [free(3), free(10)]
  early = across_seeds(stops, 0, 0)
  expect_normal(early, 0.0, 3.0)
  expect_covariance(early, across_seeds(stops, 1, 0), 3.0)
  expect_covariance(early, across_seeds(stops, 1, 1), 0.0)
}

test "a constraint makes a bridge before it, and a fresh start after it" {
  stops = [free(2), fixed(10, [1.0, 0.0], 5.0), free(14)]
  expect_normal(across_seeds(stops, 0, 0), 1.0, 1.6)
  expect_normal(across_seeds(stops, 2, 0), 5.0, 4.0)
  expect_normal(across_seeds(stops, 1, 1), 0.0, 10.0)
}

test "the factors that are drawn meet every constraint" (seed: u64, steps: List<(u32, i8, i8)>) {
  var stops = List<Stop<F64>>(), tick = 0
  for (gap, angle, value) in steps {
    tick += 1 + Int(gap)
    stops.push(fixed(tick, [F64(angle).cos(), F64(angle).sin()], F64(value)))
  }

  for position, factors in draw(seed, 2, 0, stops) {
    constraint = stops[position].constraints[0]
    expect dot(constraint.direction, factors).is_near(constraint.value, 1e-6)
  }
}

test "stops that are one tick apart keep their detail after a huge gap" {
  far = 1 << 62
  stops = [fixed(far, [0.6, 0.8], 0.0), fixed(far + 1, [1.0, 0.0], 0.0)]

  // The first factor was within one tick's motion of zero, and the second balances it.
  expect_normal(across_seeds(stops, 0, 0), 0.0, 1.0)
  expect_normal(across_seeds(stops, 1, 1), 0.0, 1.0 + 0.75 * 0.75)
}

test "wide numbers give the same draw, and keep it beside a constraint of 1e20" (seed: u64) {
  narrow = draw(seed, 2, 0, [fixed(10, [0.6, 0.8], 0.0), free(14)])
  (direction, far) = ([0.6, 0.8].map(Wide.of), Wide.of(1e20))
  stops: List<Stop<Wide>> = [
    Stop { tick: 10, constraints: [Constraint { direction, value: far }] },
    Stop { tick: 14, constraints: [] },
  ]

  shift = far.over(Wide.dot(direction, direction))
  for position, factors in draw(seed, 2, 0, stops) {
    for i, factor in factors {
      expect factor.minus(direction[i].times(shift)).rounded().is_near(narrow[position][i], 1e-10)
    }
  }
}
