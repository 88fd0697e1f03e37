// A matrix can be nearly singular though each channel has plenty of motion beyond those before it.
// It's then the first channel that the others determine, and the last ones must stay distinct.
import brownian { Channel, Pin, RandomPath, Settings }
import math { dot }
import random
import ./matrices { cascade, covariances, expect_entries_near, to_ten_decimals }
import ./sampling { Sampling }
import ./settings { correlated }
import ./statistics { mean }
import ../src/correlation { loadings }

const end = 1_000_000

fn at_end(channel: Int, value: F64) -> Pin { Pin { tick: end, channel, value } }

test "the last two of 24 channels move apart as their correlation says" {
  set_time_limit(120s)
  settings = correlated(cascade(24, 1.5, 0.75), end: end)
  gaps = Sampling { first_seed: 1, count: 2000 }.results(settings, path => {
    values = path.values(path.end)
    values[23] - values[22]
  })

  expect mean(gaps.map(gap => gap * gap)).sqrt().is_near(73.2, 5.0)
}

// So many channels take too long to set up for thousands of seeds.
test "the last two of 100 channels move apart as their correlation says" {
  weights = loadings(cascade(100, 1.13, 0.9831), 100)
  gap = List.filled_by(100, factor => weights[99][factor] - weights[98][factor])
  expect (1000.0 * dot(gap, gap).sqrt()).is_near(652.0, 1.0)
}

test "the last two of 24 or 100 channels can be pinned apart" {
  (count, first, decay) = each((24, 1.5, 0.75), (100, 1.13, 0.9831))
  pins: List<Pin> = [at_end(count - 2, 0.0), at_end(count - 1, 1.0)]
  expect RandomPath.new(correlated(cascade(count, first, decay), pins, end)) succeeds
}

type CascadeSize = Int where 4 <= it <= 32

// Returns the correlations of one cascade or two, with uneven leans and any part of them shuffled.
fn any_cascades(seed: u64, count: Size) -> List<List<F64>> {
  var rng = random.new(seed)
  (first_size, least_lean) = ([count, count / 2][rng.below(2)], 0.4 + 0.5 * rng.float())
  var mixes = List<List<F64>>(), shared = List.filled(count, 0.0), left = 1.0
  for i in 0..count {
    if i == first_size { (shared, left) = (List.filled(count, 0.0), 1.0) }
    var mix = copy shared
    mix[i] = left
    mixes.push(mix)
    lean = least_lean + 0.05 * rng.float()
    shared[i] = -lean * left
    left *= (1.0 - lean * lean).sqrt()
  }

  rng.shuffle(edit mixes[[0, count, rng.below(count)][rng.below(3)]..])
  covariances(mixes)
}

fn expect_cascades_back(seed: u64, count: Size, is_rounded: Bool) {
  exact = any_cascades(seed, count)
  matrix = if is_rounded { to_ten_decimals(exact) } else { exact }
  expect_entries_near(covariances(loadings(matrix, count)), matrix, 4e-9)
}

test "in any order, the channels have the variances and correlations that were given" (
  seed: u64,
  count: CascadeSize,
  is_rounded: Bool,
) {
  expect_cascades_back(seed, count, is_rounded)
}

test "channels keep their correlations even if rounding hides the variance that they'd lose" {
  expect_cascades_back(14973657751861876700, 31, is_rounded: true)
}

// A pull on one channel takes each of the others along by its correlation. That's also where pins
// on any of them would put the rest, so long as the pulled channel is among them.
test "in any order, possible pins are accepted, and take the other channels along" (
  seed: u64,
  count: CascadeSize,
  pulled_pick: u8,
  free_picks: [u8; 2],
) {
  matrix = any_cascades(seed, count)
  pulled = count - 1 - Int(pulled_pick) % count
  free = free_picks.map(pick => count - 1 - Int(pick) % count)
  pinned = List.filled_by(count, i => i).filter(i => i == pulled or not free.has(i))
  still = Settings { ..correlated(matrix, pinned.map(channel => at_end(channel, 0.0)), end), seed }
  pins = pinned.map(channel => at_end(channel, 1e7 * matrix[channel][pulled]))
  var plain = RandomPath.new(still), path = RandomPath.new(Settings { ..still, pins })

  // The motion that the pulled channel may lose could be all of another's.
  limit = 1e7 * (1e-9).sqrt()
  for channel, value in path.values(path.end) {
    expect (value - plain.value(path.end, channel)).is_near(1e7 * matrix[channel][pulled], limit)
  }
}

test "possible pins are accepted when they pull on the channel whose variance was lost" {
  matrix = any_cascades(3, 26)
  pins = List.filled_by(25, channel => at_end(channel, 1e7 * matrix[channel][0]))
  expect RandomPath.new(correlated(matrix, pins, end)) succeeds
}
