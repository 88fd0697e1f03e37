# brownian

This package gives you a random Brownian path that you can query at any ticks, in any order. A tick is a whole-number time, in whatever unit you choose.

It's meant for adaptive simulations. When a solver retries a step at a finer resolution, it has to see the same random motion as before, and here it always does. The path is never stored. Each query works out only the midpoints that lead to its tick, so a span can cover every 64-bit integer.

A path can have several correlated *channels*, such as two prices, and *pins*, which are values that it must pass through. You can also ask for the chance that it crossed a threshold, and search for its peak or for the first tick at which it reaches a level.

## Getting started

Add the package to your project with `stet add DIR you/brownian`, where DIR is this folder. That prints [a warning](#the-warning-from-stet-add), which you don't need to act on. Then put this in src/main.stet, and run it with `stet run`.

```stet
import you/brownian { Channel, Limit, Pin, RandomPath, Settings }

fn main() {
  var path = RandomPath.new(Settings {
    seed: 7,
    end: 1_000_000,
    channels: [Channel { drift: 0.001, volatility: 0.5 }, Channel { volatility: 2.0 }],
    correlation: [[1.0, 0.8], [0.8, 1.0]],
    pins: [Pin { tick: 1000, channel: 0, value: 12.0 }],
  })

  step = path.increment(0, 1000)
  (first, second) = (path.increment(0, 500), path.increment(500, 1000))  // A retry, in two halves.
  Console.print("{step} = {first.to_fixed(3)} + {second.to_fixed(3)}")
  Console.print("Both channels at tick 500: {path.values(500)}")
  Console.print("Chance of touching 20: {path.crossing_chance(0, 1000, 20.0).to_fixed(3)}")

  if path.first_hit(0, path.end, [Limit.at_or_above(20.0)]) is some(hit) {
    Console.print("It first reaches 20 at tick {hit.tick}, with {hit.value.to_fixed(3)}")
  }

  peak = path.highest(0, 1000)
  Console.print("Up to the pin, it peaks at tick {peak.tick}, with {peak.value.to_fixed(3)}")
}
```

It prints these lines:

```text
12 = 3.350 + 8.650
Both channels at tick 500: [3.3497126580728853, 35.49334480135154]
Chance of touching 20: 0.278
It first reaches 20 at tick 8714, with 20.083
Up to the pin, it peaks at tick 973, with 12.952
```

Queries update the path's cache, so keep the path in a `var`, and give each task its own copy. demo/main.stet is a longer program, which finds the second in a year when a price first reaches a limit.

## Settings

| Field | Default | Meaning |
|-|-|-|
| `seed` | | The same settings always give the same path. Changing the span or the pins gives another one. |
| `start`, `end` | `start` is 0 | The span's first and last ticks. |
| `channels` | One, with drift 0 and volatility 1 | Over n ticks, a channel moves by `drift * n` on average, with a standard deviation of `volatility * sqrt(n)`. |
| `correlation` | Independent channels | A matrix with a row and a column for each channel. It may be singular, as when a correlation is 1 or -1. |
| `pins` | None | Each gives one channel's value at one tick. A channel starts at 0 unless it's pinned at `start`. |
| `runs_on` | `false` | Lets queries go past `end`, up to the largest tick, 2^63 - 1. See [Running on](#running-on). |

The path is conditioned on its pins, so a pin also pulls on the channels that are correlated with its own.

Pins that conflict are refused. That happens if two give a channel different values at one tick, or if a *forced* pin isn't where it has to be. A pin is forced if its channel has no volatility, or if the other channels that are pinned at its tick determine it, as they do when two are perfectly correlated, or *in lockstep*.

## Calls

| Call | What it does |
|-|-|
| `RandomPath.new(settings, cache_size = 1024)` | Makes a path, or fails with a `SetupError` that says what's wrong. |
| `value(tick, channel = 0)`, `values(tick)` | Returns the value of one channel, or of each. |
| `increment(from, to, channel = 0)`, `increments(from, to)` | Returns the value at `to`, less the value at `from`. |
| `crossing_chance(from, to, threshold, channel = 0)` | Returns the chance that the channel touched the threshold at any moment between the ticks, given its values at those two and at the pinned ticks between them. Ask about shorter intervals for a sharper answer. |
| `first_hit(from, to, limits)` | Returns the first tick that reaches any of the limits, or none. The `Hit` has that `tick`, the limit's `position` in the list, and its channel's `value`. If several are reached there, the earliest in the list wins. |
| `Limit.at_or_above(level, channel = 0)`, `Limit.at_or_below(…)` | Makes a limit. An infinite level compares as numbers do. |
| `highest(from, to, channel = 0)`, `lowest(…)` | Returns an `Extreme`, with the channel's highest or lowest `value` and its `tick`. Of equal values, the one nearest `from` wins. |
| `forget()` | Empties the cache. |
| `splits()` | Counts the midpoints that have been worked out, which helps to choose `cache_size`. |
| `start`, `end`, `channel_count()` | Describe the path. |

A query fails with a `QueryError` for a tick outside the span, a channel that doesn't exist or a NaN threshold or level. With `runs_on`, the only ticks refused are those before the start.

## Searches

`first_hit`, `highest` and `lowest` go from `from` to `to` and include both. If `to` is the earlier they go backward, so `first_hit` then finds the latest tick. Each gives exactly what reading every tick in turn would, but skips the stretches where an answer is impossible. To find when the path leaves a corridor, give `first_hit` a limit on each side.

**Only values at whole ticks count.** Brownian motion can touch a level between two ticks and be back by the second. A search doesn't see that, and `crossing_chance` does allow for it. So the chance may be well above 0 where `first_hit` finds nothing, and the motion's true peak is a little above `highest`. Search for a barrier that's checked at each tick, and use the chance for one that's watched all the time.

## Running on

Use `runs_on` when you can't tell how long a run will need, when you want to carry on a run that you've already made, or when a solver's last step may overshoot. A later `end` gives another path altogether, and `runs_on` changes no answer within the span. Choose a later `end` if you need pins out there, and leave `runs_on` off if a tick past the end would be a mistake.

Each channel goes on from its value at the end, pinned or not, with the same drift, volatility and correlations. The values there don't depend on how far you've asked, or in what order. `path.end` is still the end that you gave, and a pin past it is still refused. A crossing chance that passes the end takes it as given only if it's pinned.

A channel with no volatility can serve as a clock. Past the end it's exactly on its line, as long as its drift, its starting value and its values so far are whole numbers of at most 1e15 in size, and none of its pins is off the line.

## Speed

Work is counted in *splits*, each of which works out one midpoint. A value takes at most 64. With one channel and 2^40 ticks, a random tick takes about 4 µs, and each increment of a sweep about 0.5 µs. A tick past the end costs what it would if the span reached the largest tick.

A million pins take about 3 s to set up. Setup takes a few times as long if the path has numbers beyond 1e11 volatilities, or a pin so abrupt that rounding would misplace another channel, since it then works with 32 or 48 digits.

A search's work varies with the seed. These are averages over 200 seeds, with one channel, no pins and the cache off. A cache makes little difference.

| Ticks | `highest` or `lowest` | A limit halfway to the peak | A limit that's just missed |
|-|-|-|-|
| 2^20 | 3,300 splits, 0.3 ms | 1,500 splits, 0.1 ms | 3,100 splits, 0.3 ms |
| 2^40 | 12,400 splits, 1.5 ms | 5,900 splits, 0.7 ms | 11,200 splits, 1.5 ms |
| 2^64 | 24,300 splits, 4.3 ms | 10,900 splits, 2.1 ms | 22,500 splits, 4.3 ms |

The worst of those searches took 42,300 splits. If there's no volatility, or it's all lost in rounding, one takes under 200. Correlated channels add work: on 2^64 ticks, the last of eight took about 110,000 splits and 30 ms. So does each pinned tick in the interval: with a million pins at one level, a search took about 50 splits for each, or 12 s in all. `first_hit` doesn't go through the pins past its answer. Each of its limits adds a little time to every split.

## Limits

Most of these need an extreme number, a nearly singular matrix or many channels. Apart from the refusals, none gives a warning.

**Many channels**
- The package is meant for several channels rather than thousands. A split's work grows with the square of their number, and each pinned tick's setup with the cube.
- Independent channels pay that cubic cost too. With 20 pins each at random ticks, 100 of them take about 5 s to set up.

**Singular and nearly singular matrices**
- A matrix can't show whether a tiny variance is real or is rounding. So a channel is determined by others if they explain all but 1e-9 of its variance, and a real variance under that is lost, in any order of the channels. A channel that holds two shares of that one may lose four times as much.
- True samples of a smooth curve may be refused as pins, because of that lost variance. With eight channels and correlations of `exp(-((i - j) / 10)^2)`, 98 of 100 were.
- Give a singular matrix to ten decimals, or to more if part of its motion is very weak. Otherwise its rounding may get pins that agree refused.

**Forced pins**
- To allow for rounding, a forced pin may miss by 1e-12 of the numbers involved. Unless the correlation is exactly 1 or -1, it may also miss by 1e-8 of the random motion that the other pins call for. Beside large numbers, that can be many ticks' motion. NOTES.md has the exact allowance, and says what the path does after such a miss.
- A forced pin tells an unpinned channel nothing. Of two pins in lockstep, the order of the channels may decide which counts.

**Large numbers**
- Values are F64s, so an increment is only precise to about 16 digits of the values at its ends. Far along a drift, a single step may be lost altogether.
- A pin may cancel a drift or an earlier value of up to 1e20 volatilities, and the motion beside it keeps its detail. It may cancel one of any size if its channel is independent, or if all the correlated channels are pinned at its tick. If only some are, those channels' values, including the pinned ones' at other ticks, are only precise to about 32 digits of what was cancelled. That starts to show at about 1e28 volatilities, or sooner if channels are nearly in lockstep.
- Settings are refused as `too_large` if a pin, a value that's drawn during setup or a channel's movement exceeds 1e300, or if a pin is that many volatilities from its channel's trend. A channel's movement is its drift plus one standard deviation, over the span.
- With `runs_on`, that movement counts from the start to the largest tick. So from tick 0, a drift beyond about 1e281 or a volatility beyond about 3.3e290 is refused. The values past the end may pass 1e300, and are still finite.

**Leaps**

A leap is a step between pinned ticks of more than ten standard deviations. A pin may leap by up to 1e15 volatilities, after any gap and with any matrix.
- Rounding may misplace a correlated channel by about 1e-4 of a standard deviation. That can reach about 0.05 for a step that's too small to call a leap, or that parts channels which are nearly in lockstep.
- In a singular matrix, a channel follows a leap only as exactly as the matrix is given.
- After the longest gap, a larger leap starts to misplace an unpinned channel at about 1e36 volatilities, or at about 1e27 if channels are nearly in lockstep.
- Several smaller leaps can do that too, if each is on a channel that's a mix of others, and those mixes overlap and very nearly coincide.

## What's proved

**Values**
- Two paths with the same settings give the same values, increments and crossing chances, bit for bit, whatever each was asked before, whatever its cache's size, and whenever it forgot.
- If settings are accepted both with `runs_on` and without, the two paths give the same values, increments and crossing chances within the span, bit for bit.
- If a path is accepted, its value at each pin is exactly the pin's. This holds because the pins are written over the values that were drawn. That the motion on either side leads there, with no jump, is only tested.
- An increment is exactly the difference of the two values, as F64s subtract.

**Crossing chances**
- A chance is exactly 1 if the values at its two ticks and at the pinned ticks between them include one at or below the threshold and one at or above it.
- A chance is never below 0 or above 1. This holds because the code clamps it, since the prover can't follow `exp`. That it's never a NaN is only tested.

**Searches**
- A hit is at one of the ticks searched, and has the path's value there, bit for bit. Its limit is reached there, and no earlier one in the list is. A highest or lowest value is likewise the path's own, at one of the ticks searched.
- A search changes no value, increment or crossing chance.

The next four take for granted that no value is a NaN, and that none passes the bound that lets a search skip a stretch (src/ceiling.stet). That's only tested, since the prover can't follow `ln`, `cos` or the rounding that the bound relies on.
- If any tick reaches a limit, `first_hit` finds the one nearest `from`.
- No tick has a value beyond the highest or the lowest, and none nearer `from` has an equal one.
- A search's answer is the same whatever was asked before, whatever the cache's size, and whenever it forgot.
- A search within the span has the same answer with `runs_on` as without.

**Refusing and accepting**

"Moderate" means that pins, drifts and volatilities are at most 1e20 in size, and that a pinned channel's volatility is 0 or at least 1e-15. The proofs that need this also take for granted that a count of ticks, as an F64, is from 1 to 2e19 unless it's 0.

The "numbers involved" are the pins, their channels' starting values, and the drift and standard deviation since the start.
- Two pins that give one channel different values at one tick are always refused, and `conflicting_pins` is only reported when there are two such pins.
- A moderate pin is refused if it takes a channel with no volatility off its line, by more than 2e-12 of the numbers involved plus 1e-30.
- Two moderate pins are refused if they pull apart channels that have volatility and a correlation of exactly 1 or -1, by more than 2e-12 of the numbers involved. If the drifts cancel exactly, they don't count among those numbers. The proof goes by the entry below the matrix's diagonal.
- A backward span, no channels, a pin outside the span or the channels, a negative volatility, and a pin, drift or volatility that isn't finite are all refused.
- Moderate settings with none of the faults above are accepted, if no pin could be forced. That means that each pin after the start is on a channel with volatility, and, if there's a matrix, that no other channel is pinned at its tick. The proof still lets the matrix be refused, or a drawn value beyond 1e300. That neither happens wrongly is only tested.
- A query or a search is refused for a tick that the path doesn't reach, a channel that doesn't exist or a NaN threshold or level, and for nothing else. So with `runs_on`, every tick from the start to the largest is answered.

**Work and safety**
- A value, an increment or a crossing chance takes at most d splits for each tick that it names, where d is log2(span), rounded up. For a tick past the end, the span counts as reaching the largest tick.
- Finding where a tick lies among the pins takes at most d + 3 lookups. A crossing chance may take twice as many, and then goes through each pinned tick in its interval. Only the counts of splits and lookups are proved. Real time, and the work of a search, are only tested.
- The cache never holds more points than its own limit. That this limit is the `cache_size` you gave isn't proved.
- No call panics or runs forever, whatever the settings and the queries are, unless memory runs out. Your own `stet prove` or release repeats part of this proof.

proved.stet has the rules about several calls, and src/harm.stet says exactly which misses are refused.

### The warning from `stet add`

`stet add` says that the package "has 1 unproved guard that could panic and 2 loops that may not terminate", and that "its claims may rule those out". They do. All three are covered by the proof that no call panics or runs forever. To repeat that proof yourself, run `stet prove` in this folder.

The guard tests that two rows of a matrix have the same size, in `align` in src/alignment.stet. The loops are the searches in src/hits.stet and src/extremes.stet.

## What's only tested

Tests check the following, and no proof does.
- The distribution: drift, volatility, correlation and independent increments at every zoom, and pinned paths against textbook Gaussian conditioning.
- That past the end the motion has that same distribution, and goes on with no jump.
- That a channel with no volatility is exactly on a line of whole numbers past the end.
- That `runs_on` adds no splits within the span.
- The values of crossing chances: they match the bridge formula across many pins, the first-passage law and how often paths really cross.
- That pins are refused when they conflict through a mix of several channels, or through a correlation that's only nearly perfect, and that the rounding of a matrix's tenth decimal doesn't change which. Nor do large numbers on other channels, in any order.
- That possible pins are accepted on channels with no volatility, and on correlated channels at the same tick.
- That the motion beside a pin keeps its detail, when channels are nearly in lockstep or the pin cancels a huge number, whichever channels are pinned with it.
- That a leap moves no channel beforehand, after any gap and with nearly singular, singular and rounded matrices.
- That a forced pin's channel doesn't jump by what the pin was allowed to miss.
- That a nearly singular matrix keeps its variances and correlations, and accepts possible pins, in any order of its channels.
- That possible matrices are accepted, even when they're large and rounded to ten decimals, and impossible ones refused.
- That a query's real time hardly grows with the pins, the span or the cache, and that `splits()` misses no split.
- The bound that searches rely on, for the largest random numbers, for motion that's partly lost in rounding, and by comparing searches with reading every tick.
- That with one channel and no pins, a search averages under 50,000 splits on 2^40 ticks and under 100,000 on the widest span, and that pins past a hit add no work.
- That no answer is a NaN or an infinity.
- That some saved seeds keep their exact answers, and some refusals their exact words.
- The tolerances in NOTES.md, the variance of 1e-9 and the limit of 1e300, from 1% inside and 1% outside, apart from those below.

These limits aren't tested as closely as 1%, so a small change to one might not be noticed:
- The 1e-14 that a pin excuses when a correlation is exactly 1 or -1.
- The 1e-9 and the 1e-4 that decide whether a large pin has a part in a conflict.
- The 1e-4 of a tick's motion beyond which a channel bends to meet a forced pin.
- The two shares that a channel may hold of one whose variance is lost.
- The 1e11 volatilities beyond which setup takes more digits, and the figures for cancelled numbers and for leaps under [Limits](#limits).
