# Reviews

## 2027-01-08, at 6c3f217

One bug, which needs an extreme span. None in `runs_on`.

### What I tried
All of it went through a separate program that imports the package. That program also proves and releases.
- 1,200 random pinned, correlated settings with `runs_on`, 200 seeds each, against Gaussian conditioning worked out to 120 digits. I compared values and increments beside each pin, across the end and at the largest tick. Five were off, all with pins far apart in value on spans of 1e17 ticks or more, as in README.md's known limit.
- 6,000 singular, rounded and nearly singular matrices of up to 20 channels, pinned to another seed's values, some from past its end. None was refused. No step beside a pin was too large, except in 44 on spans of about 2^62. In those that I read, the pins themselves were rounded by many volatilities.
- 1,680 accepted settings with numbers from 5e-324 to 1e300, ticks at both ends of the range and caches from 0 to 2^56. Searches matched reading every tick, and no answer was a NaN or an infinity.
- Searches on 1,500 paths that run on, in both directions, some with their motion lost in rounding. The worst took 56,000 splits. I also timed a million pins and 500 channels.
- Crossing chances that pass the end, which matched the first-passage law over 50,000 seeds.
- 1,000 settings with `runs_on` off, which gave the same answers, refused ticks and splits as before the ticket.

### Bugs
**1. A leap misplaces an unpinned channel in cases that the known limit doesn't cover.** README.md excuses only leaps of millions of volatilities, on paths with no number beyond 1e11 volatilities. Elsewhere rule 5 of NOTES.md should hold.

Let T be 10^18. The span is from 0 to T + 1, drifts are 0 and volatilities are 1. Means are over seeds 1 to 2,000.

- **A smaller leap.** Three channels have the matrix `[[1, 0.99999999, 0.5], [0.99999999, 1, 0.5001], [0.5, 0.5001, 1]]`. Pin channels 0 and 1 to 0 at T. At T + 1, pin channel 0 to 0 and channel 1 to 100,000.
  - Right: `value(T, 2)` has a mean of 0 and a standard deviation of 5.0e8. The later pins only fix the step after T, which is independent of all that came before.
  - Seen: the mean is -2.16e10, which is 43 standard deviations off, with no warning. Seed 1 gives -21144176535.68422, where it gives 427165213.9789389 if the last pin is 0. A leap of 10,000 is 4.3 standard deviations off.
- **A larger leap.** Two channels have a correlation of 0.5. Pin channel 1 to 0 at T, and to 1e24 at T + 1.
  - Right: `value(T, 0)` has a mean of 0 and a standard deviation of 8.7e8, for the same reason.
  - Seen: the mean is 6.36e9, which is 7.3 standard deviations off. Seed 1 gives 6156544005.605543, where it gives -209981546.4993083 if the last pin is 0.

### For the owner to decide
README.md, NOTES.md or the ticket allows each of these, but they could hurt a user. None gives a warning.
1. **The known limit is within reach of a plausible model.** Take half a year in nanoseconds, with T = 15,768,000,000,000,000 and an end of T + 1. Two log prices have volatilities of 1e-9 (18% a year) and a correlation of 0.8. Pin channel 1 to 0 at T and to 0.2 at T + 1. Channel 0 at T should average 0, and averages 0.176, which is 2.3 standard deviations off. Should that be mended, or refused?
2. **A channel with no volatility can reach a level a tick late past the end.** With drift 1, volatility 0, an end of 1000 and `runs_on`, tick 2023 has 2022.9999999999998. So "at or above 2023" is reached at tick 2024, and the chance of crossing 2023 from tick 0 to 2023 is 0. Of the whole levels from 1001 to 3000, 978 are reached at the wrong tick. None is with an end of 5000, 1e6, 1e12, 1e18 or the largest tick. The ticket allows 1e-9, but someone who uses a channel as a clock would notice.
3. **Far along a drift, steps are lost in rounding.** With drift 1, volatility 1 and `runs_on`, ticks 10^18 and 10^18 + 1 had the same value for all of 2,000 seeds.
4. **A real variance under 1e-9 is lost.** With a correlation of 0.9999999996, the gap between two channels at tick 1e12 should have a standard deviation of 28, and has 0.0004. With 0.9999999994 it's right.
5. **Unequal drifts let conflicting pins through.** Two channels have a correlation of 1, volatilities of 1 and drifts of 1 and 2. At tick 2^50, pins of 2^50 and 2^51 + 6,700 are accepted, and a miss of 6,800 is refused. NOTES.md says about 4,500.
6. **A lone pin that cancels over about 1e28 volatilities leaves a jump.** Two channels have a correlation of 0.6 and an end of 1010. Pin channel 1 to 1e40 at tick 0, and to 0 at tick 1000. With seed 1, its next step is 1,468,008 rather than about 1.65.

### What README.md calls proved
One sentence could mislead. The cache's claim bounds it by its own stored limit, and no claim ties that limit to the caller's `cache_size`, though the code does pass it on. The other sentences match their claims.
