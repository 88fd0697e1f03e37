# Reviews

## 2027-01-08, at 6c3f217

One bug, which needs an extreme span. None in `runs_on`.

### What I tried
All of it went through a separate program that imports the package. That program also proves and releases.
- 1,200 random pinned, correlated settings with `runs_on`, 200 seeds each, against Gaussian conditioning worked out to 120 digits. I compared values and increments beside each pin, across the end and at the largest tick. Five were off, all with pins far apart in value on spans of 1e17 ticks or more, as in README.md's known limit.
- 6,000 singular, rounded and nearly singular matrices of up to 20 channels, pinned to another seed's values, some from past its end. None was refused. No step beside a pin was too large, except in 44 on spans of about 2^62. In those that I read, the pins themselves were rounded by many volatilities.
- 1,680 accepted settings with numbers from 5e-324 to 1e300, ticks at both ends of the range and caches from 0 to 2^56. Searches matched reading every tick, and no answer was a NaN or an infinity.
- Searches on 1,500 paths that run on, in both directions, some with their motion lost in rounding. The worst took 56,000 splits. I also timed a million pins and 500 channels.
- Crossing chances that pass the end, which matched the first-passage law over 50,000 seeds.
- 1,000 settings with `runs_on` off, which gave the same answers, refused ticks and splits as before the ticket.

### Bugs
**1. A leap misplaces an unpinned channel in cases that the known limit doesn't cover.** README.md excuses only leaps of millions of volatilities, on paths with no number beyond 1e11 volatilities. Elsewhere rule 5 of NOTES.md should hold.

Let T be 10^18. The span is from 0 to T + 1, drifts are 0 and volatilities are 1. Means are over seeds 1 to 2,000.

- **A smaller leap.** Three channels have the matrix `[[1, 0.99999999, 0.5], [0.99999999, 1, 0.5001], [0.5, 0.5001, 1]]`. Pin channels 0 and 1 to 0 at T. At T + 1, pin channel 0 to 0 and channel 1 to 100,000.
  - Right: `value(T, 2)` has a mean of 0 and a standard deviation of 5.0e8. The later pins only fix the step after T, which is independent of all that came before.
  - Seen: the mean is -2.16e10, which is 43 standard deviations off, with no warning. Seed 1 gives -21144176535.68422, where it gives 427165213.9789389 if the last pin is 0. A leap of 10,000 is 4.3 standard deviations off.
- **A larger leap.** Two channels have a correlation of 0.5. Pin channel 1 to 0 at T, and to 1e24 at T + 1.
  - Right: `value(T, 0)` has a mean of 0 and a standard deviation of 8.7e8, for the same reason.
  - Seen: the mean is 6.36e9, which is 7.3 standard deviations off. Seed 1 gives 6156544005.605543, where it gives -209981546.4993083 if the last pin is 0.

### For the owner to decide
README.md, NOTES.md or the ticket allows each of these, but they could hurt a user. None gives a warning.
1. **The known limit is within reach of a plausible model.** Take half a year in nanoseconds, with T = 15,768,000,000,000,000 and an end of T + 1. Two log prices have volatilities of 1e-9 (18% a year) and a correlation of 0.8. Pin channel 1 to 0 at T and to 0.2 at T + 1. Channel 0 at T should average 0, and averages 0.176, which is 2.3 standard deviations off. Should that be mended, or refused?
2. **A channel with no volatility can reach a level a tick late past the end.** With drift 1, volatility 0, an end of 1000 and `runs_on`, tick 2023 has 2022.9999999999998. So "at or above 2023" is reached at tick 2024, and the chance of crossing 2023 from tick 0 to 2023 is 0. Of the whole levels from 1001 to 3000, 978 are reached at the wrong tick. None is with an end of 5000, 1e6, 1e12, 1e18 or the largest tick. The ticket allows 1e-9, but someone who uses a channel as a clock would notice.
3. **Far along a drift, steps are lost in rounding.** With drift 1, volatility 1 and `runs_on`, ticks 10^18 and 10^18 + 1 had the same value for all of 2,000 seeds.
4. **A real variance under 1e-9 is lost.** With a correlation of 0.9999999996, the gap between two channels at tick 1e12 should have a standard deviation of 28, and has 0.0004. With 0.9999999994 it's right.
5. **Unequal drifts let conflicting pins through.** Two channels have a correlation of 1, volatilities of 1 and drifts of 1 and 2. At tick 2^50, pins of 2^50 and 2^51 + 6,700 are accepted, and a miss of 6,800 is refused. NOTES.md says about 4,500.
6. **A lone pin that cancels over about 1e28 volatilities leaves a jump.** Two channels have a correlation of 0.6 and an end of 1010. Pin channel 1 to 1e40 at tick 0, and to 0 at tick 1000. With seed 1, its next step is 1,468,008 rather than about 1.65.

### What README.md calls proved
One sentence could mislead. The cache's claim bounds it by its own stored limit, and no claim ties that limit to the caller's `cache_size`, though the code does pass it on. The other sentences match their claims.

## 2027-01-08, second review, at 8e2f060

Four new bugs. Three need an unusual or large matrix or a huge value, and the last is tiny. The first review's bug is still open, since the code hasn't changed.

### What I tried
I used a separate program that imports the package. Besides the cases below, I found nothing wrong with these:
- 1,500 settings with possible pins, up to six channels and mostly singular matrices. None was refused. Shuffling the pins, repeating some and changing the cache's size changed no answer.
- A crossing chance on an unpinned channel, between pins on a correlated one. It averaged 0.1067 over 10,000 seeds, and searches found a crossing in 0.1069 of them.
- Single steps at tick 0 and at both ends of the widest span, on four runs of 40,000 seeds. They had no correlation between ticks, channels or neighboring seeds.
- Impossible matrices of up to 50 channels, which were all refused. Singular ones of up to 130 channels were all accepted when rounded to ten decimals.

### Bugs
Drifts are 0, volatilities are 1, the start is 0 and the seed is 1, unless a case says otherwise.

**1. A possible matrix is accepted, and then gives distinct channels the very same path.** Take n channels and an end of 1,000,000. For i ≠ j, let entry `[i][j]` be `1 - (1 + c) * (1 - c * c)^min(i, j)`. This matrix is positive definite, though nearly singular. Look at the gap between the last two channels at the end:

| n | c | Their correlation | The gap's right standard deviation | The gap seen, over 2,000 seeds |
|-|-|-|-|-|
| 10 | 0.9 | 0.9999968 | 2.5 | 0 |
| 24 | 0.5 | 0.9973 | 73 | 0 |
| 100 | 0.13 | 0.787 | 652 | 0 |

- Right: rule 5 of NOTES.md. README.md only lets a variance under 1e-9 be lost. With n = 24, all the other channels leave the last one 1.3e-3 of its variance. Listing those 24 channels in reverse does give a standard deviation of 72.
- Seen, with no warning: with n = 24, channels 21 to 23 all end at 163.48201087638313. With n = 100, the last channel's standard deviation is 895 rather than 1,000.
- It also refuses possible pins, against rule 3. In each of the three, pinning the last two channels to 0 and 1 at the end gives `unreachable_pin`.

**2. Conflicting pins are accepted once a channel with a large value is pinned too.** The end is 100, and the matrix is `[[1, 0.6, -0.8, -0.28], [0.6, 1, 0, 0.6], [-0.8, 0, 1, 0.8], [-0.28, 0.6, 0.8, 1]]`. So channel 3 always moves by 0.6 of channel 1's move plus 0.8 of channel 2's. Pin channel 0 to 1e14 at tick 0. At tick 100, pin channels 1, 2 and 3 to 10, 10 and 100. That's rightly refused, since channel 3 has to be 14. Now also pin channel 0 to 1e14 - 2 at tick 100, which is just where channels 1 and 2 put it.
- Right: it's still refused, by rule 3. Those three pins conflict by 8.6 standard deviations whatever channel 0 does, and none of their numbers is over 100.
- Seen: it's accepted, and `values(100)` is `[99999999999998, 10, 10, 100]`.

**3. A large singular matrix is refused though it's given to ten decimals,** as README.md advises. A sample correlation of 150 prices over 60 days is such a matrix. In Python, with `r = random.Random(1)`, make 150 vectors in turn, each of 60 calls to `r.gauss(0, 1)`. Let each entry be the cosine between two of them, rounded to ten decimals.
- Right: it's accepted. Its lowest eigenvalue is -5.3e-10, which is all rounding, and NOTES.md allows about 1e-9.
- Seen: `impossible_correlations`, for 7 of Python's seeds 1 to 20. With 200 vectors of 100 it's 18 of 20, and all 20 of those are accepted with eleven decimals.

**4. A channel with no volatility doesn't always carry on from a pin that was allowed to miss.** It has drift 1, volatility 0 and an end of 11. Pin it to 4e10 at tick 0, and to 40000000010.07 at tick 10.
- Right: tick 11 has 40000000011.07. NOTES.md says that the channel carries on from the pin, unless the miss is under 1e-4 of a tick's motion.
- Seen: 40000000011. With drift 0 and pins of 1e15 and 1e15 + 1000, tick 11 likewise drops back by 1000.

### For the owner to decide
README.md or NOTES.md allows each of these, but they could hurt a user.
1. **Real samples of a smooth curve are refused as pins.** Take eight channels whose correlations are `exp(-((i - j) / 10)^2)`, and an end of 100. I drew 100 samples from that exact distribution, and pinned all eight channels to each at the end. 98 were refused as conflicts, because a variance under 1e-9 is lost. Likewise, a correlation of 0.9999999996 refuses pins that are 0.001 apart at tick 1e12, where the gap's true standard deviation is 28. A reader of NOTES.md's "ten of the standard deviations that they leave it" would expect both to be accepted.
2. **A forced pin tells an unpinned channel nothing.** The matrix is `[[1, 0.9999999998, 0], [0.9999999998, 1, 2e-5], [0, 2e-5, 1]]`. Pin channels 0 and 1 to 0 and 0.0006 at the end, tick 100. That puts channel 2 at 30, but it has a mean of 0 and a standard deviation of 10, with no warning.
3. **The order of the channels decides which of two pins in lockstep counts.** Two channels have a correlation of 1, and each has 0.9 with a third. One has a volatility of 1e-12, and is pinned to 100 at ticks 0 and 100. The other is pinned to 30 at tick 100. The third then averages 0 there if the quiet channel is listed first, and 27 if it's second, with a standard deviation of 4.4.
4. **Independent channels pay the cubic cost of pins too.** 100 channels with no matrix and 20 pins each, at random ticks, take 4.8 s to set up, and 10 such channels take 2 ms.
