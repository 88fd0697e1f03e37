# Notes

## Open questions
None.

## Rules that always hold
1. I get exactly the same value at a tick, whatever I asked before and whatever the cache has forgotten.
2. My path passes exactly through every pin.
3. Pins that can't all hold are refused, and pins that can are accepted. A forced pin is accepted within the limits below and refused beyond them, whichever way my matrix was rounded.
4. A query's work grows only with the logarithm of the span. For a tick past the end, the span counts as reaching the largest tick, here and in rule 10. A crossing chance may take one more step for each pinned tick in its interval. Searches have rule 10 instead.
5. The motion is Brownian at every zoom, with the drift, volatility and correlations that I gave, conditioned on my pins. That holds beside a pin too, whether or not I pinned the other channels there. An increment is exactly the difference of two values, and so is only as fine as they are. It holds for leaps of up to 1e15 volatilities, after any gap and with any matrix, apart from the known limits in README.md.
6. A crossing chance is an honest probability, conditioned on its two ticks and the pinned ticks between them: it's from 0 to 1, it's 1 when those values show that the path has crossed, and over many seeds it averages to how often paths do cross.
7. Bad input is refused with a reason, and I never get a NaN, an infinity or a panic.
8. A search gives exactly what reading every tick in turn would give, to the last bit. It never misses a tick because a crossing there was unlikely.
9. A search's answer is the same whatever I asked before and whatever the cache has forgotten, and it changes no other answer.
10. A search's average work grows only with the logarithm of the span, even with the cache off, with no volatility, or with motion that's lost in rounding. More channels, more limits and each pinned tick in the interval may add work, but pins far past a limit's answer don't.
11. If my settings are accepted, turning `runs_on` on changes no answer within the span, to the last bit.
12. Past the end, the motion is Brownian, and each channel goes on from its value at the end, pinned or not, with no jump.
13. Past the end, a channel with no volatility is exactly on its line, if its drift, its starting value and the line's values up to that tick are whole numbers of at most 1e15 in size, and none of its pins is off the line.

## Other rules
- Two pins on the same channel and tick must be exactly equal. A repeated pin is accepted.
- A pin on a channel whose value is already forced, by a zero volatility or a perfect correlation, may miss by 1e-12 of the numbers involved: the pins, the starting values, and the drift and standard deviation since the start. The path then takes the pin's value at that tick.
- A pin that other pins force through correlations may also miss by 1e-8 of the random motion that those pins call for, since the correlations are rounded too. That's added up over the pins, each for the motion that it calls for beyond those before it, and a pin excuses no more than twice its pull on the forced channel, directly or through the other pinned ones.
- A pin with large numbers excuses no conflict that it has no part in. Pins that miss these limits by themselves, with 1e-7 in place of the 1e-8, are still refused beside one that could excuse four times as much as any of them, unless the matrix gives it a pull on them beyond its rounding, which is about 1e-9 of correlations that cancel. They're accepted if they're just where that rounding puts them, to within 1e-4 of its pull or of a tick's motion.
- If a forced pin misses those limits and holds more than ten shares of another pinned channel, that one's pin is judged as the forced one instead.
- Between two channels whose correlation is exactly 1 or -1, that 1e-8 is only 1e-14, and pins on other channels excuse nothing.
- A forced pin's allowance grows with a drift that doesn't cancel, so two perfectly correlated channels with drifts of 1 and 2 may miss by about 4,500 at tick 2^50.
- Drift that cancels out between correlated channels excuses only a miss the size of its own rounding, and none if it cancels exactly. So if a path was pinned thousands of standard deviations against such a drift, the values that it gives those channels may be too roughly rounded to pin another path.
- The order of the pins doesn't affect the path.
- A correlation matrix may miss symmetry, its diagonal of ones or positive semidefiniteness by about 1e-9. With more than ten channels, it may miss positive semidefiniteness by 1e-10 for each, so a possible matrix of any size is accepted at ten decimals.
- In every matrix, a channel is determined by others if they explain all but 1e-9 of its variance. That's the variance which may be lost, in any order of the channels, though a channel that holds two shares of it may lose four times as much. If those others are pinned at its tick, one of the pins is forced, and may also miss by ten of the standard deviations that they leave it.
- A forced pin's channel bends slowly to meet it, and carries on from there, so a miss that's accepted stays between that channel and the others. One under 1e-4 of a tick's motion is only written over the value at its tick.
- Beside a leap, a channel that's a mix of recently pinned ones to within 1e-8 of its standard deviation is taken to be exactly that mix.
- Two channels share one random motion if their entry below the matrix's diagonal is 1 or -1, or a little beyond, however the other entries are rounded.
- Settings are refused as `too_large` if a pin, a drawn value or a channel's movement over the span exceeds 1e300, or if a pin is that many volatilities from its channel's course.
- With `runs_on`, that movement counts from the start to the largest tick. The values past the end have no limit of their own, so they may pass 1e300, and are still finite.
- With `runs_on`, every query is answered up to the largest tick, 2^63 - 1. The path still reports the end that I gave, and refuses a pin past it.
- A crossing chance whose interval passes the end takes the end's values as given only if some channel is pinned there.
- A span may be a single tick, and can still run on. The two ticks of a query may be equal, or in either order.
- Reaching a threshold exactly counts as crossing it. An infinite threshold is never crossed.
- A search looks only at whole ticks, from my first to my second, and includes both. It goes backward if the second is earlier.
- If several limits are first reached at one tick, the earliest in my list wins. Of equal highest or lowest values, the one nearest my first tick wins, and 0 equals -0.
- It isn't an error if no limit is reached, or if the list is empty. Infinite levels compare as numbers do.
- A search is refused for a tick that the path doesn't reach, an unknown channel or a NaN level, even if another limit is reached at once. A NaN level is a `nan_threshold`.
- With one channel and no pins, a search averages under 50,000 splits on 2^40 ticks, and under 100,000 on the widest span. Those add to the count of splits, and the cache keeps its limit.
- A seed's path should stay the same from one version of the package to the next, except where a fix to its accuracy needs a change.
