# Notes

## Open questions
None.

## Rules that always hold
The only exceptions are under "Limits" in README.md.

1. Every answer is exactly the same whatever I asked or searched before, and whatever the cache has forgotten.
2. My path passes exactly through every pin.
3. Pins that can't all hold are refused, and pins that can are accepted. A forced pin is accepted within the allowance below and refused beyond it, whichever way my matrix was rounded.
4. The motion is Brownian at every zoom, with the drift, volatility and correlations that I gave, conditioned on my pins. That holds beside a pin, whether or not I pinned the other channels there, and for leaps of up to 1e15 volatilities, after any gap and with any matrix. It holds past the end too, where each channel goes on from its value at the end, pinned or not, with no jump.
5. An increment is exactly the difference of two values.
6. A crossing chance is an honest probability, conditioned on its two ticks and the pinned ticks between them: it's from 0 to 1, it's 1 when those values show that the path has crossed, and over many seeds it averages to how often paths do cross.
7. A search gives exactly what reading every tick in turn would give, to the last bit. It never misses a tick because a crossing there was unlikely.
8. A query's work, and a search's average work, grow only with the logarithm of the span, even with the cache off, with no volatility, or with motion that's lost in rounding. For a tick past the end, the span counts as reaching the largest tick. A crossing chance may take one more step for each pinned tick in its interval. More channels, more limits and those pinned ticks may add to a search's work, but pins far past a limit's answer don't.
9. If my settings are accepted, turning `runs_on` on changes no answer within the span, to the last bit.
10. Past the end, a channel with no volatility is exactly on its line, if its drift, its starting value and the line's values up to that tick are whole numbers of at most 1e15 in size, and none of its pins is off the line.
11. Bad input is refused with a reason, and I never get a NaN, an infinity or a panic.

## Other rules

### What a forced pin may miss by
The allowance is the sum of three parts:
- It has 1e-12 of the numbers involved, which are the pins, the starting values, and the drift and standard deviation since the start. A channel with no volatility gets only this.
- It has 1e-8 of the random motion that each forcing pin calls for beyond those before it, since the correlations are rounded too. A pin excuses no more than twice its pull on the forced channel, directly or through the other pinned ones.
- It has ten of the standard deviations that the other pinned channels leave the forced one. A variance that was lost doesn't count.

These rules adjust it:
- Between two channels whose correlation is exactly 1 or -1, the 1e-8 is only 1e-14, and pins on other channels excuse nothing.
- A drift that doesn't cancel counts in full. So two perfectly correlated channels with drifts of 1 and 2 may miss by about 6,700 at tick 2^50, when they're pinned near their trends.
- A drift that cancels out between the channels excuses only its own rounding, and nothing if it cancels exactly. So if a path was pinned thousands of standard deviations against such a drift, its values may be too roughly rounded to pin another path.
- A pin with large numbers excuses no conflict that it has no part in. Pins that miss their allowance by themselves, with 1e-7 in place of the 1e-8, are still refused beside one that could excuse four times as much as any of them, unless the matrix ties it to them by more than its rounding, which is about 1e-9 of correlations that cancel. They're accepted if they're just where that rounding shifts them, to within 1e-4 of the shift or of a tick's motion.
- If a forced pin misses its allowance and holds more than ten shares of another pinned channel, that one's pin is judged as the forced one instead.

### After a miss is accepted
- A channel with volatility bends slowly to meet the pin, and carries on from there, so the miss stays between that channel and the others. One under 1e-4 of a tick's motion is only written over the value at its tick.
- A channel with no volatility takes the pin's value at its tick, and may drop back to its line afterward.

### Settings
- A repeated pin is accepted, and the order of the pins doesn't affect the path.
- A span may be a single tick, and can still run on.
- A correlation matrix may miss symmetry, its diagonal of ones or positive semidefiniteness by about 1e-9. With more than ten channels, it may miss positive semidefiniteness by 1e-10 for each, so a possible matrix of any size is accepted at ten decimals.
- Two channels share one random motion if their entry below the matrix's diagonal is 1 or -1, or a little beyond, however the other entries are rounded.
- Beside a leap, a channel that's a mix of more recently pinned ones, to within 1e-8 of its standard deviation, is taken to be exactly that mix.
- A seed's path should stay the same from one version of the package to the next, except where a fix to its accuracy needs a change.

### Queries and searches
- The two ticks of a query may be equal, or in either order.
- An infinite threshold is never crossed.
- An empty list of limits isn't an error, and is never reached.
- For a highest or lowest value, 0 ties with -0.
- A search with a bad tick or limit is refused even if another limit is reached at once. A NaN level is a `nan_threshold`.
- A search's splits add to the count in `splits()`.
