# Notes

## Open questions
- **What is a crossing chance conditioned on?** SPEC.md doesn't say. Here it's the chance that the continuous path touched the threshold, given its values at the two ticks and at every pinned tick between them. It doesn't look at the other ticks in between, so a caller who wants a sharper answer asks about shorter intervals.
- **May a crossing chance take longer when there are pins between its two ticks?** Here it does, by one term for each pinned tick, since leaving one out would give a wrong chance. The span still only adds its logarithm.

## Rules that always hold
1. I get exactly the same value at a tick, whatever I asked before and whatever the cache has forgotten.
2. My path passes exactly through every pin.
3. Pins that can't all hold are refused, and pins that can are accepted.
4. A query's work grows only with the logarithm of the span.
5. The motion is Brownian at every zoom, with the drift, volatility and correlations that I gave, conditioned on my pins.
6. A crossing chance is an honest probability: it's from 0 to 1, it's 1 when the path is known to have crossed, and over many seeds it averages to how often paths do cross.
7. Bad input is refused with a reason, and I never get a NaN or an infinity.
