# Notes

## Open questions about the spec
- **What is "the expected time spent in each state"?** It's taken to be the ticks spent there since the start, given every observation so far. It could also mean how long a typical stay lasts, but that's just 1 divided by the chance of leaving, and needs no observations.
- **What is a "step" back?** It's taken to be a tick that had an accepted observation, or the start. The silent ticks between those steps can be asked about too, so counting back in ticks also works.
- **Does a probability that equals the threshold "pass" it?** No, it has to be above it, by the margin for rounding that the README gives. That's the reading that names fewer states.
- **Which states are "plausible"?** All those whose probability isn't exactly zero, however small it is.
- **Does time pass for an impossible observation?** Yes. The beliefs are "unchanged by it", so they become what silence until its tick would have made them.
- **Should time be counted by default?** It is, since the spec lists it among the answers, though a few hundred states then need gigabytes. With `counts_time` off, `expected_ticks` panics, as for any caller's mistake. It could return none instead, which every caller would have to unwrap.
- **Is an observation that's all but impossible accepted?** Yes, with no warning, though after a vast gap rounding can then decide the probabilities, and so name a state. The README has an example. Keeping more digits in the jumps would put that off, and slow every jump.

## Rules that must always hold
1. A state that can't be reached has a probability of exactly zero.
2. A state that's still possible is never ruled out, however long the evidence has gone against it.
3. An observation is reported as impossible exactly when no plausible state could have produced it, and then it changes no belief.
4. A state is named only when its probability is above my threshold.
5. The probabilities, the revised ones and the expected times are those that my model and my observations imply, up to rounding.
6. A long silence gives the same beliefs as going through it a tick at a time, and doesn't take long.
7. A call that's refused changes nothing.

## Other rules
- If a state's chances add up to within 1e-12 of 1, they're taken to add up to 1, so that rounding leaves it no chance of staying. A smaller chance of staying than that has to be declared.
- A probability or an expected time that's above zero but below the smallest normal F64, about 2e-308, is returned as that number.
- Several observations at one tick are treated as independent, and make one step. One at the starting tick is part of the start.
- An observation that arrives after the time has been advanced past it counts at its own tick, and the current tick stays where it is.
- If the two likeliest states are tied, neither is named. Revised estimates name a state by the same rule as the current one.
