# Notes

## Open questions about the spec
- **Does rule 13 cover an importer that says `must not panic`?** No. That line refuses the package's one `panic`, for an exponent that overflows after more than 2^120 observations. Removing it would take a silently wrong number, against rule 5, or a limit on observations that SPEC.md doesn't give. `must only panic explicitly` works.

## Rules that must always hold
1. A state that can't be reached has a probability of exactly zero.
2. A state that's still possible is never ruled out, however long the evidence has gone against it.
3. An observation is reported as impossible exactly when no history that the model allows fits both it and every accepted observation, for an earlier tick or a later one. Then it changes no belief, and a late one changes nothing at all.
4. A state is named only when its probability is above my threshold, by the margin of 1e-9.
5. The probabilities, the revised ones and the expected times are those that my model and my observations imply, up to rounding, once each observation has been cut down to the sway limit, if there is one.
6. A long silence gives the same beliefs as going through it a tick at a time, and doesn't take long.
7. A call that's refused changes nothing.
8. The same accepted observations give the same answers in whatever order they arrived: the same exact zeros, and the other values up to rounding.
9. No observation from the start onward is refused as too early if it's within the allowed lateness of the latest step, however many steps have come since, and whatever the hindsight.
10. Memory grows only with the steps within the allowed lateness and the hindsight, and not with the length of the run. The average work for an observation that's in order doesn't grow with the allowed lateness.
11. A wild reading gives the same answers, up to rounding, as the tamer one that it's cut down to.
12. With no sway limit, or with observations that are all within it, every answer is exactly what the likelihoods as given lead to.
13. The package never stops a program that imports it from being released, whatever its type of state, and nor a library.
14. A forecast, for any tick from the current one onward, is exactly the estimate that advancing a copy gives.
15. A forecast changes none of the tracker's later answers, and its work doesn't grow with the number of steps that are kept. The cost of a first gap is paid once, and not for each forecast.

## Other rules
- Whether a state's chances are within 1e-6 of 1 goes by their sum as F64s, so rounding decides at the very limit. A lone chance of 0.999999 is just outside it, and leaves a chance of staying.
- A probability or an expected time that's above zero but below the smallest normal F64, about 2e-308, is returned as that number.
- Several observations at one tick are treated as independent, and make one step. One at the starting tick is part of the start.
- An observation that arrives after the time has been advanced past it counts at its own tick, and the current tick stays where it is.
- An observation that's both too early and has a bad likelihood is refused as too early.
- If the two likeliest states are tied, neither is named. Revised estimates name a state by the same rule as the current one.
