# Notes

## Rules that must always hold
1. A state that can't be reached has a probability of exactly zero, and a state that's still possible is never ruled out, however long the evidence has gone against it.
2. An observation is reported as impossible exactly when no history that the model allows fits both it and every accepted observation, for an earlier tick or a later one. Then it changes no belief, and a late one changes nothing at all.
3. A state is named only when its probability is above the user's threshold, by the margin of 1e-9.
4. The probabilities, the revised ones and the expected times are those that the model and the accepted observations imply, in whatever order they arrived: the same exact zeros, and the other values up to rounding. An observation that's beyond the sway limit counts as the tamer one that it's cut down to, and a limit that every observation is within changes no answer, even in its rounding.
5. A long silence gives the same beliefs as going through it a tick at a time, and doesn't take long.
6. A call that's refused changes nothing.
7. No observation from the start onward is refused as too early if it's within the allowed lateness of the latest step, however many steps have come since, and whatever the hindsight.
8. Memory grows only with the steps within the allowed lateness and the hindsight, and not with the length of the run. The average work for an observation that's in order doesn't grow with the allowed lateness.
9. A forecast, for any tick from the current one onward, is exactly the estimate that advancing a copy gives, and changes none of the tracker's later answers. Its work doesn't grow with the number of steps that are kept, and the cost of a first gap is paid once, and not for each forecast.
10. The package never stops a program or a library that imports it from being released, whatever its type of state. This doesn't cover an importer that says `must not panic`.

## Other rules
- A state's chances are added as F64s, in the order that they were given, so rounding decides at the very limit of 1e-6. A lone chance of 0.999999 is just outside it, and leaves a chance of staying.
- The starting tick and the allowed lateness can't be negative, and may be as large as any tick.
- A tick's time counts toward the state that it starts in.
- A probability or an expected time that's above zero but below the smallest normal F64, about 2e-308, is returned as that number.
- Several observations at one tick are treated as independent, and make one step. One at the starting tick is part of the start.
- An observation that arrives after the time has been advanced past it counts at its own tick, and the current tick stays where it is.
- A late observation that makes a new step can push the oldest step out of the hindsight.
- The sway limit applies only to likelihoods, and not to starting weights or chances of changing.
- An observation that's both too early and has a bad likelihood is refused as too early. One with several bad likelihoods is refused for the first.
- Revised estimates name a state by the same rule as the current one.
