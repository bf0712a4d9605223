# Reviews

## 2027-01-07, at d15725f (after the sway limit)

One bug was found. No wrong answer was, apart from the known gaps under "For the owner to decide".

### Bug: a program that imports the package can't be released

**Input.** Make a program with `stet new app tool`, and delete its sample's src/rules.stet, src/main.tests and test/run.sh. In it, run `stet add DIR sensors/beliefs`, put the README's example in src/main.stet, and run `stet release`.

**The right answer** is a release in out/main. SPEC.md asks for "a package that other programs import", and the README said that an importer's `stet release` repeats the proofs in a few seconds.

**What happened.** Nothing was built:

```
deps/sensors.beliefs/beliefs.stet:93:3: error: unproved: This value may not satisfy its `where` clause, and `must only panic explicitly` covers it. This is in package `sensors/beliefs`. Its author needs to fix it.
deps/sensors.beliefs/beliefs.stet:96:13: error: unproved: This call may not satisfy a `require` clause, and `must only panic explicitly` covers it. This is in package `sensors/beliefs`. Its author needs to fix it.
release: FAILED at the release.
```

It failed every time, with stet 20270105-b000e3838: with states of type Text, Int or a variant, with the default settings, and with a sway limit. The importer's `stet run`, `stet build` and `stet prove --thorough` pass, and so does the package's own `stet release`. The same steps fail at 57b4396, before the sway limit, and succeed at 92a0f40, before late observations. The README now warns of this at the end of "What's proved", so take that out with the fix.

### For the owner to decide

Each of these was seen, and follows from a rule or a gap that's already written down. "The room" starts at (1, 1), fills with a chance of 0.1, and empties with 0.2.

1. **A hard enough knock gets past the sway limit,** which is NOTES.md's open question. A pump starts healthy, breaks for good with a chance of 0.001, and has a limit of 100. Its readings are normal, with mean 2 and deviation 1 if it's healthy, and 5 and 2 if it's broken. Among readings of 2, one of 30 is shrugged off. At 45 the healthy density underflows to 0, so the pump is named as broken, with a probability of 1, even 1,000 healthy readings later. The README says how to avoid it.
2. **One bad timestamp spoils a tracker.** In the room, an impossible observation at tick 10^9 moves the current tick there. (1, 1000) at tick 5 is then accepted, but `current()` gives the long-run 0.333, and not 0.999. If the one at 10^9 is accepted instead, the real ones after it are refused as too early. Only a copy made beforehand undoes either.
3. **A backlog takes time that grows with its square.** In the room, with 20,000 readings at even ticks, another sensor's 20,000 at the odd ticks took 121 s as late observations. All 40,000 in order took 0.05 s. Likewise, asking for each of 20,000 revised steps took 13 s.
4. **A state that's ruled out still sets the sway limit's floor.** With starting weights (1, 1, 0), no changes and a limit of 10, the reading (9, 1, 100) leaves the first two states at 0.5 each, where no limit gives 0.9 and 0.1. That's the ticket's rule as written.
5. **Lost digits can name a state that's tied.** A and B start equal and are never entered again. A leaves for C with a chance of 1/8, and B for C or D with 1/16 each. A reading that allows just A and B should give 0.5 each. At tick 10^12 it gives A 0.500001, at 10^17 it gives 0.599, and at 2^62 it names A, at 0.99999999. A real user is unlikely to get there.

### What was tried

- From a program that imports the package, 12,000 generated runs were compared with a separate 260-bit reference. They had 1 to 4 states, numbers from 5e-324 to the largest F64, zeros, ties, limits from 1 to the largest F64, ticks up to 2^63 - 1, and late, impossible and refused observations, some sharing a tick. Every outcome, refusal and exact zero matched, and every value to 10 digits. With a confidence of 1 - 2^-53, three runs named a state that fell short by under 1e-17, which is rounding.
- The ticket's seven cases and the README's example gave their stated answers. A limit of 0.5, infinity or NaN panicked. Odd Text states, variants with payloads, u8 states and a forecast from a copy all worked.
- 400,000 wild readings that cancel out, at one tick and at many, left a tie unnamed. 500,000 readings took the same time with and without a limit.
- Three slips were planted in a copy, to check what's called proved. Refusing one odd likelihood stopped a proof. Skipping the limit for a reading that joins the latest step didn't, and nor did converting a tiny likelihood to a huge weight. The README named only the first of those two gaps, and now names both.
