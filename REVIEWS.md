# Reviews

## 2027-01-07, at d15725f (after the sway limit)

One bug was found. No wrong answer was, apart from the known gaps under "For the owner to decide".

### Bug: a program that imports the package can't be released

**Input.** Make a program with `stet new app tool`, and delete its sample's src/rules.stet, src/main.tests and test/run.sh. In it, run `stet add DIR sensors/beliefs`, put the README's example in src/main.stet, and run `stet release`.

**The right answer** is a release in out/main. SPEC.md asks for "a package that other programs import", and the README said that an importer's `stet release` repeats the proofs in a few seconds.

**What happened.** Nothing was built:

```
deps/sensors.beliefs/beliefs.stet:93:3: error: unproved: This value may not satisfy its `where` clause, and `must only panic explicitly` covers it. This is in package `sensors/beliefs`. Its author needs to fix it.
deps/sensors.beliefs/beliefs.stet:96:13: error: unproved: This call may not satisfy a `require` clause, and `must only panic explicitly` covers it. This is in package `sensors/beliefs`. Its author needs to fix it.
release: FAILED at the release.
```

It failed every time, with stet 20270105-b000e3838: with states of type Text, Int or a variant, with the default settings, and with a sway limit. The importer's `stet run`, `stet build` and `stet prove --thorough` pass, and so does the package's own `stet release`. The same steps fail at 57b4396, before the sway limit, and succeed at 92a0f40, before late observations. The README now warns of this at the end of "What's proved", so take that out with the fix.

### For the owner to decide

Each of these was seen, and follows from a rule or a gap that's already written down. "The room" starts at (1, 1), fills with a chance of 0.1, and empties with 0.2.

1. **A hard enough knock gets past the sway limit,** which is NOTES.md's open question. A pump starts healthy, breaks for good with a chance of 0.001, and has a limit of 100. Its readings are normal, with mean 2 and deviation 1 if it's healthy, and 5 and 2 if it's broken. Among readings of 2, one of 30 is shrugged off. At 45 the healthy density underflows to 0, so the pump is named as broken, with a probability of 1, even 1,000 healthy readings later. The README says how to avoid it.
2. **One bad timestamp spoils a tracker.** In the room, an impossible observation at tick 10^9 moves the current tick there. (1, 1000) at tick 5 is then accepted, but `current()` gives the long-run 0.333, and not 0.999. If the one at 10^9 is accepted instead, the real ones after it are refused as too early. Only a copy made beforehand undoes either.
3. **A backlog takes time that grows with its square.** In the room, with 20,000 readings at even ticks, another sensor's 20,000 at the odd ticks took 121 s as late observations. All 40,000 in order took 0.05 s. Likewise, asking for each of 20,000 revised steps took 13 s.
4. **A state that's ruled out still sets the sway limit's floor.** With starting weights (1, 1, 0), no changes and a limit of 10, the reading (9, 1, 100) leaves the first two states at 0.5 each, where no limit gives 0.9 and 0.1. That's the ticket's rule as written.
5. **Lost digits can name a state that's tied.** A and B start equal and are never entered again. A leaves for C with a chance of 1/8, and B for C or D with 1/16 each. A reading that allows just A and B should give 0.5 each. At tick 10^12 it gives A 0.500001, at 10^17 it gives 0.599, and at 2^62 it names A, at 0.99999999. A real user is unlikely to get there.

### What was tried

- From a program that imports the package, 12,000 generated runs were compared with a separate 260-bit reference. They had 1 to 4 states, numbers from 5e-324 to the largest F64, zeros, ties, limits from 1 to the largest F64, ticks up to 2^63 - 1, and late, impossible and refused observations, some sharing a tick. Every outcome, refusal and exact zero matched, and every value to 10 digits. With a confidence of 1 - 2^-53, three runs named a state that fell short by under 1e-17, which is rounding.
- The ticket's seven cases and the README's example gave their stated answers. A limit of 0.5, infinity or NaN panicked. Odd Text states, variants with payloads, u8 states and a forecast from a copy all worked.
- 400,000 wild readings that cancel out, at one tick and at many, left a tie unnamed. 500,000 readings took the same time with and without a limit.
- Three slips were planted in a copy, to check what's called proved. Refusing one odd likelihood stopped a proof. Skipping the limit for a reading that joins the latest step didn't, and nor did converting a tiny likelihood to a huge weight. The README named only the first of those two gaps, and now names both.

## 2027-01-07, at 244c587 (a second look, at how importers would use it)

Two new bugs were found, and both make forecasts slow. No wrong answer was, apart from the gaps under "For the owner to decide". **The release bug above is still there,** and it also stops `stet release --lib python` of a library that imports the package.

Both inputs forecast after every reading, as the README says to ("To forecast, advance a copy"), in a program made by `stet build`. Their n states are the Ints from 0, with equal starting weights.

```stet
for tick in 1..=count {
  _ = tracker.observe(tick, state => if state == (tick / 50) % n { 0.9 } else { 0.1 })
  var forecast = copy tracker
  forecast.advance_to(tick + ahead)
  sum += forecast.current().probabilities[0]
}
```

### Bug 1: with a long allowed lateness, a run with forecasts takes time that grows with its square

**Input.** The room, with a reading each second and an `allowed_lateness` of 86,400, which is a day. `ahead` is 5. No reading is actually late.

**The right answer** is a day's forecasts in about a second at most. The README prices a gap by its length and the number of states, and names only memory as the price of an allowed lateness that isn't used. The same 86,400 forecasts came out, bit for bit, in 0.11 s with no allowed lateness, and in 0.04 s by advancing the tracker itself, which a user can't undo.

**What happened.** 10,000 readings took 11 s, 20,000 took 72 s, and 40,000 took 339 s. The whole day was stopped unfinished after 25 minutes. With an allowed lateness of 3,600, the day took 22 s.

### Bug 2: every forecast takes as long as a first gap

**Input.** 30 states in a ring, each changing to either neighbor with a chance of 0.01, and the default settings. There's a reading each minute for a week, and a forecast for a day later, so `count` is 10,080 and `ahead` is 1,440.

**The right answer** is the week in seconds. The README calls a gap of a new length "a single cost", and every forecast here crosses the same gap. The same forecasts came out, bit for bit, in 1.1 s by advancing the tracker itself.

**What happened.** It took 426 s, or 42 ms for each forecast. With `counts_time` off it took 9 s.

### For the owner to decide

Each of these was seen. None breaks a rule that's written down.

1. **Clock times with the default `start_tick` give a confident false alarm.** A pump starts healthy, and breaks for good with a chance of 0.0001 a second. It gets 3,600 readings of (100, 1), in favor of healthy, at Unix times from 1,799,362,800. Each is accepted, yet it's named as broken, with a probability of 1 and an expected 57 years in that state. With `start_tick` set, it's healthy, at 0.999999. For a ring of 100 states, a first reading in Unix milliseconds took 22 s and 1 GB. The README gives the default, but no warning.
2. **Chances held as F32s can make an unreachable state reachable.** "Starting" always changes, to "running" with 0.9 or "stalled" with 0.1. As F32s, those compile with no conversion, and leave a chance of staying of 2e-8, which is beyond the 1e-12 that's forgiven. A reading at tick 100 that fits only "starting" is then accepted, and names it with a probability of 1. With F64s it's `:impossible`. The F32 values of 0.6 and 0.4 are refused, as adding up to more than 1.
3. **A tracker can't be saved across a restart.** A record that holds one and says `is Bytes` doesn't compile. A new tracker made from `current()` keeps the probabilities, but loses the expected times and the hindsight, and refuses late readings from before the restart.
4. **A reading that's delivered twice counts twice.** In the room, (1, 10) at tick 4 gives 0.856 and names nothing. Sent again, it gives 0.983 and names occupied. That's NOTES.md's rule for one tick, so a caller whose sensors retry has to drop the repeats.

### What was tried

- 900 generated runs of 14 calls, with 5 to 14 states, were compared with a separate 110-digit reference. The models were cycles, near-cycles, one-way ladders, unconnected groups, alternating layers, and mixed chances from 1e-18 to 0.3. They had gaps up to 10^10, starts in Unix milliseconds, hindsights from 0 to 2^56, and late, impossible and refused readings. Two expected times in each run that counted time were checked by differentiating the likelihood. Every outcome, name and zero probability matched. Values matched to 12 digits, or to nearly 8 for ladders with the longest gaps, where the README warns of lost digits. Near-cycles, with chances up to 0.99999999999, matched that well only when the reference used the same F64s, and to 6 digits when it used the decimals as typed.
- Those runs gave the same output, byte for byte, from a native program and from an importer built as a JavaScript, a WebAssembly and a Python library.
- The ticket's late case gave its answer with states that were Bools, Chars, tuples, records, lists, recursive variants, i128s and the extreme Ints.
- Settings read from JSON were refused when out of range, infinite or NaN. The extreme Ints as ticks or steps back were refused or gave none. A likelihood function with side effects was called once for each state, even for a late reading. 64 copies of a tracker fed on several cores agreed with the same ones fed in turn.
- 10 million readings took 3 s, with no growth in memory. A million took about a second or less with 500,000 steps kept, even with `expected_ticks`, `revised(3)` or a slightly late reading after each. An importer's `stet prove deps` passed.
