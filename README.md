# beliefs

This Stet package tells you how likely something is that you can't see directly, such as whether a room is occupied or a pump is failing. You declare the states that it can be in and their chances of changing, and then pass in noisy observations as they arrive. A tracker gives you each state's probability now, earlier or in the future, and the time that's been spent in each. It uses the forward algorithm for a hidden Markov model.

- A **tick** is your unit of time, such as a minute. Ticks are numbered, and the state can change once in each.
- A **likelihood** says how likely an observation would be in one state. A motion sensor might fire 70% of the time in an occupied room, and 5% in an empty one, so its likelihoods are 0.7 and 0.05. A likelihood of 0 rules its state out.
- A **step** is the starting tick, or a tick at which an observation was accepted.

## Getting started

In an empty folder, make a program and add the package to it. Replace `path/to/beliefs` with the folder that this file is in.

```sh
stet new . tool empty
stet add path/to/beliefs sensors/beliefs
```

Replace all of src/main.stet with this example, in which a tick is a minute.

```stet
import sensors/beliefs { Change, Settings, Tracker }

type Room = empty | occupied

fn motion(room: Room) -> F64 { if room == :occupied { 0.7 } else { 0.05 } }

fn main() {
  var room = Tracker<Room>.new(
    [(:empty, 0.9), (:occupied, 0.1)],
    [
      Change { from: :empty, to: :occupied, chance: 0.01 },
      Change { from: :occupied, to: :empty, chance: 0.02 },
    ],
    Settings { confidence: 0.9, allowed_lateness: 5 },
  )

  for minute in [30, 32] {
    if room.observe(minute, motion) == :impossible { Log.line("check the sensor") }
  }

  room.advance_to(35)
  now = room.current()
  Console.print(now.probabilities[:occupied].to_fixed(2))  // 0.92
  Console.print(now.state?.name else "unsure")  // occupied
  Console.print(room.forecast(60).probabilities[:occupied].to_fixed(2))  // 0.61

  if room.revised(1) is some(then) {
    Console.print("{then.tick}: {then.probabilities[:occupied].to_fixed(2)}")  // 30: 0.98
  }

  Console.print(room.expected_ticks()[:occupied].to_fixed(1))  // 22.1

  // A slower sensor now reports that the room looked empty at minute 31.
  _ = room.observe(31, state => if state == :empty { 0.99 } else { 0.01 })
  Console.print(room.current().probabilities[:occupied].to_fixed(2))  // 0.41, still at minute 35
}
```

Then run it. It prints the six answers that are in its comments.

```sh
stet run
```

There's a longer example in demo/main.stet.

## Calls and settings

| Call | What it does |
|-|-|
| `Tracker<State>.new(states, changes, settings)` | It takes each state with its starting weight, and the chances of changing in one tick. A state can be a case of your own type, a Text or an integer. A bad model fails with a `ModelError` that says what's wrong. |
| `observe(tick, likelihood_in)` | It takes an observation, as a function that gives each state's likelihood. It returns `:accepted`, or `:impossible` if no state that's still possible could have produced it. Time then passes as if nothing had been observed. |
| `advance_to(tick)` | It lets time pass with nothing observed, which can't be undone. |
| `current()` | It returns an `Estimate`, which has the `tick`, each state's `probabilities`, and the `state` that it names, if any. |
| `forecast(tick)` | It returns the estimate that advancing to a tick would give, but lets no time pass. The tracker has to be editable. |
| `revised(steps_back)` | It returns the estimate for an earlier step, given all that's been observed since. The latest step is 0 steps back, and one that's beyond the hindsight gives none. |
| `revised_at(tick)` | It does the same for any tick from the oldest of those steps to the current tick. |
| `expected_ticks()` | It returns the time spent in each state since the starting tick, given every observation so far. |

| Setting | Default | What it means |
|-|-|-|
| `confidence` | 0.95 | A state is named only if its probability is above this threshold, which is at least 0 and less than 1. |
| `hindsight` | 8 | This many steps back can be revised. |
| `start_tick` | 0 | The starting weights describe this tick. **Set it if your ticks are clock times.** |
| `counts_time` | true | Turn this off if you have many states and don't need `expected_ticks`, which then panics. |
| `allowed_lateness` | 0 | An observation may be for this many ticks before the latest step. |
| `sway_limit` | none | One observation can favor a state by at most this factor, over another whose likelihood isn't 0. It's finite, and at least 1. |

`observe` fails with a `Refusal` if its tick is before the start or more than the allowed lateness before the latest step, or if a likelihood is negative or isn't finite. `advance_to` and `forecast` fail if their tick is before the current one.

## What's proved

These hold for any model and any sequence of calls, and are checked with states of type Text. They say which probabilities and times are zero, and not what the others are.

- **A state that can't be reached has a probability of exactly zero,** in every estimate, and no expected time until it can be.
- **A probability is zero exactly when the model and the accepted observations rule its state out.** An expected time is zero exactly when no history that they allow has spent a tick in its state.
- **An observation is impossible exactly when** its likelihood is 0 in every state that the observations before and after it leave possible. It then only moves the current tick up to its own, if that's later.
- **A state is named exactly when** the probability that's returned for it leads the threshold, and every other state's, by more than 1e-9, or by more than it falls short of 1.
- **A model is accepted exactly when it's valid,** as Models describes below, and it allows just the changes and stays that are described there.
- **`observe`, `advance_to` and `forecast` fail in just the cases above,** and then change nothing.
- **A forecast is exactly the estimate that advancing a copy gives,** and leaves what the tracker knows as it was.
- **Hindsight reaches exactly as far as you set it.** Beyond it and the allowed lateness, at most one step is kept.
- **A late observation takes its place by tick, and replaces no other.** The earlier steps that are still kept are unchanged, and which states the later ones rule out is worked out again.
- **The sway limit never rules a state in or out, or lets one overtake another in an observation.** If an observation makes a new step, just the likelihoods that are beyond the limit are raised to it.
- **No call panics or runs forever,** apart from running out of memory, your own code, and two checks at run time. `expected_ticks` panics if time isn't counted, and the tracker panics if one of its 128-bit exponents overflows. By an estimate that isn't proved, that takes over 2^120 observations.

## What's only tested

**The values that aren't zero are only tested,** as is all the arithmetic, including converting your numbers and applying the sway limit. Generated models of up to 6 states match separate reference algorithms to 12 digits, with late observations, sway limits or gaps of up to 2^63 ticks. With numbers near the ends of an F64's range, they match to 10 digits over a few ticks, and after longer gaps only their totals are checked.

These are only tested too:

- The order in which observations arrive changes the values only by rounding.
- The sway limit also applies to an observation that joins an existing step.
- Neither a forecast nor a sway limit that every observation is within changes a later answer, even in its rounding.
- Rounding chances to 32 bits rules no state in or out, for up to 12 chances that are each 0 or above 1e-6.
- The margin of 1e-9 keeps rounding from naming a state.
- The defaults are as shown, and each failure names the right fault.
- Long silences, long runs and repeated forecasts are quick.
- A program that imports the package can be released, and so can a library for Stet, Python, C, JavaScript or WebAssembly.

## Limits

- **A state that's ruled out still counts toward an observation's largest likelihood.** Under the sway limit, that can hide the difference between the other states.
- **One wild tick moves the current tick for good,** even if its observation is impossible, so check your timestamps.
- **A backlog of late observations takes time that grows with its square.** 20,000 of them among 20,000 steps took two minutes, so sort them in if you can.
- **An observation that's sent twice counts twice,** so drop any repeats.
- **A tracker can't be saved.** A new one that starts from `current()` keeps only the probabilities.
- **Digits are lost after an observation that the model made all but impossible.** If states that are left with a chance of 1/8 are seen to have lasted 10^9 ticks, about 9 digits of the split between them are right. After 2^62 ticks, none are.

## Fine points

### Models

The states have to be distinct, and their weights finite, not negative and not all 0. Only the weights' ratios matter. Each change has to be between declared states, be listed once, and have a chance from 0 to 1.

A change that isn't listed never happens, and what a state's changes leave over is its chance of staying. You may list that too, as a change from the state to itself. A state's chances have to add up to within 1e-6 of 1, or to less if its chance of staying isn't listed. Within 1e-6, they're scaled to add up to 1, so that rounding, even to 32 bits, leaves no chance of staying. A real chance of staying that's so small has to be listed.

### Clock times

All the time from the starting tick counts, even before your first observation. With Unix times and the default of 0, every tick since 1970 passes first, so a pump that can only break for good is named as broken, even after an hour of healthy readings.

### Late observations

An observation is late if it's for a tick before the latest step. It counts in full at its own tick, even beyond the hindsight, and every answer becomes what the accepted observations would have given in order. Of two that contradict each other, the first to arrive is kept, and the other is `:impossible`. One that's too late fails with `:too_early`, which holds the earliest tick that would be taken.

### Wild readings and tiny likelihoods

Set a sway limit, as in `Settings { sway_limit: 100.0 }`, if your sensor sometimes gives a reading that fits no state. Each likelihood above 0 then counts as at least its observation's largest divided by the limit, so a limit of 10 turns (200, 50, 1) into (200, 50, 20). Each observation is limited by itself, so readings that agree still add up. A lower limit gives fewer false alarms, but takes longer to name a real change.

A bad limit doesn't compile, or panics if it isn't a literal. `SwayLimit.of(number)` is none for a bad one, but don't pass that on, since none means no limit.

Only the ratios of an observation's likelihoods matter, and a state can come back from any amount of evidence against it. But **a likelihood of 0 rules its state out, even with a sway limit.** If yours could underflow, subtract the largest logarithm from each before you call `exp`, and raise each result to at least `F64.smallest_normal()`.

### Releasing

Your first `stet prove` or `stet release` repeats some of the package's proofs, which takes about 20 seconds. Code that calls a tracker can say `must only panic explicitly`, but not `must not panic`, because of the check on exponents. The exports of a library for Python or Rust have to use its own types in place of this package's settings, changes, outcomes and failures.

## Cost

With n states, crossing a gap between steps takes about n² operations for each bit that's set in its length. Each time that the longest gap so far doubles, there's a single cost of n³ operations and n² numbers of memory. Counting time multiplies all of those by about n. These times were measured by hand, with gaps of 1,000 ticks and every change possible.

| States | `counts_time` | The first gap | Each observation |
|-:|-|-:|-:|
| 2 | true | 0.02 ms | 0.001 ms |
| 10 | true | 1 ms | 0.08 ms |
| 30 | true | 80 ms | 2 ms |
| 100 | true | 10 s | 70 ms |
| 100 | false | 55 ms | 0.7 ms |
| 1,000 | false | 56 s | 70 ms |

- **A forecast** pays those single costs once, and the tracker keeps the result. With 30 states, the first for 1,440 ticks ahead took 75 ms, and each later one 0.02 ms. Advancing a copy pays them every time, and copies every kept step too.
- **A late observation** goes through the steps after it again, which takes one to two times as long as observing them did.
- **A step** within the allowed lateness takes about 400 bytes for 2 states, and 3 KB for 10. If the lateness is longer than the run, memory grows with every step.
- **A new tracker** took 9 s to make for 1,000 states with every change listed. Counting time sets aside n³ numbers, which is 670 MB for 300 states and over 20 GB for 1,000.

## Changing the package

beliefs.stet has the public calls, and its top says what a new one needs. src/filter.stet and src/filter/ run the algorithms, src/history.stet keeps the steps, and src/chain.stet crosses gaps. The basic calls are tested in beliefs.tests, and tests/ has a file for each other rule or reference algorithm. NOTES.md has the rules that must always hold. Check a change with `stet prove --thorough` and `stet test --thorough --scripts`.
