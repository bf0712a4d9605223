# beliefs

Keeps running probabilities over hidden states, such as whether a room is occupied, from noisy observations at irregular times. It runs the forward algorithm for a hidden Markov model, jumps across silent ticks, revises its last few estimates with hindsight, takes in observations that arrive late, and can limit how far one wild reading sways it.

Add it to a program with `stet add DIR sensors/beliefs`, where DIR is this folder. A library adds it the same way. If that's for Python or Rust, its exports have to use its own types in place of this package's settings, changes, outcomes and failures.

```stet
import sensors/beliefs { Change, Settings, Tracker }

type Room = empty | occupied

fn motion(room: Room) -> F64 { if room == :occupied { 0.7 } else { 0.05 } }

fn main() {
  var room = Tracker<Room>.new(
    [(:empty, 0.9), (:occupied, 0.1)],
    [
      Change { from: :empty, to: :occupied, chance: 0.01 },
      Change { from: :occupied, to: :empty, chance: 0.02 },
    ],
    Settings { confidence: 0.9, allowed_lateness: 5 },
  )

  for minute in [30, 32] {
    if room.observe(minute, motion) == :impossible { Log.line("check the sensor") }
  }

  room.advance_to(35)
  now = room.current()
  Console.print(now.probabilities[:occupied].to_fixed(2))  // 0.92
  Console.print(now.state?.name else "unsure")  // occupied
  Console.print(room.forecast(60).probabilities[:occupied].to_fixed(2))  // 0.61

  if room.revised(1) is some(then) {
    Console.print("{then.tick}: {then.probabilities[:occupied].to_fixed(2)}")  // 30: 0.98
  }

  Console.print(room.expected_ticks()[:occupied].to_fixed(1))  // 22.1

  // A slower sensor now reports that the room looked empty at minute 31.
  _ = room.observe(31, state => if state == :empty { 0.99 } else { 0.01 })
  Console.print(room.current().probabilities[:occupied].to_fixed(2))  // 0.41, still at minute 35
}
```

demo/main.stet is a longer example. Build it with `stet build demo/main.stet -o tmp/demo`.

## Calls

| Call | What it does |
|-|-|
| `Tracker<State>.new(states, changes, settings)` | Takes each state with its starting weight, and the chances of changing in one tick. A state can be a case of your own type, a Text or an integer. It fails with a `ModelError` that names what's wrong. |
| `observe(tick, likelihood_in)` | Takes in an observation, as a function that says how likely it would be in each state. It returns `:accepted`, or `:impossible` if no state that's still possible at its tick could have produced it. Then time passes as if nothing had been observed. |
| `advance_to(tick)` | Lets time pass in silence. That can't be undone, so to look ahead, use `forecast`. |
| `current()` | Returns an `Estimate`: the `tick`, each state's `probabilities`, and the `state` that's above your threshold, if any. |
| `forecast(tick)` | Returns exactly the estimate that advancing to a tick would give, but lets no time pass and changes no later answer. The tracker has to be editable, since it keeps the work of crossing the gap for next time. |
| `revised(steps_back)` | Returns the estimate for an earlier step, given all that's been observed since, or none if it's beyond the hindsight. A step is the start, or a tick with an accepted observation, and the latest is 0 steps back. |
| `revised_at(tick)` | Does the same for any tick from the oldest of those steps to the current tick. |
| `expected_ticks()` | Returns the time spent in each state from the starting tick to the current one, given every observation so far. A tick counts toward the state that it starts in. |

| Setting | Default | What it is |
|-|-|-|
| `confidence` | 0.95 | A state is named only if its probability is above this. It's at least 0, and less than 1. |
| `hindsight` | 8 | How many steps back can be revised. |
| `start_tick` | 0 | The tick that the starting weights describe. It can't be negative. Set it if your ticks are clock times. |
| `counts_time` | true | Turn it off if you have many states and don't need `expected_ticks`, which then panics. |
| `allowed_lateness` | 0 | How many ticks before the latest step an observation may be for. It can't be negative, and may be as large as any tick. |
| `sway_limit` | none | The largest factor by which one observation can favor a state over another whose likelihood isn't 0. It's finite, and at least 1. |

**All the time from the starting tick counts, even before your first observation.** If your ticks are clock times, such as Unix times, set `start_tick` to the time at which your starting weights hold, in the same unit. That's usually when you start tracking, or your earliest reading's time. With the default of 0, the tracker first lets every tick since 1970 pass in silence. A pump that can only break for good is then named as broken, even after an hour of healthy readings, and the expected times count those years too.

- A change that isn't listed never happens, and what a state's changes leave over is its chance of staying. If you list that too, as a change from the state to itself, its chances have to add up to 1.
- **If a state's chances add up to within 1e-6 of 1, they're scaled to add up to 1,** so that rounding, even to 32 bits, leaves it no chance of staying. A chance of staying of about 1e-6 or less has to be listed, and then it counts, however small it is. A total that's any further above 1 is refused, and so is any single chance above 1.
- Starting weights and likelihoods needn't add up to 1, since only their ratios matter. If your densities could underflow to 0, subtract the largest log density from each before you call `exp`, and then raise each result to at least `F64.smallest_normal()`. Otherwise one wild reading can still give a likelihood of 0, which rules its state out, even with a sway limit.
- A probability is 0 only if its state is ruled out. The tracker's own numbers have a far wider range than an F64, so a state can come back from any amount of evidence against it.
- `observe` fails with a `Refusal` if its tick is before the start, or is more than the allowed lateness before the latest step's, or if a likelihood is negative or isn't finite. `advance_to` and `forecast` fail with `:too_early` if their tick is before the current one.

## Late observations

An observation is late if it's for a tick before the latest step's. Set `allowed_lateness`, and pass it to `observe` like any other, as the end of the example does.

- It counts at its own tick, and the current tick stays. Every answer becomes what the accepted observations would have given in order of tick.
- One that's too late fails with `:too_early`, which holds the earliest tick that would be taken. Neither `advance_to` nor an impossible observation moves that limit.
- It's `:impossible` if no history that the model allows fits both it and every accepted observation, earlier or later. It then changes nothing, so of two that contradict each other, the first to arrive is kept.
- It joins the step at its tick, or makes a new one there, which can push the oldest out of the hindsight. It counts in full even if it's beyond the hindsight, and doesn't extend it.

## Wild readings

Set a sway limit, as in `Settings { sway_limit: 100.0 }`, if your sensor sometimes gives a reading that fits no state. A knock on a pump's vibration sensor may fit cavitating trillions of times better than healthy, though it fits neither, and with no limit one knock raises an alarm. A lower limit gives fewer false alarms, but takes more readings to name a real change.

- A likelihood that's smaller than its observation's largest by a factor of more than the limit counts as the largest divided by the limit. The others count as given. So with a limit of 10, (200, 50, 1) counts as (200, 50, 20), on any scale. The current estimate, the revised ones and the expected times all follow from that.
- **A likelihood of exactly 0 stays 0.** It still rules its state out, and can still make an observation `:impossible`. If you only mean very unlikely, or your density could underflow, give at least `F64.smallest_normal()`, as described under Calls.
- Each observation is limited by itself, even if it's late or shares a tick with others, so readings that agree still add up.
- Starting weights and chances of changing aren't limited.
- The limit's type is `SwayLimit`, so no `Settings` can hold one that's below 1 or isn't finite. Such a literal doesn't compile, and any other such number panics. If the number comes from outside, test it with `SwayLimit.of(number)`, which is none for a bad one. Don't pass that none on, since it would mean no limit.

## Cost

With n states, crossing a gap takes about n² operations for each bit that's set in its length. Each time that the longest gap so far doubles, there's a single cost of n³ operations and n² numbers of memory. Counting time multiplies all of those by about n. These were measured with gaps of 1,000 ticks, and every change possible:

| States | `counts_time` | The first gap | Each observation |
|-:|-|-:|-:|
| 2 | true | 0.02 ms | 0.001 ms |
| 10 | true | 1 ms | 0.08 ms |
| 30 | true | 80 ms | 2 ms |
| 100 | true | 10 s | 70 ms |
| 100 | false | 55 ms | 0.7 ms |
| 1,000 | false | 56 s | 70 ms |

**A forecast crosses the gap from the latest step,** and its work doesn't depend on how many steps are kept. If that's the longest gap so far, it pays the single costs above, and the tracker keeps the result, and so the memory. After that, counting time adds nothing to it. With 30 states, the first forecast for 1,440 ticks ahead took 75 ms, and each later one 0.02 ms.

**Advancing a copy gives the same estimate, but can cost far more.** It copies every kept step, which took 20 ms for 86,400 steps of 2 states. And what a copy works out is lost with it, so each one pays the single costs again, which was 70 ms for each of those forecasts with 30 states.

**A late observation goes through the steps after it again,** which takes about one to two times as long as observing them did. The silences between them are still jumped. With 2 states and a step at every tick, one that's 3 steps late takes under 0.001 ms, and one that's 100,000 steps late takes about 50 ms. The average work for an observation that's in order doesn't depend on the allowed lateness.

Only the steps within the hindsight or the allowed lateness are kept, and at most one more. Each holds 2n numbers, and those kept for late observations hold n² more if time is counted. That was about 400 bytes a step for 2 states, and 3 KB for 10. So if the allowed lateness is longer than the run, memory grows with every step.

`Tracker.new` goes through the changes once for each state, which took 9 s for 1,000 Text states with every change listed. If time is counted, it also sets aside n³ numbers, however few the changes are. That was 670 MB for 300 states, and would be over 20 GB for 1,000, so turn `counts_time` off for a model of that size.

## What's proved

These hold for any model and any sequence of calls. The proofs are checked with states of type Text, and with a likelihood function that may give any number for each state. They say which probabilities and times are zero, and not what the others are. Beyond which results are zero, the tracker's arithmetic is only tested. That includes converting your numbers to its own, and the comparing and dividing that the sway limit does.

- **No call panics or runs forever,** apart from the two checks at run time below. That doesn't cover running out of memory, or your own code, such as your likelihood function.
- **A model is accepted exactly when it's valid.** Its states are distinct, and their weights are finite, not negative and not all 0. Each change is between declared states, is listed once and has a chance from 0 to 1. Each state's chances add up to within 1e-6 of 1, or to less if its chance of staying isn't listed. They're added as F64s, in the order that you gave them.
- **A state that can't be reached at a tick has a probability of exactly zero there,** in current and revised estimates and in forecasts. If it couldn't be reached at any tick before the current one, its expected time is exactly zero too. Reaching it takes a starting weight above 0, and a chance above 0 for each tick on the way. A move has such a chance exactly when you declared one above 0, or it's a stay and the state's chances fall short of 1 by more than 1e-6.
- **A probability, whether current, revised or forecast, is zero exactly when the model and the accepted observations rule its state out** at that tick, however long the gaps are. An expected time is zero exactly when no path that they allow has spent a tick in its state.
- **Hindsight reaches exactly as far as you set it.** The latest step is kept, with the `hindsight` steps before it, or all of them if there are fewer. `revised` answers for just those steps, and `revised_at` for just the ticks from the oldest of them to the current one, whatever the allowed lateness.
- **An observation is reported as impossible exactly when** its likelihood is 0 in every state that's still possible at its tick, given the accepted observations both before and after it. It then only moves the current tick up to its own, if that's later, and leaves the beliefs, the kept steps, the time that's been counted and the limit on lateness as they were.
- **A late observation that's accepted takes its place by tick, and replaces no other.** The earlier steps that are still kept are unchanged. The later ones keep their ticks and their observations, and which states they rule out is worked out again.
- **The sway limit never rules a state in or out.**
- **An observation is cut down to your sway limit.** Each likelihood that's above 0 but below the largest divided by the limit is raised to that number, and no other is changed, so no state overtakes another. With no limit, none is changed. That's proved of what's recorded for an observation that makes a new step, late or not. It's only tested for one at the starting tick, or at a tick that already has an observation.
- **No step is kept that isn't needed.** Each is within the hindsight or the allowed lateness, or is the last one before the earliest tick that would be taken.
- **A state is named exactly when** the probability that's returned for it leads the threshold, and every other state's, by more than 1e-9. That margin is there so that rounding doesn't break a tie. Within 1e-9 of 1, a probability only has to lead by more than it falls short of 1.
- **A forecast is exactly the estimate that advancing a copy gives,** to the last bit.
- **A forecast leaves what the tracker knows as it was:** the current tick, the beliefs, the kept steps, the time that's been counted and the limit on lateness.
- **`observe`, `advance_to` and `forecast` fail in just the cases under Calls,** and a call that fails changes nothing.

Your own `stet prove` or `stet release` repeats the proofs that the package's guards rely on, for your type of state. That takes about 20 seconds the first time.

## What's checked at run time

- `expected_ticks` panics if you turned `counts_time` off.
- The tracker panics if the 128-bit exponent of one of its numbers overflows. This is the one call of `panic` that `stet add` reports. By an estimate that isn't proved, it would take more than 2^120 observations. So code that calls a tracker can say `must only panic explicitly`, but not `must not panic`.

## What's only tested

- **The values of the probabilities and expected times that aren't zero.** Generated models of 1 to 6 states are compared with three references, to 12 digits:

  | Reference | Models and gaps | What's compared |
  |-|-|-|
  | The textbook algorithm, a tick at a time | Up to 240 ticks in all, from any starting tick, with some observations late, with and without a sway limit | Every answer |
  | A sum over the number of changes | Chances down to about 2^-65, and gaps of up to about 2^63 ticks in which a few changes are expected | Current and revised probabilities and expected times, after each of three observations, and after all three in reverse |
  | The cycle that a model settles into | Chances of 1/16 or more, and a silence of 2^24 to 2^63 ticks | Current probabilities, to within 1e-36 if they're tiny, and expected times |

  With starting weights, chances and likelihoods near the ends of an F64's range, models of 3 states are compared with a sum over their histories, to 10 digits, for up to 6 ticks, or 4 with the observations in any order, with no sway limit and with limits from 1 to the largest F64. After longer gaps, generated tests check only their totals, and a few cases are checked against formulas.

  Fewer digits are right after an observation that the model made all but impossible. If states that are left with a chance of 1/8 in each tick are seen to have lasted for 10^9 ticks, about 9 digits of the split between them are right. After 2^62 ticks, none are.
- That the order of arrival changes those values only by rounding. Besides the comparisons above, one run of 200,000 observations is compared with the same ones in order.
- That a wild reading gives the same answers as the one that it's cut down to, by those comparisons, and that a sway limit that every observation is within changes no answer, even in its rounding.
- That the work that a forecast keeps changes no later answer, even in its rounding.
- That rounding a state's chances to 32 bits rules no state in or out, for up to 12 chances that are each 0 or above 1e-6.
- That the margin of 1e-9 keeps rounding from naming a state, in models whose exact probabilities are known.
- That a program or a library that imports the package can be released. That's tried with the example above, with every call for ten types of state, and with libraries for Stet, Python, C, JavaScript and WebAssembly.
- The default settings.
- Which `ModelError` or `Refusal` a call fails with, and what it names.
- That a long silence doesn't take long, and nor does that run, or one with a forecast after each reading, however many steps it keeps. The times and the memory under Cost were measured by hand.
