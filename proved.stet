// This file is only here for its proofs, and the package's users can't import it. A generic
// function is proved for the types and closures that it's given, so these give it the most general
// ones. Unlike the `must` lines in beliefs.stet, their claims also cover the code of std that's
// called, and any `panic` that's added later. Each of Tracker's public methods has to be called
// here, with a parameter for its tracker and for each argument, or the claims cover only some calls
// of it.

import ./beliefs { Change, Estimate, Outcome, Settings, Tracker }
import ./src/weight { scale_overflowed }

pub fn start_anything(
  states: [(Text, F64)],
  changes: [Change<Text>],
  settings: Settings,
) -> Tracker<Text> {
  claim never panics except [scale_overflowed]
  claim terminates

  Tracker<Text>.new(states, changes, settings)
}

// The map can hold any likelihoods at all.
pub fn observe_anything(
  edit tracker: Tracker<Text>,
  tick: Int,
  likelihoods: Map<Text, F64>,
) -> Outcome {
  claim never panics except [scale_overflowed]
  claim terminates

  tracker.observe(tick, state => likelihoods.get(state) else 0.0)
}

pub fn advance_anywhere(edit tracker: Tracker<Text>, tick: Int) {
  claim never panics except [scale_overflowed]
  claim terminates

  tracker.advance_to(tick)
}

pub fn forecast_anywhere(edit tracker: Tracker<Text>, tick: Int) -> Estimate<Text> {
  claim never panics except [scale_overflowed]
  claim terminates

  tracker.forecast(tick)
}

pub fn ask_everything(
  tracker: Tracker<Text>,
  steps_back: Int,
  tick: Int,
) -> (Estimate<Text>, Estimate<Text>?, Estimate<Text>?) {
  claim never panics except [scale_overflowed]
  claim terminates

  (tracker.current(), tracker.revised(steps_back), tracker.revised_at(tick))
}

pub fn count_time(tracker: Tracker<Text>) -> Map<Text, F64>? {
  claim never panics except [scale_overflowed]
  claim terminates

  if tracker.settings.counts_time { tracker.expected_ticks() } else { none }
}

pub fn forecast_matches_advancing(edit tracker: Tracker<Text>, tick: Int) -> ProofOnly<Bool> {
  // The two calls' own claims say that they fail for the same ticks.
  claim if succeeds { result }

  var advanced = copy tracker
  advanced.advance_to(tick)
  expected = advanced.current()
  forecast = tracker.forecast(tick)
  proof_only(identical(forecast, expected))
}
