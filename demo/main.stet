// Follows whether a meeting room is occupied, from a motion sensor that reports now and then. A
// tick is a minute.

import beliefs { Change, Estimate, Settings, Tracker }

type Room = empty | occupied
type Reading = motion | stillness | garbled

// People sometimes sit still, and a draft sometimes moves the blinds.
table likelihood(reading: Reading, room: Room) -> F64 {
  :motion    | :empty    => 0.05
  :motion    | :occupied => 0.7
  :stillness | :empty    => 0.95
  :stillness | :occupied => 0.3
  :garbled   | _         => 0.0
}

const readings: List<(Int, Reading)> = [
  (5, :stillness),
  (30, :motion),
  (32, :motion),
  (35, :stillness),
  (36, :garbled),
  (38, :motion),
  (75, :stillness),
  (77, :stillness),
  (80, :stillness),
]

fn describe(estimate: Estimate<Room>) -> Text {
  percent = (estimate.probabilities[:occupied] * 100.0).to_fixed(0)
  verdict = estimate.state?.name else "unsure"
  "minute {"{estimate.tick}".pad_start(2)}: {percent.pad_start(2)}% likely to be in use, so {verdict}"
}

fn main() {
  var room = Tracker<Room>.new(
    [(:empty, 0.9), (:occupied, 0.1)],
    [
      Change { from: :empty, to: :occupied, chance: 0.01 },
      Change { from: :occupied, to: :empty, chance: 0.02 },
    ],
    Settings { confidence: 0.9, hindsight: 6 },
  )

  Console.print("As the readings arrive:")
  for (minute, reading) in readings {
    outcome = room.observe(minute, state => likelihood(reading, state))
    remark = if outcome == :impossible { ", which is impossible" } else { "" }
    Console.print("  {describe(room.current())} ({reading}{remark})")
  }

  Console.print("With hindsight:")
  for steps_back in reverse 1..=6 {
    if room.revised(steps_back) is some(estimate) { Console.print("  {describe(estimate)}") }
  }

  Console.print("Expected time so far:")
  for state, minutes in room.expected_ticks() {
    Console.print("  {state} for {minutes.to_fixed(1)} minutes")
  }

  room.advance_to(365 * 24 * 60)
  Console.print("After a year of silence:\n  {describe(room.current())}")
}
