type Pump = healthy | worn | broken | spare

// A pump wears and then breaks, and nothing turns it into a spare.
fn new_pump(settings: Settings = Settings {}) -> Tracker<Pump> {
  Tracker<Pump>.new(
    [(:healthy, 1.0), (:worn, 0.0), (:broken, 0.0), (:spare, 0.0)],
    [
      Change { from: :healthy, to: :worn, chance: 0.25 },
      Change { from: :worn, to: :broken, chance: 0.5 },
      Change { from: :spare, to: :healthy, chance: 0.5 },
    ],
    settings,
  )
}

test "beliefs spread by one change in each tick" {
  var pump = new_pump(Settings { start_tick: 100 })
  expect pump.current().tick == 100
  expect pump.current().probabilities.keys() == Pump.all
  expect pump.current().probabilities.values() == [1.0, 0.0, 0.0, 0.0]

  pump.advance_to(101)
  expect pump.current().probabilities.values() == [0.75, 0.25, 0.0, 0.0]

  pump.advance_to(102)
  expect pump.current().tick == 102
  expect pump.current().probabilities.values() == [0.5625, 0.3125, 0.125, 0.0]
}

test "after the longest silence, only the state that can't be reached is ruled out" {
  var pump = new_pump()
  pump.advance_to(Int.max_value())
  least = F64.smallest_normal()
  expect pump.current().probabilities.values() == [least, least, 1.0, 0.0]
}

test "advancing a tick at a time gives exactly what one jump does" {
  var stepped = new_pump(), jumped = new_pump()
  for tick in 0..=300 { stepped.advance_to(tick) }
  jumped.advance_to(300)
  expect stepped.current() == jumped.current()
}

test "time can't go back" {
  var pump = new_pump()
  pump.advance_to(5)
  before = pump.current()
  expect pump.advance_to(each(4, -1, Int.min_value())) fails :too_early(5)
  expect pump.current() == before
}
