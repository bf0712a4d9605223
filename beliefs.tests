import ./tests/helpers {
  Pump, are_absolutely_near, new_room, new_wearing_pump, occupied, rounded, rounded_probability,
  see,
}

test "beliefs spread by one change in each tick" {
  var pump = new_wearing_pump(Settings { start_tick: 100 })
  expect pump.current().tick == 100
  expect pump.current().probabilities.keys() == Pump.all
  expect pump.current().probabilities.values() == [1.0, 0.0, 0.0, 0.0]

  pump.advance_to(101)
  expect pump.current().probabilities.values() == [0.75, 0.25, 0.0, 0.0]

  pump.advance_to(102)
  expect pump.current().tick == 102
  expect pump.current().probabilities.values() == [0.5625, 0.3125, 0.125, 0.0]
}

test "after the longest silence, only the state that can't be reached is ruled out" {
  var pump = new_wearing_pump()
  pump.advance_to(Int.max_value())
  least = F64.smallest_normal()
  expect pump.current().probabilities.values() == [least, least, 1.0, 0.0]
}

test "advancing a tick at a time gives exactly what one jump does" {
  var stepped = new_wearing_pump(), jumped = new_wearing_pump()
  for tick in 0..=300 { stepped.advance_to(tick) }
  jumped.advance_to(300)
  expect stepped.current() == jumped.current()
}

test "time can't go back" {
  var pump = new_wearing_pump()
  pump.advance_to(5)
  before = pump.current()
  expect pump.advance_to(each(4, -1, Int.min_value())) fails :too_early(5)
  expect pump.current() == before
}

fn only(state: Pump, actual: Pump) -> F64 {
  if state == actual { 1.0 } else { 0.0 }
}

fn rattle(state: Pump) -> F64 {
  if state == :worn { 0.9 } else { 0.1 }
}

test "an observation weighs each state by its likelihood, on any scale" {
  scale = each(1.0, 1e-300, 1e308)
  var pump = new_wearing_pump()
  expect pump.observe(1, state => rattle(state) * scale) == :accepted
  expect pump.current().tick == 1
  expect are_absolutely_near(pump.current().probabilities, [0.25, 0.75, 0.0, 0.0])
}

test "two observations at one tick both count" {
  var pump = new_wearing_pump()
  for _ in 0..2 { expect pump.observe(1, rattle) == :accepted }
  expect are_absolutely_near(pump.current().probabilities, [1.0 / 28.0, 27.0 / 28.0, 0.0, 0.0])
}

test "an impossible observation is reported, and is the same as silence" {
  // No pump is ever a spare, and none can break within a tick of being healthy.
  (tick, seen) = each((9, Pump.spare), (4, Pump.broken), (3, Pump.worn))
  var pump = new_wearing_pump()
  expect pump.observe(3, state => only(state, :healthy)) == :accepted
  var silent = copy pump

  expect pump.observe(tick, state => only(state, seen)) == :impossible
  expect pump.observe(tick, _ => 0.0) == :impossible
  silent.advance_to(tick)
  expect pump == silent
}

test "a state comes back from far below the smallest F64" {
  var coin = Tracker<Text>.new([("fair", 1.0), ("bent", 1.0)], [])
  for tick in 0..5000 {
    _ = coin.observe(tick, state => if state == "fair" { 0.9 } else { 0.1 })
  }

  expect coin.current().probabilities["bent"] == F64.smallest_normal()

  for tick in 5000..10_000 {
    _ = coin.observe(tick, state => if state == "fair" { 0.1 } else { 0.9 })
  }

  expect are_absolutely_near(coin.current().probabilities, [0.5, 0.5])
}

test "a pump may still be found healthy after the longest silence" {
  var pump = new_wearing_pump()
  expect pump.observe(Int.max_value(), state => only(state, :healthy)) == :accepted
  expect pump.current().probabilities.values() == [1.0, 0.0, 0.0, 0.0]
}

test "an observation may arrive after the time has been advanced past it" {
  var late = new_wearing_pump(), prompt = new_wearing_pump()
  late.advance_to(10)
  expect late.observe(4, rattle) == :accepted
  expect prompt.observe(4, rattle) == :accepted
  prompt.advance_to(10)
  expect late.current() == prompt.current()
}

test "an observation that's refused changes nothing" {
  var pump = new_wearing_pump()
  expect pump.observe(5, rattle) == :accepted
  before = copy pump
  expect pump.observe(each(4, -1, Int.min_value()), rattle) fails :too_early(5)

  bad = each(-0.5, F64.nan(), F64.infinity())
  expect pump.observe(99, state => if state == :spare { bad } else { 1.0 }) fails :bad_likelihood(3)
  expect pump == before
}

test "a refusal says what was wrong" {
  var room = new_room(Settings {})
  expect see(edit room, 4, [1.0, 10.0]) == :accepted

  (tick, likelihoods, expected) = each(
    (3, [1.0, 10.0], "the tick is too early, since it can't be before 4"),
    (5, [1.0, -1.0], "the likelihood for the state at index 1 is negative or not finite"),
    (5, [F64.nan(), -1.0], "the likelihood for the state at index 0 is negative or not finite"),
  )

  said = ("{see(edit room, tick, likelihoods)}") catch refusal { "{refusal}" }
  expect said == expected
}

// This is the worked example in chapter 15 of Russell and Norvig's Artificial Intelligence.
test "a second day's umbrella makes rain on the first day likelier" {
  var weather = Tracker<Text>.new(
    [("rain", 0.5), ("dry", 0.5)],
    [
      Change { from: "rain", to: "dry", chance: 0.3 },
      Change { from: "dry", to: "rain", chance: 0.3 },
    ],
    Settings { confidence: 0.85 },
  )

  for (day, expected) in [(1, "0.818"), (2, "0.883")] {
    expect weather.observe(day, state => if state == "rain" { 0.9 } else { 0.2 }) == :accepted
    expect weather.current().probabilities["rain"].to_fixed(3) == expected
  }

  first_day = weather.revised(1) else panic("the first day is within the hindsight")
  expect first_day.tick == 1 and first_day.state == "rain"
  expect first_day.probabilities["rain"].to_fixed(3) == "0.883"
}

test "hindsight fills in the silent ticks" {
  var pump = new_wearing_pump()
  expect pump.observe(2, state => only(state, :broken)) == :accepted
  expect pump.revised_at(1)?.probabilities.values() == [0.0, 1.0, 0.0, 0.0]

  expect pump.observe(Int.max_value(), _ => 1.0) == :accepted
  expect pump.revised_at(1 << 62)?.probabilities.values() == [0.0, 0.0, 1.0, 0.0]
}

test "hindsight reaches back the given number of steps, and no further" {
  var pump = new_wearing_pump(Settings { hindsight: 2 })
  expect pump.revised(0) == pump.current() and pump.revised(1) is none

  // A second observation at a tick isn't a step, and nor is an impossible one or a silence.
  for tick in [10, 20, 30, 30, 40] { expect pump.observe(tick, rattle) == :accepted }
  expect pump.observe(45, _ => 0.0) == :impossible
  pump.advance_to(50)

  expect [0, 1, 2].map(back => pump.revised(back)?.tick) == [some(40), some(30), some(20)]
  expect pump.revised(each(3, -1, Int.max_value())) is none
  expect pump.revised_at(20) == pump.revised(2) and pump.revised_at(50) == pump.current()
  expect pump.revised_at(each(19, 51, Int.min_value())) is none
}

test "the time in each state adds up each tick's probability" {
  var pump = new_wearing_pump(Settings { start_tick: 100 })
  expect pump.expected_ticks().values() == [0.0, 0.0, 0.0, 0.0]

  pump.advance_to(103)
  expect pump.expected_ticks().values() == [1.0 + 0.75 + 0.5625, 0.25 + 0.3125, 0.125, 0.0]
}

test "over the longest silence, a pump spends its mean lifetime in each state" {
  var pump = new_wearing_pump()
  pump.advance_to(Int.max_value())
  ticks = pump.expected_ticks()
  expect ticks[:healthy].is_near(4.0, 1e-12) and ticks[:worn].is_near(2.0, 1e-12)
  expect (ticks[:broken] / F64(Int.max_value())).is_near(1.0, 1e-12) and ticks[:spare] == 0.0
}

test "an observation revises the time spent long before it, even with no hindsight" {
  var pump = new_wearing_pump(Settings { hindsight: 0 })
  for tick in 1..1000 { expect pump.observe(tick, rattle) == :accepted }
  expect pump.expected_ticks()[:healthy] < 2.0

  // A pump that's healthy now has been healthy all along.
  expect pump.observe(1000, state => only(state, :healthy)) == :accepted
  expect (pump.expected_ticks()[:healthy] / 1000.0).is_near(1.0, 1e-12)
  expect pump.expected_ticks().values()[1..] == [0.0, 0.0, 0.0]
}

test "a tracker that doesn't count time has the same beliefs" {
  var counting = new_wearing_pump(), light = new_wearing_pump(Settings { counts_time: false })
  for tick in [3, 4, 40] {
    expect light.observe(tick, rattle) == counting.observe(tick, rattle)
  }

  expect light.current() == counting.current() and light.revised(2) == counting.revised(2)
}

test "a thousand states can be tracked if time isn't counted" {
  states = List.filled_by(1000, place => (Int(place), if place == 0 { 1.0 } else { 0.0 }))
  changes =
    List.filled_by(1000, place => Change<Int> { from: place, to: (place + 1) % 1000, chance: 1.0 })
  var ring = Tracker<Int>.new(states, changes, Settings { counts_time: false })
  expect ring.observe(7, _ => 0.5) == :accepted
  expect ring.current().state == 7
}

test "by default, a tracker starts at tick 0, counts time and revises 8 steps back" {
  var lamp = Tracker<Text>.new([("on", 1.0)], [])
  expect lamp.current().tick == 0

  for tick in 1..=100 { expect lamp.observe(tick, _ => 1.0) == :accepted }
  expect lamp.revised(8)?.tick == 92 and lamp.revised(9) is none
  expect lamp.expected_ticks()["on"] == 100.0
}

test "the settings work together" {
  var room = new_room(Settings {
    start_tick: 100,
    confidence: 0.9,
    hindsight: 1,
    allowed_lateness: 5,
    sway_limit: 10.0,
  })

  for tick in [104, 106] { expect see(edit room, tick, [1.0, 1000.0]) == :accepted }
  expect see(edit room, 106, [1.0, 5.0]) == :accepted
  for (tick, expected, state) in [(106, "0.986269", some(occupied)), (107, "0.790388", none)] {
    forecast = room.forecast(tick)
    expect rounded_probability(forecast, occupied) == expected and forecast.state == state
  }

  expect see(edit room, 102, [1000.0, 1.0]) == :accepted
  expect rounded_probability(room.current(), occupied) == "0.981981"
  expect rounded_probability(room.revised(1), occupied) == "0.900707"
  expect room.current().state == occupied and room.revised(1)?.state == occupied
  expect room.revised(1)?.tick == 104 and room.revised(2) is none
  expect rounded_probability(room.forecast(107), occupied) == "0.787387"
  expect rounded(room.expected_ticks()) == ["2.780994", "3.219006"]
}

test "all the time from the starting tick counts, even if the ticks are clock times" {
  first = 1_799_362_800
  (settings, state, probability) = each(
    (Settings { start_tick: first }, Pump.healthy, "0.999999"),
    (Settings {}, Pump.broken, "1.000000"),
  )

  var pump = Tracker<Pump>.new(
    [(:healthy, 1.0), (:broken, 0.0)],
    [Change { from: :healthy, to: :broken, chance: 0.0001 }],
    settings,
  )

  for tick in first..first + 3600 {
    expect pump.observe(tick, actual => if actual == :healthy { 100.0 } else { 1.0 }) == :accepted
  }

  expect pump.current().state == state
  expect pump.current().probabilities[state].to_fixed(6) == probability
}
