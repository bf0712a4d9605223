pub type Light = red | amber | green | off

const lights: List<(Light, F64)> = [(:red, 3.0), (:amber, 0.0), (:green, 1.0), (:off, 0.0)]

pub fn from_red(chances: [(Light, F64)]) -> Model<Light> {
  Model<Light>.new(lights, chances.map(((to, chance)) => Change { from: Light.red, to, chance }))
}

pub fn floats(weights: [Weight]) -> List<F64> { weights.map(weight => weight.to_float()) }

test "starting weights are scaled to add up to 1" {
  expect floats(from_red([]).start) == [0.75, 0.0, 0.25, 0.0]

  huge = Model<Light>.new([(:red, F64.max_value()), (:off, F64.max_value())], [])
  expect floats(huge.start) == [0.5, 0.5]
}

test "bad states are refused" {
  expect Model<Light>.new([], []) fails :no_starting_state
  expect Model<Light>.new([(:red, 0.0)], []) fails :no_starting_state
  expect Model<Light>.new([(:red, 1.0), (:red, 1.0)], []) fails :repeated_state("red")

  weight = each(-1.0, F64.nan(), F64.infinity())
  expect Model<Light>.new([(:red, 1.0), (:off, weight)], []) fails :bad_starting_weight("off")
}

test "a change has to be between declared states" {
  (from, to) = each(("on", "of"), ("of", "on"))
  changes = [Change<Text> { from, to, chance: 0.5 }]
  expect Model<Text>.new([("on", 1.0), ("off", 1.0)], changes) fails :unknown_state("of")
}

test "bad chances are refused" {
  expect from_red([(:off, each(-0.1, 1.0000001, 1.1, F64.nan()))]) fails :bad_chance("red", "off")
  expect from_red([(:off, 0.1), (:off, 0.1)]) fails :repeated_change("red", "off")
  expect from_red([(:off, 0.75), (:green, 0.5)]) fails :bad_total("red", _)
  expect from_red([(:red, 0.25), (:green, 0.5)]) fails :bad_total("red", _)
}

// Takes the starting weights of the states 0 and 1, and the chances of changing from 0.
fn failure_text(weights: [F64; 2], chances: [(Int, F64)]) -> Text? {
  changes = chances.map(((to, chance)) => Change<Int> { from: 0, to, chance })
  _ = Model<Int>.new([(0, weights[0]), (1, weights[1])], changes) catch e { return "{e}" }
  none
}

test failure_text {
  [0.0, 0.0], []                   => "no state has a starting weight above 0"
  [1.0, -1.0], []                  => "the starting weight of 1 is negative or isn't finite"
  [1.0, 1.0], [(1, 0.1), (1, 0.1)] => "the change from 0 to 1 is declared twice"
  [1.0, 1.0], [(1, 1.5)]           => "the chance of changing from 0 to 1 isn't between 0 and 1"
  [1.0, 1.0], [(7, 0.1)]           => "a change names 7, which isn't a declared state"
}

expect "{ModelError.bad_total("red", 1.25)}" == "the chances from red add up to 1.25, and not to 1"
