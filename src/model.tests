type Light = red | amber | green | off

const lights: List<(Light, F64)> = [(:red, 3.0), (:amber, 0.0), (:green, 1.0), (:off, 0.0)]

fn from_red(chances: [(Light, F64)]) -> Model<Light> {
  Model<Light>.new(lights, chances.map(((to, chance)) => Change { from: Light.red, to, chance }))
}

fn floats(weights: [Weight]) -> List<F64> { weights.map(weight => weight.to_float()) }

test "starting weights are scaled to add up to 1" {
  expect floats(from_red([]).start) == [0.75, 0.0, 0.25, 0.0]

  huge = Model<Light>.new([(:red, F64.max_value()), (:off, F64.max_value())], [])
  expect floats(huge.start) == [0.5, 0.5]
}

test "what the changes leave over is the chance of staying" {
  model = from_red([(:green, 0.25), (:off, 0.125)])
  expect floats(model.chances[0]) == [0.625, 0.0, 0.25, 0.125]
  expect floats(model.chances[1]) == [0.0, 1.0, 0.0, 0.0]
}

test "rounding leaves no chance of staying in a state that's always left" {
  expect 0.7 + 0.2 + 0.1 < 1.0 and 0.34 + 0.56 + 0.1 > 1.0
  expect from_red([(:amber, 0.7), (:green, 0.2), (:off, 0.1)]).chances[0][0] == :zero
  expect from_red([(:amber, 0.34), (:green, 0.56), (:off, 0.1)]).chances[0][0] == :zero
}

test "chances within 1e-6 of 1 are scaled to add up to 1" {
  nearly_half = 0.5 + each(-1.0, 1.0) * each(0.99e-12, 1.01e-12, 1e-9, 0.99e-6)
  row = floats(from_red([(:green, 0.5), (:off, nearly_half)]).chances[0])
  expect row[0] == 0.0 and row.sum().is_near(1.0, 1e-15)
  expect floats(from_red([(:red, 0.5), (:off, nearly_half)]).chances[0]).sum().is_near(1.0, 1e-15)
}

test "chances that are any further from 1 leave a chance of staying, or are refused" {
  off_by = each(1.01e-6, 1e-5, 0.0005)
  expect floats(from_red([(:green, 1.0 - off_by)]).chances[0])[0].is_near(off_by, 1e-16)
  expect from_red([(:green, 0.5), (:off, 0.5 + off_by)]) fails :bad_total("red", _)
  expect from_red([(:red, 0.5), (:off, 0.5 - off_by)]) fails :bad_total("red", _)
}

test "the chance of staying can be declared, however small it is" {
  expect floats(from_red([(:red, 1e-30), (:green, 1.0)]).chances[0]) == [1e-30, 0.0, 1.0, 0.0]
}

test "bad states are refused" {
  expect Model<Light>.new([], []) fails :no_starting_state
  expect Model<Light>.new([(:red, 0.0)], []) fails :no_starting_state
  expect Model<Light>.new([(:red, 1.0), (:red, 1.0)], []) fails :repeated_state("red")

  weight = each(-1.0, F64.nan(), F64.infinity())
  expect Model<Light>.new([(:red, 1.0), (:off, weight)], []) fails :bad_starting_weight("off")
}

test "a change has to be between declared states" {
  (from, to) = each(("on", "of"), ("of", "on"))
  changes = [Change<Text> { from, to, chance: 0.5 }]
  expect Model<Text>.new([("on", 1.0), ("off", 1.0)], changes) fails :unknown_state("of")
}

test "bad chances are refused" {
  expect from_red([(:off, each(-0.1, 1.0000001, 1.1, F64.nan()))]) fails :bad_chance("red", "off")
  expect from_red([(:off, 0.1), (:off, 0.1)]) fails :repeated_change("red", "off")
  expect from_red([(:off, 0.75), (:green, 0.5)]) fails :bad_total("red", _)
  expect from_red([(:red, 0.25), (:green, 0.5)]) fails :bad_total("red", _)
}

expect "{ModelError.bad_total("red", 1.25)}" == "the chances from red add up to 1.25, and not to 1"
