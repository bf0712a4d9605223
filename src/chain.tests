fn weights_of(numbers: [F64]) -> Vector { numbers.map(number => Weight.of(number)) }

fn chain_of(rows: [List<F64>]) -> Chain {
  require rows.all(row => row.size == rows.size and row.any(chance => chance > 0.0))

  Chain.new(rows.map(row => weights_of(row)), false)
}

fn after(rows: [List<F64>], start: [F64], gap: Int) -> List<F64> {
  var chain = chain_of(rows)
  chain.prepare(gap)
  chain.forward(weights_of(start), gap).map(weight => weight.to_float())
}

test "two states follow their closed form" {
  gap = each(0..70)
  second = after([[0.9, 0.1], [0.3, 0.7]], [1.0, 0.0], gap)[1]
  expect second.is_near(0.25 * (1.0 - 0.6.powi(gap)), 1e-15)
}

test "rounding doesn't build up over the longest gap" {
  settled = after([[0.9, 0.1], [0.3, 0.7]], [1.0, 0.0], Int.max_value())
  expect settled[0].is_near(0.75, 1e-14) and settled[1].is_near(0.25, 1e-14)
}

test "a chance that's too small to subtract from 1 still adds up" {
  survivors = after([[1.0, 1e-18], [0.0, 1.0]], [1.0, 0.0], 1_000_000_000_000_000_000)[0]
  expect survivors.is_near((-1.0).exp(), 1e-14)
}

test "a cycle is in exactly one state after any gap" (gap: Int) {
  if gap < 0 { return }
  cycle: List<List<F64>> = [[0.0, 1.0, 0.0], [0.0, 0.0, 1.0], [1.0, 0.0, 0.0]]
  expected = List.filled_by(3, state => if state == gap % 3 { 1.0 } else { 0.0 })
  expect after(cycle, [1.0, 0.0, 0.0], gap) == expected
}

test "a gap that wasn't prepared for gets the same answer, up to rounding" {
  rows: List<List<F64>> = [[0.99, 0.01], [0.03, 0.97]]
  unprepared = chain_of(rows).forward(weights_of([1.0, 0.0]), 100)
  expect unprepared[1].to_float().is_near(after(rows, [1.0, 0.0], 100)[1], 1e-14)
}

test "once a gap is prepared for, longer leaps don't even change its rounding" {
  rows: List<List<F64>> = [[0.99, 0.01], [0.03, 0.97]]
  gap = each(0..70)
  var chain = chain_of(rows)
  chain.prepare(Int.max_value())
  crossed = chain.forward(weights_of([1.0, 0.0]), gap)
  expect crossed.map(weight => weight.to_float()) == after(rows, [1.0, 0.0], gap)
}

test "there's one leap for each bit of the longest gap so far" {
  var chain = chain_of([[1.0]])
  for (gap, leaps) in [(0, 1), (1, 1), (2, 2), (1023, 10), (1024, 11), (5, 11)] {
    chain.prepare(gap)
    expect chain.leaps.size == leaps
  }
}
