// Lists of weights, with one for each state, and square matrices of them.

import ./weight { Weight, one }

pub type Vector = List<Weight>
pub type Matrix = List<Vector>

pub fn zeros(size: Size) -> Vector { List.filled(size, Weight.zero) }

pub fn ones(size: Size) -> Vector { List.filled(size, one) }

pub fn has_positive(weights: [Weight]) -> Bool { weights.any(weight => weight is :positive(_)) }

pub fn total(weights: [Weight]) -> Weight {
  var sum = Weight.zero
  for weight in weights { sum = sum.plus(weight) }
  sum
}

// Scales the weights so that they add up to 1.
pub fn normalized(weights: [Weight]) -> Vector {
  require has_positive(weights)

  sum = total(weights)
  weights.map(weight => weight.divided_by(sum))
}

// Multiplies each state's two weights.
pub fn pairwise(a: [Weight], b: [Weight]) -> Vector {
  require a.size == b.size

  List.filled_by(a.size, state => a[state].times(b[state]))
}

// Multiplies a row vector by a matrix.
pub fn product(weights: [Weight], matrix: [Vector]) -> Vector {
  var sum = zeros(weights.size)
  add_product(edit sum, weights, matrix)
  sum
}

pub fn add_product(edit sum: [Weight], weights: [Weight], matrix: [Vector]) {
  require weights.size == matrix.size

  for from, row in matrix {
    if weights[from] is :positive(_) { add_multiple(edit sum, weights[from], row) }
  }
}

pub fn dot(a: [Weight], b: [Weight]) -> Weight {
  require a.size == b.size

  var sum = Weight.zero
  for state in 0..a.size { sum = sum.plus(a[state].times(b[state])) }
  sum
}

fn add_multiple(edit sum: [Weight], factor: Weight, row: [Weight]) {
  require sum.size == row.size

  for to in 0..sum.size { sum[to] = sum[to].plus(factor.times(row[to])) }
}
