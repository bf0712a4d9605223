// Lists of weights, with one for each state, and square matrices of them.

import ./weight { Weight, one }

pub type Vector = List<Weight>
pub type Matrix = List<Vector>

pub fn zeros(size: Size) -> Vector { List.filled(size, Weight.zero) }

pub fn ones(size: Size) -> Vector { List.filled(size, one) }

pub fn has_positive(weights: [Weight]) -> Bool { weights.any(weight => weight.is_positive()) }

// Generic code can't index a vector itself, as the top of beliefs.stet explains.
pub fn float_at(weights: [Weight], state: Size) -> F64 {
  proved require state < weights.size

  weights[state].to_float()
}

pub fn total(weights: [Weight]) -> Weight {
  claim result.is_positive() == has_positive(weights)

  var sum = Weight.zero
  for weight in weights { sum = sum.plus(weight) }
  sum
}

pub fn largest(weights: [Weight]) -> Weight {
  claim result is :zero or any weight in weights { identical(weight, result) }
  claim every weight in weights { not result.is_below(weight) }

  var most = Weight.zero
  for weight in weights {
    if most.is_below(weight) { most = weight }
  }

  most
}

// Scales the weights so that they add up to 1.
pub fn normalized(weights: [Weight]) -> Vector {
  proved require has_any_weight(weights)
  claim result.size == weights.size
  claim every state in 0..weights.size {
    result[state].is_positive() == weights[state].is_positive()
  }

  sum = total(weights)
  weights.map(weight => weight.divided_by(sum))
}

// Multiplies each state's two weights.
pub fn pairwise(a: [Weight], b: [Weight]) -> Vector {
  require a.size == b.size
  claim result.size == a.size
  claim every state in 0..a.size {
    result[state].is_positive() == (a[state].is_positive() and b[state].is_positive())
  }

  List.filled_by(a.size, state => a[state].times(b[state]))
}

// Multiplies a row vector by a matrix.
pub fn product(weights: [Weight], matrix: [Vector]) -> Vector {
  require weights.size == matrix.size
  proved require is_square(matrix, weights.size)
  claim result.size == weights.size
  claim every to in 0..result.size { result[to].is_positive() == leads_to(weights, matrix, to) }

  var sum = zeros(weights.size)
  add_product(edit sum, weights, matrix)
  sum
}

pub fn add_product(edit sum: [Weight], weights: [Weight], matrix: [Vector]) {
  require weights.size == matrix.size
  proved require is_square(matrix, sum.size)
  claim sum.size == old sum.size
  claim every to in 0..sum.size {
    sum[to].is_positive() == ((old sum)[to].is_positive() or leads_to(weights, matrix, to))
  }

  for from, row in matrix {
    if weights[from].is_positive() { add_multiple(edit sum, weights[from], row) }
  }
}

pub fn dot(a: [Weight], b: [Weight]) -> Weight {
  require a.size == b.size
  claim result.is_positive()
    == any state in 0..a.size { has_weight(a, state) and has_weight(b, state) }

  var sum = Weight.zero
  for state in 0..a.size { sum = sum.plus(a[state].times(b[state])) }
  sum
}

fn add_multiple(edit sum: [Weight], factor: Weight, row: [Weight]) {
  require sum.size == row.size
  claim every to in 0..sum.size {
    sum[to].is_positive()
      == ((old sum)[to].is_positive() or (factor.is_positive() and row[to].is_positive()))
  }

  for to in 0..sum.size { sum[to] = sum[to].plus(factor.times(row[to])) }
}

// The claims are written in terms of these. A position that's out of range counts as zero.

pub spec fn has_weight(weights: [Weight], state: Int) -> Bool {
  0 <= state < weights.size and weights[state] is :positive(_)
}

pub spec fn has_any_weight(weights: [Weight]) -> Bool {
  any state in 0..weights.size { has_weight(weights, state) }
}

pub spec fn is_square(matrix: [Vector], size: Int) -> Bool {
  matrix.size == size and every row in matrix { row.size == size }
}

// Whether a matrix is square, and gives every state somewhere to go.
pub spec fn has_no_dead_end(matrix: [Vector]) -> Bool {
  is_square(matrix, matrix.size) and every row in matrix { has_any_weight(row) }
}

pub spec fn links(matrix: [Vector], from: Int, to: Int) -> Bool {
  0 <= from < matrix.size and has_weight(matrix[from], to)
}

// Whether a state that has some weight has a link to `to`.
pub spec fn leads_to(weights: [Weight], matrix: [Vector], to: Int) -> Bool {
  any from in 0..weights.size { has_weight(weights, from) and links(matrix, from, to) }
}
