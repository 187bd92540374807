// Matrices of whole numbers, with exact arithmetic.
import parallel
import ./number { Number }

pub type Matrix { pub readonly width: Size, pub readonly rows: List<List<Number>> }
  claim every row in @rows { row.size == @width }

// In claims, a row or a matrix is surrounded by zeros, so they needn't say where its edges are.
pub spec fn entry(row: [Number], column: Int) -> Int {
  if 0 <= column < row.size { row[column].value() } else { 0 }
}

pub spec fn Matrix.at(self, row: Int, column: Int) -> Int {
  if 0 <= row < @rows.size { entry(@rows[row], column) } else { 0 }
}

// One entry of the ordinary product, as a textbook defines it.
pub spec fn product_at(left: Matrix, right: Matrix, row: Int, column: Int) -> Int {
  range_list(0, left.width).sum(i => left.at(row, i) * right.at(i, column))
}

pub spec fn Matrix.is_product(self, left: Matrix, right: Matrix) -> Bool {
  @rows.size == left.rows.size and @width == right.width and every row in 0..@rows.size {
    every column in 0..@width { @at(row, column) == product_at(left, right, row, column) }
  }
}

pub fn Matrix.new(width: Size, take rows: List<List<Number>>) -> Matrix {
  require rows.all(row => row.size == width)
  claim result.width == width and result.rows == rows

  Matrix { width, rows }
}

pub fn Matrix.height(self) -> Size { @rows.size }

pub fn Matrix.times(self, right: Matrix) -> Matrix {
  require @width == right.height()
  claim result.is_product(self, right)

  rows = parallel.filled_by(@height(), row => right.weighted_sum(@rows[row], 0))
  Matrix { width: right.width, rows }
}

// Adds up the rows from `first` on, each multiplied by its weight. Rows past the last count as 0.
pub fn Matrix.weighted_sum(self, weights: [Number], first: Size) -> List<Number> {
  claim result.size == @width
  claim every column in 0..@width {
    result[column].value()
      == range_list(0, weights.size).sum(i => entry(weights, i) * @at(first + i, column))
  }

  var total = List.filled(@width, Number(0))
  for done, weight in weights {
    invariant every column in 0..@width {
      total[column].value()
        == range_list(0, done).sum(i => entry(weights, i) * @at(first + i, column))
    }

    if not weight.is_zero() and @rows.get(first + done) is some(row) {
      add_multiple(edit total, weight, row)
    }
  }

  total
}

pub fn add_multiple(edit total: [Number], factor: Number, row: [Number]) {
  require total.size == row.size
  claim every i in 0..row.size {
    total[i].value() == (old total)[i].value() + factor.value() * row[i].value()
  }

  for i in 0..row.size { total[i].add_product(factor, row[i]) }
}

pub fn Matrix.has_shape(self, height: Int, width: Int) -> Bool {
  @height() == height and @width == width
}

pub fn Matrix.is_zero(self) -> Bool {
  claim if result {
    every row in 0..@rows.size {
      every column in 0..@width { @at(row, column) == 0 }
    }
  }

  @rows.all(row => row.all(number => number.is_zero()))
}

// Returns a times this matrix, minus b times the other.
pub fn Matrix.scaled_difference(self, a: Number, b: Number, other: Matrix) -> Matrix {
  require other.has_shape(@height(), @width)
  claim result.has_shape(@height(), @width)
  claim every row in 0..@rows.size {
    every column in 0..@width {
      result.at(row, column) == a.value() * @at(row, column) - b.value() * other.at(row, column)
    }
  }

  rows = List.filled_by(@height(), row => row_difference(a, @rows[row], b, other.rows[row]))
  Matrix { width: @width, rows }
}

// Returns a times the first row, minus b times the second.
pub fn row_difference(a: Number, first: [Number], b: Number, second: [Number]) -> List<Number> {
  require first.size == second.size
  claim result.size == first.size
  claim every i in 0..first.size {
    entry(result, i) == a.value() * entry(first, i) - b.value() * entry(second, i)
  }

  List.filled_by(first.size, i => a.times(first[i]).minus(b.times(second[i])))
}

// The divisor has to divide every entry. This panics rather than round.
pub fn Matrix.divided(self, divisor: Number) -> Matrix {
  claim result.has_shape(@height(), @width)
  claim every row in 0..@rows.size {
    every column in 0..@width { result.at(row, column) * divisor.value() == @at(row, column) }
  }

  Matrix { width: @width, rows: @rows.map(row => divided_row(row, divisor)) }
}

pub fn divided_row(row: [Number], divisor: Number) -> List<Number> {
  claim result.size == row.size
  claim every i in 0..row.size { entry(result, i) * divisor.value() == entry(row, i) }

  row.map(number => number.exact_quotient(divisor) else panic("the division isn't exact"))
}
