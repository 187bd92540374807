// What one reply says about the blocks of the product, which are the unknowns.
import ./matrix { Matrix, entry }
import ./number { Number }

// The unknown blocks, each multiplied by its weight, add up to `values`.
pub data Equation { weights: List<Number>, values: Matrix }

// The number that each block might have at one position. Positions don't affect each other, so
// claims can take them one at a time.
pub spec data Guess { row: Int, column: Int, values: List<Int> }

pub spec fn Guess.at(self, block: Int) -> Int {
  if 0 <= block < @values.size { @values[block] } else { 0 }
}

pub spec fn Guess.shares_position(self, other: Guess) -> Bool {
  @row == other.row and @column == other.column
}

pub spec fn Guess.is_inside(self, height: Int, width: Int) -> Bool {
  0 <= @row < height and 0 <= @column < width
}

pub spec fn weighed(weights: [Number], guess: Guess) -> Int {
  range_list(0, weights.size).sum(block => entry(weights, block) * guess.at(block))
}

pub spec fn Equation.allows(self, guess: Guess) -> Bool {
  weighed(@weights, guess) == @values.at(guess.row, guess.column)
}

// Whether these weights involve more than one block.
pub fn is_sum(weights: [Number]) -> Bool { weights.count(weight => not weight.is_zero()) > 1 }

pub fn Equation.has_shape(self, blocks: Int, height: Int, width: Int) -> Bool {
  @weights.size == blocks and @values.has_shape(height, width)
}

// Cancels this equation's weight for a block, by subtracting a multiple of another equation.
pub fn Equation.eliminate(edit self, block: Size, other: Equation) {
  require block < other.weights.size, not other.weights[block].is_zero()
  require @has_shape(other.weights.size, other.values.height(), other.values.width)
  claim @has_shape(other.weights.size, other.values.height(), other.values.width)
  claim entry(@weights, block) == 0
  claim every i in 0..@weights.size {
    if entry(other.weights, i) == 0 { (entry(@weights, i) == 0) == (entry(old @weights, i) == 0) }
  }

  // Taken together, the two equations say just what they did before.
  claim every guess: Guess {
    if other.allows(guess) { @allows(guess) == (old self).allows(guess) }
  }

  if @weights[block].is_zero() { return }
  self = @scaled_difference(other.weights[block], @weights[block], other).in_lowest_terms()
}

// Returns a times this equation, minus b times the other.
fn Equation.scaled_difference(self, a: Number, b: Number, other: Equation) -> Equation {
  require other.has_shape(@weights.size, @values.height(), @values.width)
  claim result.has_shape(@weights.size, @values.height(), @values.width)
  claim every i in 0..@weights.size {
    entry(result.weights, i) == a.value() * entry(@weights, i) - b.value() * entry(other.weights, i)
  }

  claim every guess: Guess {
    if other.allows(guess) and a.value() != 0 { result.allows(guess) == @allows(guess) }
  }

  weights = matrix.row_difference(a, @weights, b, other.weights)
  prove every guess: Guess {
    weighed(weights, guess)
      == a.value() * weighed(@weights, guess) - b.value() * weighed(other.weights, guess)
  } by {
    weighing_is_linear(weights, a.value(), @weights, b.value(), other.weights, guess)
  }

  Equation { weights, values: @values.scaled_difference(a, b, other.values) }
}

// Without this, numbers would double in length at each step. The blocks hold whole numbers, so
// whatever divides all of the weights divides the values too.
fn Equation.in_lowest_terms(take self) -> Equation {
  claim result.has_shape(@weights.size, @values.height(), @values.width)
  claim every i in 0..@weights.size { (entry(result.weights, i) == 0) == (entry(@weights, i) == 0) }
  claim every guess: Guess { result.allows(guess) == @allows(guess) }

  var divisor = Number(0)
  for weight in @weights { divisor = divisor.gcd(weight) }
  if divisor.is_zero() or divisor == Number(1) { return self }

  weights = matrix.divided_row(@weights, divisor)
  prove every guess: Guess {
    weighed(@weights, guess) == divisor.value() * weighed(weights, guess)
  } by {
    weighing_is_linear(@weights, divisor.value(), weights, 0, weights, guess)
  }

  Equation { weights, values: @values.divided(divisor) }
}

proof fn weighing_is_linear(
  weights: [Number],
  a: Int,
  first: [Number],
  b: Int,
  second: [Number],
  guess: Guess,
) {
  require first.size == weights.size, second.size == weights.size
  require every i in 0..weights.size {
    entry(weights, i) == a * entry(first, i) - b * entry(second, i)
  }

  claim weighed(weights, guess) == a * weighed(first, guess) - b * weighed(second, guess)

  prove every n in 0..=weights.size {
    range_list(0, n).sum(i => entry(weights, i) * guess.at(i))
      == a * range_list(0, n).sum(i => entry(first, i) * guess.at(i))
        - b * range_list(0, n).sum(i => entry(second, i) * guess.at(i))
  }
}
