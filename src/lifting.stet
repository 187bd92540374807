// Solves a complete basis by Dixon's lifting: it finds the blocks' last digits in base `prime`,
// takes those away, and goes on to the next. So no number is ever much longer than the answer.
import parallel
import ./basis { Basis }
import ./equation { Guess, is_sum, weighed }
import ./matrix { Matrix, entry }
import ./modular { Residue, prime, prime_bits }
import ./number { Number }

// What these blocks have at one position.
pub spec fn guess_from(blocks: [Matrix], row: Int, column: Int) -> Guess {
  claim result.row == row and result.column == column
  claim every block in 0..blocks.size { result.at(block) == blocks[block].at(row, column) }

  Guess { row, column, values: blocks.map(block => block.at(row, column)) }
}

// Whether the blocks could have these rows, going by every equation.
spec fn fits(layer: Matrix, basis: Basis, row: Int, width: Int) -> Bool {
  layer.has_shape(basis.block_count(), width) and every equation in basis.equations {
    every column in 0..width {
      equation.values.at(row, column) == range_list(0, equation.weights.size)
        .sum(block => entry(equation.weights, block) * layer.at(block, column))
    }
  }
}

proof fn column_is_allowed(layer: Matrix, basis: Basis, guess: Guess) {
  require fits(layer, basis, guess.row, layer.width), 0 <= guess.column < layer.width
  require every block in 0..basis.block_count() { guess.at(block) == layer.at(block, guess.column) }
  claim basis.allows(guess)
}

// Returns blocks that fit every equation exactly, or none if they're left to elimination. That's so
// if the numbers are too long to be worth lifting, or if what was lifted fails its check.
pub fn solve(basis: Basis, height: Size, width: Size) -> List<Matrix>? {
  require basis.equations.all(equation => equation.has_shape(basis.block_count(), height, width))
  claim if result is some(blocks) {
    blocks.size == basis.block_count() and every block in blocks { block.has_shape(height, width) }
  }

  claim if result is some(blocks) {
    every row in 0..height {
      every column in 0..width { basis.allows(guess_from(blocks, row, column)) }
    }
  }

  most_digits = digits_worth_lifting(basis)

  // A layer has the same row of every block.
  found = parallel.filled_by(height, row => solve_layer(basis, row, width, most_digits))
  var layers = List<Matrix>()
  for layer in take found { layers.push(try layer) }

  blocks = List.filled_by(
    basis.block_count(),
    block => Matrix(width, layers.map(layer => layer.rows[block])),
  )
  prove every row in 0..height {
    every column in 0..width { basis.allows(guess_from(blocks, row, column)) }
  } by {
    column_is_allowed(layers[row], basis, guess_from(blocks, row, column))
  }

  blocks
}

// With longer numbers, elimination is likely to be quicker. This only affects the speed.
//
// Lifting takes a pass over the numbers for each of their digits. Elimination's passes depend on
// how many equations are sums of blocks, and not on the digits. The second term is a rule of thumb:
// with 12 to 96 sums and 20 columns, the two were measured to be about as quick at that length. The
// first leaves room for any 64-bit number, however few the sums.
fn digits_worth_lifting(basis: Basis) -> Int {
  sums = basis.equations.count(equation => is_sum(equation.weights))
  3 + sums * sums / 12
}

fn solve_layer(basis: Basis, row: Size, width: Size, most_digits: Int) -> Matrix? {
  claim if result is some(found) { fits(found, basis, row, width) }

  values = basis.equations.map(equation => equation.values.rows[row])
  layer = try lifted(basis, values, width, most_digits)

  // The proof that the product is exact relies on this check, and not on how the layer was found.
  // Only a bug in `lifted` could make it fail, and that would then cost time and nothing else.
  is_exact = layer.has_shape(basis.block_count(), width)
    and basis.equations.all(
      equation => layer.weighted_sum(equation.weights, 0) == equation.values.rows[row]
    )

  if is_exact { layer } else { none }
}

// `rests` begins as a row of each equation's values. Returns none if the blocks have more than
// `most_digits` digits, or the values look as if they will.
fn lifted(basis: Basis, take rests: List<List<Number>>, width: Size, most_digits: Int) -> Matrix? {
  // A digit in base `prime` holds just under `prime_bits` bits.
  if rests.any(rest => rest.any(number => number.bit_length() > most_digits * prime_bits)) {
    return none
  }

  var layer = List.filled(basis.block_count(), List.filled(width, Number(0))), place = Number(1)
  for _ in 0..most_digits {
    digits = last_digits(basis, rests, width)
    for block, row in digits.rows { matrix.add_multiple(edit layer[block], place, row) }
    place = place.times(Number(prime))

    for at, equation in basis.equations {
      matrix.add_multiple(edit rests[at], Number(-1), digits.weighted_sum(equation.weights, 0))
      rests[at] = matrix.divided_row(rests[at], Number(prime))
    }

    if rests.all(rest => rest.all(number => number.is_zero())) { return Matrix(width, layer) }
  }

  none
}

// Solves modulo the prime. Each lever puts its own equation right, and leaves the earlier ones so.
fn last_digits(basis: Basis, values: [List<Number>], width: Size) -> Matrix {
  var layer = List.filled(basis.block_count(), List<Residue>.filled(width, 0))
  for at, equation in basis.equations {
    var shortfall = values[at].map(number => modular.reduced(number))
    for block, weight in equation.weights {
      if weight.is_zero() { continue }
      modular.add_multiple(edit shortfall, modular.negated(modular.reduced(weight)), layer[block])
    }

    for (block, distance) in basis.levers[at] {
      modular.add_multiple(edit layer[block], distance, shortfall)
    }
  }

  Matrix(width, layer.map(row => row.map(residue => Number(modular.smallest_with(residue)))))
}
