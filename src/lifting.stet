// Solves a complete basis by Dixon's lifting: it finds the blocks' last digits in base `prime`,
// takes those away, and goes on to the next. So no number is ever much longer than the answer.
import parallel
import ./basis { Basis }
import ./equation { is_sum }
import ./matrix { Matrix }
import ./modular { Residue, prime }
import ./number { Number }

const digit_bits = 31

// Returns blocks that fit every equation exactly, or none if the numbers are so long that
// elimination would be quicker.
pub fn solve(basis: Basis, height: Size, width: Size) -> List<Matrix>? {
  require basis.equations.all(equation => equation.has_shape(basis.block_count(), height, width))

  // Each digit takes a pass over all the rest. Elimination's passes depend only on the equations.
  sums = basis.equations.count(equation => is_sum(equation.weights))
  most_digits = 3 + sums * sums / 12

  // A layer has the same row of every block.
  found = parallel.filled_by(height, row => solve_layer(basis, row, width, most_digits))
  var layers = List<Matrix>()
  for layer in take found { layers.push(try layer) }
  List.filled_by(
    basis.block_count(),
    block => Matrix(width, layers.map(layer => layer.rows[block])),
  )
}

fn solve_layer(basis: Basis, row: Size, width: Size, most_digits: Int) -> Matrix? {
  values = basis.equations.map(equation => equation.values.rows[row])
  layer = try lifted(basis, values, width, most_digits)

  // The proof that the product is exact relies on this check, and not on how the layer was found.
  fits = layer.has_shape(basis.block_count(), width)
    and basis.equations.all(
      equation => layer.weighted_sum(equation.weights, 0) == equation.values.rows[row]
    )

  if fits { layer } else { none }
}

// `rests` begins as a row of each equation's values.
fn lifted(basis: Basis, take rests: List<List<Number>>, width: Size, most_digits: Int) -> Matrix? {
  if rests.any(rest => rest.any(number => number.bit_length() > most_digits * digit_bits)) {
    return none
  }

  var layer = List.filled(basis.block_count(), List.filled(width, Number(0))), place = Number(1)
  for _ in 0..most_digits {
    digits = last_digits(basis, rests, width)
    for block, row in digits.rows { matrix.add_multiple(edit layer[block], place, row) }
    place = place.times(Number(prime))

    for at, equation in basis.equations {
      matrix.add_multiple(edit rests[at], Number(-1), digits.weighted_sum(equation.weights, 0))
      rests[at] = matrix.divided_row(rests[at], Number(prime))
    }

    if rests.all(rest => rest.all(number => number.is_zero())) { return Matrix(width, layer) }
  }

  none
}

// Solves modulo the prime. Each lever puts its own equation right, and leaves the earlier ones so.
fn last_digits(basis: Basis, values: [List<Number>], width: Size) -> Matrix {
  var layer = List.filled(basis.block_count(), List<Residue>.filled(width, 0))
  for at, equation in basis.equations {
    var shortfall = values[at].map(number => modular.reduced(number))
    for block, weight in equation.weights {
      if weight.is_zero() { continue }
      modular.add_multiple(edit shortfall, modular.negated(modular.reduced(weight)), layer[block])
    }

    for (block, distance) in basis.levers[at] {
      modular.add_multiple(edit layer[block], distance, shortfall)
    }
  }

  Matrix(width, layer.map(row => row.map(residue => Number(modular.smallest_with(residue)))))
}
