import ./modular { prime }
import ./samples { Cells, Weight, numbers, rows_of, true_equation }

fn collecting(blocks: Size, height: Size, width: Size) -> Decoder {
  Decoder { height, width, method: :collecting(Basis(blocks)) }
}

type WeightRows = List<[(Weight, Weight); 3]> where it.size <= 6

test "a basis gives elimination's verdicts and blocks, even where the prime misleads it" (
  weight_rows: WeightRows,
  cells: Cells,
) {
  matrix = samples.filled(6, 2, cells)
  step = each(0, 1000, prime)
  var decoder = collecting(3, 2, 2), elimination = Elimination(3, 2, 2)
  for row in weight_rows {
    equation = true_equation(numbers(row.map(((low, high)) => low + high * step)), matrix)
    expect decoder.add(equation) == elimination.add(equation)
    expect decoder.solution() == elimination.solution()
  }
}

test "an equation that's redundant only modulo the prime is new, and can be the last" {
  matrix = samples.of("3\n-4")
  var decoder = collecting(2, 1, 1)
  expect decoder.add(true_equation(numbers([1, 1]), matrix))
  expect decoder.add(true_equation(numbers([1, 1 + prime]), matrix))
  expect rows_of(decoder.solution()) == matrix.rows
}

test "numbers that are too long for lifting are still solved for" {
  matrix = samples.of("{"9".repeat(5000)}\n-4")
  var decoder = collecting(2, 1, 1)
  expect decoder.add(true_equation(numbers([2, 3]), matrix))
    and decoder.add(true_equation(numbers([5, 7]), matrix))
  expect rows_of(decoder.solution()) == matrix.rows
}
