import ./samples

fn equation(weights: Str, values: Str) -> Equation {
  Equation { weights: samples.of(weights).rows[0], values: samples.of(values) }
}

test "eliminating a block leaves an equation in lowest terms" {
  // The blocks are [1 2] and [10 20].
  var first = equation("3 4", "43 86")
  first.eliminate(0, equation("2 1", "12 24"))
  expect first.weights == samples.of("0 1").rows[0]
  expect first.values.rows == samples.of("10 20").rows
}

test "a multiple of the other equation cancels to nothing" {
  var first = equation("6 3", "36")
  first.eliminate(1, equation("2 1", "12"))
  expect first.weights == samples.of("0 0").rows[0] and first.values.is_zero()
}
