import ./samples { Cells }

// Weights this small often make one equation a combination of others.
type Weight = Int where -2 <= it <= 2
type WeightRows = List<[Weight; 3]> where it.size <= 6

// Each row of `blocks` is a block.
fn true_equation(weights: [Int], blocks: Matrix) -> Equation {
  numbers = weights.map(weight => Number(weight))
  Equation { weights: numbers, values: Matrix(blocks.width, [blocks.weighted_sum(numbers, 0)]) }
}

test "it counts the independent equations, and solves as soon as there are enough" (
  weight_rows: WeightRows,
  cells: Cells,
) {
  blocks = samples.filled(3, 2, cells)
  var elimination = Elimination(3, 1, 2), added = List<List<Int>>(), counted = 0
  for row in weight_rows {
    weights = row.map(weight => Int(weight))
    added.push(weights)
    if elimination.add(true_equation(weights, blocks)) { counted += 1 }
    expect counted == samples.plain_rank(added, 3)

    solved = elimination.solution().map(found => found.flat_map(block => block.rows))
    expect solved == if counted == 3 { blocks.rows } else { none }
  }
}

test "as many equations as blocks aren't enough if one follows from the others" {
  blocks = samples.of("5\n-7\n11")
  var elimination = Elimination(3, 1, 1)
  expect elimination.add(true_equation([2, 3, 0], blocks))
  expect elimination.add(true_equation([0, 3, 5], blocks))
  expect not elimination.add(true_equation([4, 3, -5], blocks))
  expect elimination.solution() is none
  expect elimination.add(true_equation([0, 0, 7], blocks))
  expect elimination.solution().map(found => found.flat_map(block => block.rows)) == blocks.rows
}

test "equations that a float couldn't tell apart are still independent" {
  blocks = samples.of("3\n-4")
  huge = 1 << 62
  var elimination = Elimination(2, 1, 1)
  expect elimination.add(true_equation([huge, huge + 1], blocks))
  expect elimination.add(true_equation([huge + 1, huge + 2], blocks))
  expect elimination.solution().map(found => found.flat_map(block => block.rows)) == blocks.rows
}
