import ./samples { Cells, Weight, numbers, rows_of, true_equation }

type WeightRows = List<[Weight; 3]> where it.size <= 6

test "it counts the independent equations, and solves as soon as there are enough" (
  weight_rows: WeightRows,
  cells: Cells,
) {
  blocks = samples.filled(3, 2, cells)
  var elimination = Elimination(3, 1, 2), added = List<List<Int>>(), counted = 0
  for row in weight_rows {
    weights = row.map(weight => Int(weight))
    added.push(weights)
    if elimination.add(true_equation(numbers(weights), blocks)) { counted += 1 }
    expect counted == samples.plain_rank(added, 3)

    expect rows_of(elimination.solution()) == if counted == 3 { blocks.rows } else { none }
  }
}

test "as many equations as blocks aren't enough if one follows from the others" {
  blocks = samples.of("5\n-7\n11")
  var elimination = Elimination(3, 1, 1)
  expect elimination.add(true_equation(numbers([2, 3, 0]), blocks))
  expect elimination.add(true_equation(numbers([0, 3, 5]), blocks))
  expect not elimination.add(true_equation(numbers([4, 3, -5]), blocks))
  expect elimination.solution() is none
  expect elimination.add(true_equation(numbers([0, 0, 7]), blocks))
  expect rows_of(elimination.solution()) == blocks.rows
}

test "equations that a float couldn't tell apart are still independent" {
  blocks = samples.of("3\n-4")
  huge = 1 << 62
  var elimination = Elimination(2, 1, 1)
  expect elimination.add(true_equation(numbers([huge, huge + 1]), blocks))
  expect elimination.add(true_equation(numbers([huge + 1, huge + 2]), blocks))
  expect rows_of(elimination.solution()) == blocks.rows
}
