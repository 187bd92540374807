import ./samples { Weight, numbers }

type WeightRows = List<[Weight; 4]> where it.size <= 6

fn equation_with(weights: [Int]) -> Equation {
  Equation { weights: numbers(weights), values: samples.of("0") }
}

test "it takes just the independent equations, and has a lever for each" (rows: WeightRows) {
  var basis = Basis(4), added = List<List<Int>>(), taken = List<List<Int>>()
  for row in rows {
    weights = row.map(weight => Int(weight))
    added.push(weights)
    if basis.try_add(equation_with(weights)) { taken.push(weights) }
    expect taken.size == samples.plain_rank(added, 4)
  }

  for at in 0..taken.size {
    for earlier, weights in taken[..at + 1] {
      effect = basis.levers[at].sum(((block, distance)) => weights[block] * Int(distance))
      expect effect.floor_mod(modular.prime) == Int(earlier == at)
    }
  }
}

test "it can't tell apart equations that differ by the prime" {
  var basis = Basis(2)
  expect basis.try_add(equation_with([1, 1]))
  expect not basis.try_add(equation_with([1, 1 + modular.prime]))
}
