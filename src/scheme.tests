import ./elimination { Elimination }
import ./equation { Equation }
import ./samples

expect Scheme.duplicated.weights(5, 2).rows == samples.of("1 0\n0 1\n1 0\n0 1\n1 0").rows
expect Scheme.combined.weights(5, 2).rows[..2] == samples.of("1 0\n0 1").rows

test "any 6 of 12 combined pieces are enough" {
  weights = Scheme.combined.weights(12, 6)
  for chosen in 0..1 << 12 {
    if chosen.count_ones() != 6 { continue }
    var elimination = Elimination(6, 0, 0)
    for worker, row in weights.rows {
      if (chosen >> worker) & 1 == 1 {
        _ = elimination.add(Equation { weights: row, values: Matrix(0, []) })
      }
    }

    expect elimination.is_complete()
  }
}
