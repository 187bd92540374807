import ./samples

test "a column is a worker's, and the lines go round" {
  speeds = Speeds(samples.of("1 2 3\n4 1000000 6"))
  expect List.filled_by(5, round => Int(speeds.figure(1, round))) == [2, 1_000_000, 2, 1_000_000, 2]
}

test "a figure outside the limits is refused, however long it is" {
  figure = each("0", "-1", "1000001", "18446744073709551617", "-100000000000000000000")
  expect Speeds(samples.of("1 2 3\n4 5 {figure}")) fails BadFigure { round: 1, worker: 2 }
}
