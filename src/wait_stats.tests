expect WaitStats.of([5ms, 7ms], 3) is none
expect WaitStats.of([], 1) is none

expect WaitStats.of([7ms, 2ms, 7ms, 2ms], 4)
  == WaitStats { total: 18ms, median: 2ms, ninety_fifth: 7ms, worst: 7ms }

test "a place is rounded up, and counted from 1" {
  // These are the number of rounds, and the places of the median and the 95th.
  for (rounds, median, ninety_fifth) in [
    (1, 1, 1),
    (2, 1, 2),
    (3, 2, 3),
    (19, 10, 19),
    (20, 10, 19),
    (21, 11, 20),
    (100, 50, 95),
  ] {
    falling = List.filled_by(rounds, round => 1us * (rounds - round))
    expect WaitStats.of(falling, rounds) == WaitStats {
      total: 1us * (rounds * (rounds + 1) / 2),
      median: 1us * median,
      ninety_fifth: 1us * ninety_fifth,
      worst: 1us * rounds,
    }
  }
}
