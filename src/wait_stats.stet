// What sums up a run's waits. A run that gave up has fewer waits than rounds, and gets none.

pub data WaitStats { total: Duration, median: Duration, ninety_fifth: Duration, worst: Duration }

pub fn WaitStats.of(waits: [Duration], rounds: Size) -> WaitStats? {
  require rounds > 0
  claim (result is none) == (waits.size < rounds)
  claim if result is some(stats) {
    stats.total == total(waits, rounds)
      and is_percentile(stats.median, waits, 50)
      and is_percentile(stats.ninety_fifth, waits, 95)
      and waits.has(stats.worst)
      and every wait in waits { wait <= stats.worst }
  }

  sum = try total(waits, rounds)
  rising = waits.sorted()
  WaitStats {
    total: sum,
    median: percentile(rising, 50),
    ninety_fifth: percentile(rising, 95),
    worst: percentile(rising, 100),
  }
}

// Whether this is the first wait, in rising order, that has this share of them at or before it.
spec fn is_percentile(wait: Duration, waits: [Duration], percent: Int) -> Bool {
  any at, other in waits.sorted() {
    other == wait and 100 * at < percent * waits.size <= 100 * (at + 1)
  }
}

fn percentile(rising: [Duration], percent: Size) -> Duration {
  rising[(rising.size * percent).ceil_div(100) - 1]
}

pub fn total(waits: [Duration], rounds: Size) -> Duration? {
  // A Duration stops at 2^60 microseconds, which is some 36,000 years.
  spec exact = waits.sum(wait => wait.micros())
  claim if result is some(sum) and exact <= 1 << 60 and waits.all(wait => wait >= 0s) {
    sum.micros() == exact
  }

  if waits.size < rounds { return none }
  var sum = 0s
  for wait in waits { sum += wait }
  sum
}
