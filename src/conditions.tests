import ./samples { calm }

// The times that 30 workers take in each of 30 rounds, over 3 rows and 5 columns.
fn work_times(
  slow: Percent,
  speeds: Frozen<Speeds>? = none,
  seed: Int = 1,
) -> List<List<Duration>> {
  conditions = Conditions { ..calm(seed), slow, slowdown: 7, speeds }
  size = WorkSize { rows: 3, columns: 5 }
  List.filled_by(
    30,
    worker => List.filled_by(30, round => conditions.work_time(worker, round, size)),
  )
}

expect work_times(0).all(times => times.all(time => 80ms <= time <= 120ms))
expect work_times(100).all(times => times.all(time => 560ms <= time <= 840ms))

test "slowness moves from worker to worker, and from round to round" {
  times = work_times(50)
  for at in 0..30 {
    expect 0 < times[at].count(time => time > 120ms) < 30
    expect 0 < times.count(worker => worker[at] > 120ms) < 30
  }
}

test "the same workers are slow in the same rounds, with measured speeds or without" (
  slow: Percent,
  seed: Int,
) {
  expect work_times(slow, samples.speeds_of(1, 30, [2000]), seed)
    == work_times(slow, none, seed)
      .map(times => times.map(time => if time > 120ms { 210ms } else { 30ms }))
}
