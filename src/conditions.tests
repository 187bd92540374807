// The times that 30 workers take in each of 30 rounds.
fn work_times(slow: Percent) -> List<List<Duration>> {
  faults = Faults { delay: 0s, loss: 0, repeat: 0, late: 0 }
  conditions = Conditions { seed: 1, faults, slow, slowdown: 7, departures: [] }
  List.filled_by(30, worker => List.filled_by(30, round => conditions.work_time(worker, round)))
}

expect work_times(0).all(times => times.all(time => 80ms <= time <= 120ms))
expect work_times(100).all(times => times.all(time => 560ms <= time <= 840ms))

test "slowness moves from worker to worker, and from round to round" {
  times = work_times(50)
  for at in 0..30 {
    expect 0 < times[at].count(time => time > 120ms) < 30
    expect 0 < times.count(worker => worker[at] > 120ms) < 30
  }
}
