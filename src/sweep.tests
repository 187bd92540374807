// Trials of 1, 2, 3 and more blocks, with these totals for combined pieces and for copies.
fn trials_of(totals: [(Duration?, Duration?)]) -> List<Trial> {
  List.filled_by(totals.size, at => Trial {
    blocks: at + 1,
    combined: one_round(totals[at].0),
    duplicated: one_round(totals[at].1),
  })
}

fn one_round(wait: Duration?) -> WaitStats? { WaitStats.of([try wait], 1) }

test "a microsecond decides which is best, and only an exact tie goes to more blocks" {
  trials = trials_of([(5000us, 7ms), (5001us, 7ms), (5001us, 8ms)])
  expect best(trials, :combined) == FinishedRun { blocks: 1, total: 5ms }
  expect best(trials, :duplicated) == FinishedRun { blocks: 2, total: 7ms }
}

test "a run that gave up is never best" {
  trials = trials_of([(none, none), (9s, none), (none, none)])
  expect best(trials, :combined) == FinishedRun { blocks: 2, total: 9s }
  expect best(trials, :duplicated) is none
}
