import ./conditions { Departure }
import ./matrix_text
import ./network { Faults }
import ./round { Verdict }
import ./samples { Cells, Side }
import ./scheme { Scheme }

const no_faults = Faults { delay: 0s, loss: 0, repeat: 0, late: 0 }

fn calm(seed: Int) -> Conditions {
  Conditions { seed, faults: no_faults, slow: 0, slowdown: 10, departures: [] }
}

// Twelve workers and six blocks, with a different input in each round.
fn sample_job(scheme: Scheme, rounds: Size) -> Frozen<Job> {
  cells: Cells = [3, -1, 4, 1, -5, 9, 2]
  inputs = List.filled_by(rounds, round => Frozen.of(samples.filled(2, 1, [round, 7])))
  Frozen.of(Job(Frozen.of(samples.filled(8, 2, cells)), inputs, scheme.weights(12, 6)))
}

fn has_every_product(outcome: Outcome, job: Job) -> Bool {
  outcome.products.map(product => matrix_text.format(product))
    == job.inputs.map(input => samples.plain_product(job.matrix, input))
}

type Chance = Int where 0 <= it <= 60
type Few = Int where 0 <= it <= 7

test "on a faulty network, any one worker that stays is enough" (
  scheme: Scheme,
  seed: Int,
  chances: [Chance; 4],
  height: Side,
  blocks: Side,
  extra: Few,
  leaving: List<(Few, Few)>,
  cells: Cells,
) {
  left = samples.filled(height, 3, cells)
  inputs = List.filled_by(3, start => Frozen.of(samples.filled(3, 2, cells, start: start)))
  workers = blocks + extra
  job = Frozen.of(Job(Frozen.of(left), inputs, scheme.weights(workers, min(blocks, height))))

  stays = seed.floor_mod(workers)
  departures = leaving
    .filter(((worker, _)) => worker != stays)
    .map(((worker, round)) => Departure { worker, round: round % 3 })
  [loss, repeat, late, slow] = chances
  faults = Faults { delay: 5ms, loss, repeat, late }
  expect has_every_product(
    run(job, Conditions { seed, faults, slow, slowdown: 10, departures }),
    job,
  )
}

test "with a perfect network, the wait is just what the workers' speeds make it" (seed: Int) {
  conditions = Conditions { ..calm(seed), slow: 40 }
  times =
    List.filled_by(3, round => List.filled_by(12, worker => conditions.work_time(worker, round)))

  // Combined pieces wait for the sixth fastest worker, and copies for the slowest pair.
  expect run(sample_job(:combined, 3), conditions).waits() == times.map(round => round.sorted()[5])
  expect run(sample_job(:duplicated, 3), conditions).waits() == times.map(
    round => List.filled_by(6, block => min(round[block], round[block + 6])).sorted()[5]
  )
}

test "a long, rough run meets every verdict, and still gets every product" {
  job = sample_job(:duplicated, 20)
  faults = Faults { delay: 5ms, loss: 50, repeat: 30, late: 30 }
  outcome = run(job, Conditions { ..calm(1), faults, slow: 20 })
  expect has_every_product(outcome, job)
  for verdict in Verdict.all {
    expect outcome.log.any(entry => entry.note is :judged(_, _, _, given) and given == verdict)
  }

  expect outcome.log.any(entry => entry.note is :returned(_))
}

test "only duplication has to wait for a replacement when both holders of a block leave" {
  departures: List<Departure> = [
    Departure { worker: 0, round: 0 },
    Departure { worker: 6, round: 0 },
  ]
  conditions = Conditions { ..calm(1), departures }
  expect run(sample_job(:combined, 1), conditions).waits()[0] <= 120ms
  expect run(sample_job(:duplicated, 1), conditions).waits()[0] > 10 * conditions.poll_interval()
}

test "it gives up if nobody can be reached, and keeps the rounds that it finished" {
  everyone = List.filled_by(12, worker => Departure { worker, round: 1 })
  expect run(sample_job(:combined, 3), Conditions { ..calm(1), departures: everyone }).products.size
    == 1
  expect run(sample_job(:combined, 3), Conditions {
    ..calm(1),
    faults: Faults { ..no_faults, loss: 100 },
  }).products.is_empty()
}
