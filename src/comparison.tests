import ./conditions { Departure, Departures, Slowdown }
import ./network { Percent }
import ./samples { calm }
import ./timing_model

const rounds = 4

// The model's network is perfect, so only the workers give trouble.
fn troubled(seed: Int, slow: Percent, slowdown: Slowdown, departures: [Departure]) -> Conditions {
  Conditions { ..calm(seed), slow, slowdown, departures: Departures(departures) }
}

fn expect_modeled_waits(workers: Size, blocks: Size, conditions: Conditions) {
  matrix = Frozen.of(samples.filled(12, 2, [3, -1, 4, 1, -5, 9, 2]))
  widths: List<Int> = [1, 3, 2, 1]
  inputs = List.filled_by(rounds, round => Frozen.of(samples.filled(2, widths[round], [round, 7])))
  both = compare(Plan { matrix, inputs, workers, conditions }, blocks)
  expect both.combined.waits()
    == timing_model.waits(:combined, workers, blocks, rounds, conditions, 12, widths)
  expect both.duplicated.waits()
    == timing_model.waits(:duplicated, workers, blocks, rounds, conditions, 12, widths)
}

test "at each size up to 12 workers, both schemes lose the same holders of a block" {
  for workers in 1..=12 {
    for blocks in 1..=workers {
      departures: List<Departure> = [
        Departure { worker: 0, round: 1 },
        Departure { worker: blocks % workers, round: 2 },
      ]
      seed = workers * 100 + blocks
      conditions = troubled(seed, slow: 30, slowdown: 10, departures: departures)
      expect_modeled_waits(workers, blocks, conditions)
    }
  }
}

test "whichever of 7 workers stay, neither scheme is charged for needless work" {
  for blocks in 1..=7 {
    for stayers in 1..1 << 7 {
      departures = List
        .filled_by(7, worker => Departure { worker, round: 0 })
        .filter(departure => (stayers >> departure.worker) & 1 == 0)
      conditions = troubled(stayers, slow: 30, slowdown: 3, departures: departures)
      expect_modeled_waits(7, blocks, conditions)
    }
  }
}

test "whichever of 4 workers are exempt, and whenever each leaves, the waits are the model's" {
  set_time_limit(120s)
  for blocks in 1..=4 {
    for exempt in 0..1 << 4 {
      // Each digit in base 3 says that a worker leaves in the first round, the third or never.
      for fates in 0..81 {
        departures = List.filled_by(4, worker => {
          Departure { worker, round: fates / 3.pow(worker) % 3 * 2 }
        })

        expect_modeled_waits(4, blocks, Conditions {
          ..troubled(fates, slow: 30, slowdown: 10, departures: departures),
          exempt: samples.workers_in(exempt, 4),
        })
      }
    }
  }
}

type Dozen = Int where 1 <= it <= 12

// Brings each drawn worker and round into range.
fn departures_among(workers: Size, drawn: [(u8, u8)]) -> List<Departure> {
  drawn.map(((worker, round)) => Departure {
    worker: Int(worker) % workers,
    round: Int(round) % rounds,
  })
}

test "whoever leaves, both schemes' waits are what one set of speeds and departures gives" (
  sizes: (Dozen, Dozen),
  seed: Int,
  slow: Percent,
  slowdown: Dozen,
  leaving: List<(u8, u8)>,
) {
  workers = max(sizes.0, sizes.1)
  conditions = troubled(seed, slow, slowdown, departures_among(workers, leaving))
  expect_modeled_waits(workers, min(sizes.0, sizes.1), conditions)
}

test "with measured speeds, the waits are the model's for long pieces, short ones and ties" (
  sizes: (Dozen, Dozen),
  lines: samples.Side,
  multiples: [Dozen; 13],
  seed: Int,
  slow: Percent,
  leaving: List<(u8, u8)>,
  exempt_bits: u16,
) {
  workers = max(sizes.0, sizes.1)

  // With the last of these, answers often come at the very time of a poll.
  unit = each(1, 997, 17_500)
  speeds = samples.speeds_of(lines, workers, multiples.map(multiple => multiple * unit))
  exempt = samples.workers_in(each(0, Int(exempt_bits)), workers)
  conditions = Conditions {
    ..troubled(seed, slow, slowdown: 3, departures: departures_among(workers, leaving)),
    speeds,
    exempt,
  }

  expect_modeled_waits(workers, min(sizes.0, sizes.1), conditions)
}
