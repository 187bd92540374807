// Everything that a run is up against. How slow a worker is and when it leaves depend only on the
// seed, any measured speeds, the worker and the round, so two schemes meet the same ones.
import random
import ./network { Faults, Network, Percent, happens, up_to }
import ./speeds { Speeds }

pub type Slowdown = Int where 1 <= it <= 1000

// Without measured speeds, a worker that isn't slow takes 80 to 120 ms over a piece, whatever its
// size.
const least_work = 80ms
const work_spread = 40ms

// The worker stops without a word as this round begins.
pub data Departure { worker: Size, round: Size }

pub type Departures { pub readonly rounds: Map<Size, Size> }  // For each worker that leaves.

// A worker that's named twice leaves in the earlier round.
pub fn Departures.new(departures: [Departure] = []) -> Departures {
  claim every departure in departures {
    result.rounds.get(departure.worker) is some(round) and round <= departure.round
  }

  claim every worker, round in result.rounds { departures.has(Departure { worker, round }) }

  var rounds = Map<Size, Size>()
  for departure in departures {
    edit round = rounds.get_or_insert(departure.worker, departure.round)
    round = min(round, departure.round)
  }

  Departures { rounds }
}

pub data Conditions {
  seed: Int,
  faults: Faults,
  slow: Percent,  // The chance that a worker is slow for a round.
  slowdown: Slowdown,
  departures: Departures,
  speeds: Frozen<Speeds>? = none,
  exempt: Set<Size> = Set(),  // The workers to pass over when a stand-in is chosen.
}

// A piece's rows, and the columns of the input that it's multiplied by.
pub data WorkSize { rows: Size, columns: Size }

pub fn Conditions.network(self) -> Network { Network(@faults, random.new(@seed)) }

pub fn Conditions.work_time(self, worker: Size, round: Size, size: WorkSize) -> Duration {
  // A measured speed has no spread, and only a slow worker departs from it.
  claim if @speeds is some(speeds) {
    spec figure = speeds.lines[round % speeds.lines.size][worker]
    spec measured = 1us * figure * size.rows * size.columns
    (@slow < 100 and result == measured) or (@slow > 0 and result == measured * @slowdown)
  }

  var rng = random.stream(random.stream(@seed, round).next(), worker)

  // This is drawn even if it isn't used, so that the same workers are slow either way.
  unmeasured = least_work + up_to(edit rng, work_spread)
  usual = match @speeds {
    some(speeds) => 1us * speeds.figure(worker, round) * size.rows * size.columns
    none => unmeasured
  }

  if happens(edit rng, @slow) { usual * @slowdown } else { usual }
}

// Who is slow in a round depends neither on the pieces' size nor on there being measured speeds.
pub proof fn same_workers_are_slow(
  conditions: Conditions,
  worker: Size,
  round: Size,
  size: WorkSize,
) {
  require if conditions.speeds is some(speeds) { worker < speeds.workers }

  spec usual = Conditions { ..conditions, slow: 0 }.work_time(worker, round, size)
  spec unmeasured = Conditions { ..conditions, speeds: none }
  spec is_slow = unmeasured.work_time(worker, round, WorkSize { rows: 1, columns: 1 }) > 120ms
  claim conditions.work_time(worker, round, size)
    == if is_slow { usual * conditions.slowdown } else { usual }
}

pub fn Conditions.has_left(self, worker: Size, round: Size) -> Bool {
  @departures.rounds.get(worker) is some(left_in) and left_in <= round
}

// Long enough that a poll's replies usually arrive before the next.
pub fn Conditions.poll_interval(self) -> Duration { 35ms + @faults.round_trip() }
