// Everything that goes wrong in a run. How slow a worker is and when it leaves depend only on the
// seed, the worker and the round, so two schemes meet the same ones.
import random
import ./network { Faults, Network, Percent, happens, up_to }

pub type Slowdown = Int where 1 <= it <= 1000

// A worker that isn't slow takes 80 to 120 ms over a piece, whatever its size.
const least_work = 80ms
const work_spread = 40ms

// The worker stops without a word as this round begins.
pub data Departure { worker: Size, round: Size }

pub data Conditions {
  seed: Int,
  faults: Faults,
  slow: Percent,  // The chance that a worker is slow for a round.
  slowdown: Slowdown,
  departures: List<Departure>,
}

pub fn Conditions.network(self) -> Network { Network(@faults, random.new(@seed)) }

pub fn Conditions.work_time(self, worker: Size, round: Size) -> Duration {
  var rng = random.stream(random.stream(@seed, round).next(), worker)
  usual = least_work + up_to(edit rng, work_spread)
  if happens(edit rng, @slow) { usual * @slowdown } else { usual }
}

pub fn Conditions.has_left(self, worker: Size, round: Size) -> Bool {
  @departures.any(departure => departure.worker == worker and departure.round <= round)
}

// Long enough that a poll's replies usually arrive before the next.
pub fn Conditions.poll_interval(self) -> Duration { 35ms + @faults.round_trip() }
