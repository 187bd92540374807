// A simulated network, which decides what becomes of each message.
import random { Rng }

pub type Percent = Int where 0 <= it <= 100

// This keeps a run far from the end of the simulated clock.
pub type Delay = Duration where 0s <= it <= 1m, "has to be from 0s to 1m"

// A late message takes up to this much longer, so it often arrives in a later round.
const max_lateness = 500ms

pub data Faults { delay: Delay, loss: Percent, repeat: Percent, late: Percent }

// The longest that a request and its reply take, if neither is late.
pub fn Faults.round_trip(self) -> Duration { @delay * 3 }

pub type Network { faults: Faults, rng: Rng }

pub fn Network.new(faults: Faults, rng: Rng) -> Network { Network { faults, rng } }

// Returns how long each copy of a message takes to arrive. There are none if it's lost.
pub fn Network.carry(edit self) -> List<Duration> {
  if happens(edit @rng, @faults.loss) { return [] }
  copies = if happens(edit @rng, @faults.repeat) { 2 } else { 1 }
  List.filled_by(copies, _ => @travel_time())
}

fn Network.travel_time(edit self) -> Duration {
  usual = @faults.delay / 2 + up_to(edit @rng, @faults.delay)
  if happens(edit @rng, @faults.late) { usual + up_to(edit @rng, max_lateness) } else { usual }
}

pub fn happens(edit rng: Rng, chance: Percent) -> Bool { rng.below(100) < chance }

pub fn up_to(edit rng: Rng, most: Duration) -> Duration { 1us * rng.between(0, most.micros()) }
