// The coordinator's view of the workers: who is still there, and who is to multiply which pieces.
//
// Worker i owns piece i. A worker that falls silent is taken to have left, and another stands in
// for it. The silence may only be the network's, so it's still asked for its pieces, and may
// return.
import ./stand_ins { StandIns }

pub data Member {
  pieces: List<Size>,
  stored: List<Size> = [],  // The pieces whose rows it last said that it has.
  last_heard: Duration = 0s,
  is_present: Bool = true,
  is_exempt: Bool,  // It only stands in if nobody else can.
}

pub type Roster {
  pub readonly members: List<Member>,
  // Each piece's owner, and then its stand-ins in the order they got it.
  holders: List<List<Size>>,
  originals: List<Size>,  // For each piece, the first that has the same weights.
}
  claim every owner, member in @members { member.pieces.has(owner) }
  claim every member in @members {
    every piece in member.pieces { piece < @members.size }
  }
  claim @holders.size == @members.size and @originals.size == @members.size
  claim every piece, workers in @holders {
    workers.first() == piece and every worker in workers { worker < @members.size }
  }
  claim every piece, workers in @holders {
    every worker, member in @members { workers.has(worker) == member.pieces.has(piece) }
  }

pub data Placement { piece: Size, worker: Size }

pub fn Roster.new(originals: [Size], exempt: Set<Size> = Set()) -> Roster {
  claim result.members.size == originals.size
  claim every member in result.members {
    member.is_present and member.last_heard == 0s and member.stored.is_empty()
  }

  claim result.exempts_just(exempt) and result.has_spared_exempt()

  Roster {
    members: List.filled_by(originals.size, owner => Member {
      pieces: [owner],
      is_exempt: exempt.has(owner),
    }),
    holders: List.filled_by(originals.size, piece => [piece]),
    originals,
  }
}

// Whether a worker that's present has this piece to multiply.
pub spec fn Roster.covers(self, piece: Size) -> Bool {
  @members.any(member => member.is_present and member.pieces.has(piece))
}

pub spec fn Roster.is_anyone_present(self) -> Bool { @members.any(member => member.is_present) }

// While this holds, the exempt workers are *spared*: none is given another's piece, or begins a
// round with one.
pub spec fn Roster.is_non_exempt_present(self) -> Bool {
  any member in @members { member.is_present and not member.is_exempt }
}

pub spec fn Roster.exempts_just(self, exempt: Set<Size>) -> Bool {
  every worker, member in @members { member.is_exempt == exempt.has(worker) }
}

// Whether the exempt workers have just the pieces that they had, or else nobody else is present.
pub spec fn Roster.has_spared_exempt_since(self, before: Roster) -> Bool {
  require @members.size == before.members.size

  if @is_non_exempt_present() {
    every worker, member in @members {
      if member.is_exempt { member.pieces == before.members[worker].pieces }
    }
  }
}

// Whether each exempt worker has only its own piece, or else nobody else is present.
pub spec fn Roster.has_spared_exempt(self) -> Bool {
  if @is_non_exempt_present() {
    every worker, member in @members {
      if member.is_exempt {
        every piece in member.pieces { piece == worker }
      }
    }
  }
}

// Whether no two workers that are present have the same piece to multiply.
pub spec fn Roster.is_without_overlap(self) -> Bool {
  every worker, member in @members {
    every other, colleague in @members {
      if worker != other and member.is_present and colleague.is_present {
        every piece in member.pieces { not colleague.pieces.has(piece) }
      }
    }
  }
}

// How many pieces the workers have between them, counting the stand-ins' too.
pub spec fn Roster.workload(self) -> Int { @members.sum(member => member.pieces.size) }

pub spec fn Roster.gone_since(self, before: Roster) -> [Int] {
  require @members.size == before.members.size

  range_list(0, @members.size)
    .filter(worker => before.members[worker].is_present and not @members[worker].is_present)
}

// Whether the two differ at most in who is to multiply which pieces.
pub spec fn Roster.is_reassignment_of(self, before: Roster) -> Bool {
  @members.size == before.members.size and every worker, member in @members {
    member == Member { ..before.members[worker], pieces: member.pieces }
  }
}

// Whether each worker still has the pieces that it had, in order and ahead of any new ones.
pub spec fn Roster.only_adds_to(self, before: Roster) -> Bool {
  @members.size == before.members.size and every worker, member in @members {
    before.members[worker].pieces.is_prefix_of(member.pieces)
  }
}

// Returns true if the worker had been taken to have left.
pub fn Roster.hear_from(edit self, worker: Size, now: Duration) -> Bool {
  require worker < @members.size
  claim result == not (old @members)[worker].is_present
  claim @members == (old @members).with_item_at(worker, Member {
    ..(old @members)[worker],
    last_heard: now,
    is_present: true,
  })

  @members[worker].last_heard = now
  not replace(edit @members[worker].is_present, true)
}

pub fn Roster.note_stored(edit self, worker: Size, pieces: [Size]) {
  require worker < @members.size
  claim @members
    == (old @members).with_item_at(worker, Member { ..(old @members)[worker], stored: pieces })

  @members[worker].stored = pieces
}

// Marks as gone the workers that haven't been heard from since `cutoff`, and returns them.
pub fn Roster.mark_departures(edit self, cutoff: Duration) -> List<Size> {
  claim @members.size == old @members.size
  claim every worker, before in old @members {
    @members[worker]
      == Member { ..before, is_present: before.is_present and before.last_heard >= cutoff }
  }

  claim result == range_list(0, @members.size).filter(
    worker => (old @members)[worker].is_present and (old @members)[worker].last_heard < cutoff
  )

  var departed = List<Size>()
  for worker in 0..@members.size {
    if @members[worker].is_present and @members[worker].last_heard < cutoff {
      @members[worker].is_present = false
      departed.push(worker)
    }
  }

  departed
}

// Finds a stand-in for each piece that needs one.
pub fn Roster.place_replacements(edit self) -> List<Placement> {
  claim @is_reassignment_of(old self) and @only_adds_to(old self)
  claim if @is_anyone_present() {
    every piece in 0..@members.size { @covers(piece) }
  }

  claim @has_spared_exempt_since(old self)

  // If nobody is taken to have left, no piece moves, whoever is exempt.
  claim if every member in old @members { member.is_present } {
    result.is_empty() and @members == old @members
  }

  // It returns just the placements that it made, and each was needed.
  claim @workload() == (old self).workload() + result.size
  claim every placement in result { not (old self).covers(placement.piece) }

  if @holders.all(workers => workers.any(holder => @members[holder].is_present)) { return [] }
  candidates = @stand_in_candidates()
  if candidates.is_empty() { return [] }

  var stand_ins =
    StandIns(candidates.map(worker => @members[worker].pieces.map(piece => @originals[piece])))
  var placements = List<Placement>()
  for piece in 0..@members.size {
    invariant every done in 0..piece { @covers(done) }

    if @holders[piece].any(holder => @members[holder].is_present) { continue }
    worker = candidates[stand_ins.choose(@originals[piece])]
    @members[worker].pieces.push(piece)
    @holders[piece].push(worker)
    placements.push(Placement { piece, worker })
  }

  placements
}

fn Roster.can_spare_exempt(self) -> Bool {
  claim result == @is_non_exempt_present()

  @members.any(member => member.is_present and not member.is_exempt)
}

// The workers that are present and aren't exempt. If there are none, the exempt ones have to do,
// since the round might otherwise never end.
fn Roster.stand_in_candidates(self) -> List<Size> {
  claim result.is_empty() == (not @is_anyone_present())
  claim every worker in result { worker < @members.size and @members[worker].is_present }
  claim if @is_non_exempt_present() {
    every worker in result { not @members[worker].is_exempt }
  }

  can_spare_exempt = @can_spare_exempt()
  var candidates = List<Size>()
  for worker, member in @members {
    invariant if candidates.is_empty() {
      every done in 0..worker {
        if @members[done].is_present { @members[done].is_exempt and can_spare_exempt }
      }
    }

    if member.is_exempt and can_spare_exempt { continue }
    if member.is_present { candidates.push(worker) }
  }

  candidates
}

// Takes pieces back from stand-ins, in two steps:
// 1. If a worker that isn't exempt is present, each exempt one gives up all pieces but its own.
// 2. Of the workers that still have a piece, any that got it later than one who is present gives it
//    up, whether it's exempt or not.
//
// This waits for a round's end, so that a worker that comes and goes can't keep a piece from ever
// being finished.
pub fn Roster.release_stand_ins(edit self) {
  claim @is_reassignment_of(old self) and @is_without_overlap() and @has_spared_exempt()

  // A piece is only left in need of a stand-in to spare an exempt one.
  claim every worker, before in old @members {
    every piece in before.pieces {
      spec is_spared = (old self).is_non_exempt_present() and before.is_exempt and piece != worker
      if before.is_present and not is_spared { @covers(piece) }
    }
  }

  claim every worker, member in @members {
    every piece in member.pieces { (old @members)[worker].pieces.has(piece) }
  }

  can_spare_exempt = @can_spare_exempt()
  @holders = @holders.map(workers => keepers(workers, @members, can_spare_exempt))
  prove every piece, workers in old @holders {
    every worker in workers {
      if @members[worker].is_present
          and not (can_spare_exempt and @members[worker].is_exempt and piece != worker) {
        @holders[piece].any(keeper => @members[keeper].is_present)
      }
    }
  }

  for worker in 0..@members.size {
    invariant every done in 0..worker {
      every piece in 0..@holders.size {
        @holders[piece].has(done) == @members[done].pieces.has(piece)
      }
    }

    @members[worker].pieces.retain(piece => @holders[piece].has(worker))
  }

  prove every piece, workers in @holders {
    if workers.any(keeper => (old @members)[keeper].is_present) { @covers(piece) }
  }
}

// Which of a piece's holders keep it as a round ends. The first is its owner, who always does.
fn keepers(holders: [Size], members: [Member], can_spare_exempt: Bool) -> List<Size> {
  require holders.all(worker => worker < members.size)
  claim result.first() == holders.first() and every worker in result { holders.has(worker) }
  claim every worker in result {
    if can_spare_exempt and members[worker].is_exempt { holders.first() == worker }
  }

  claim every worker in holders {
    spec is_spared = can_spare_exempt and members[worker].is_exempt and holders.first() != worker
    if members[worker].is_present and not is_spared {
      result.any(keeper => members[keeper].is_present)
    }
  }

  claim every worker in result {
    if members[worker].is_present { result.last() == worker }
  }

  var kept = List<Size>()
  for worker in holders {
    if can_spare_exempt and members[worker].is_exempt and worker != holders[0] { continue }
    kept.push(worker)
    if members[worker].is_present { break }
  }

  kept
}
