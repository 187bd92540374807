fn Roster.pieces(self) -> Text { "{@members.map(member => member.pieces)}" }

// Lets a second pass, in which only these workers are heard from.
fn Roster.hear_only(edit self, workers: [Size], now: Duration) -> List<Size> {
  for worker in workers { _ = @hear_from(worker, now) }
  @mark_departures(now - 500ms)
}

test "silent workers' pieces are spread over the others, and move on if those leave too" {
  var roster = Roster([0, 1, 2, 3])
  expect roster.hear_only([2, 3], 1s) == [0, 1]
  expect roster.place_replacements()
    == [Placement { piece: 0, worker: 2 }, Placement { piece: 1, worker: 3 }]
  expect roster.place_replacements() == []

  expect roster.hear_only([3], 2s) == [2]
  expect roster.place_replacements().size == 2
  expect roster.members[3].pieces == [3, 1, 0, 2]
}

test "a copy isn't put on the worker that has its twin" {
  var roster = Roster([0, 1, 0, 1])
  _ = roster.hear_only([0, 1, 3], 1s)
  expect roster.place_replacements() == [Placement { piece: 2, worker: 1 }]
}

test "a worker that returns gets its piece back" {
  var roster = Roster([0, 1, 2])
  _ = roster.hear_only([2], 1s)
  _ = roster.place_replacements()
  expect roster.hear_from(0, 1s) and not roster.hear_from(0, 1s)
  expect roster.pieces() == "[[0], [1], [2, 0, 1]]"
  roster.release_stand_ins()
  expect roster.pieces() == "[[0], [1], [2, 1]]"
}

test "nothing is placed when everyone has left" {
  var roster = Roster([0, 1])
  expect roster.hear_only([], 1s) == [0, 1]
  expect roster.place_replacements() == []
}

test "an exempt worker is passed over, even for one with more pieces and a copy" {
  var roster = Roster([0, 1, 0, 1], Set.of([0]))
  _ = roster.hear_only([0, 1, 2], 1s)
  expect roster.place_replacements() == [Placement { piece: 3, worker: 2 }]

  _ = roster.hear_only([0, 1], 2s)
  expect roster.place_replacements()
    == [Placement { piece: 2, worker: 1 }, Placement { piece: 3, worker: 1 }]
}

test "an exempt worker gets a stand-in, and its piece back" {
  var roster = Roster([0, 1, 2], Set.of([0, 1]))
  expect roster.hear_only([1, 2], 1s) == [0]
  expect roster.place_replacements() == [Placement { piece: 0, worker: 2 }]
  expect roster.hear_from(0, 1s)
  roster.release_stand_ins()
  expect roster.pieces() == "[[0], [1], [2]]"
}

test "exempt workers are chosen only while nobody else is there" {
  var roster = Roster([0, 1, 2, 3], Set.of([0, 1]))
  _ = roster.hear_only([0, 1], 1s)
  expect roster.place_replacements()
    == [Placement { piece: 2, worker: 0 }, Placement { piece: 3, worker: 1 }]

  // Worker 2 is back, but relieves them only when the round ends.
  _ = roster.hear_only([0, 1, 2], 2s)
  expect roster.place_replacements() == []
  expect roster.pieces() == "[[0, 2], [1, 3], [2], [3]]"
  roster.release_stand_ins()
  expect roster.place_replacements() == [Placement { piece: 3, worker: 2 }]
  expect roster.pieces() == "[[0], [1], [2, 3], [3]]"

  _ = roster.hear_only([0, 2], 3s)
  expect roster.place_replacements() == [Placement { piece: 1, worker: 2 }]
}

test "an exempt stand-in that seems to have left gives up its pieces too, and for good" {
  var roster = Roster([0, 1, 2], Set.of([0]))
  _ = roster.hear_only([0], 1s)
  _ = roster.place_replacements()
  _ = roster.hear_only([1], 2s)
  _ = roster.place_replacements()
  expect roster.pieces() == "[[0, 1, 2], [1, 0, 2], [2]]"
  roster.release_stand_ins()
  expect roster.hear_from(0, 2s)
  expect roster.pieces() == "[[0], [1, 0, 2], [2]]"
}

type Id = Int where 0 <= it < 5

// Each poll hears from the workers that are listed for it, and a round ends after its polls.
test "as a round begins, exempt stand-ins give way, and then the earliest holder keeps a piece" (
  has_copies: Bool,
  exempt: List<Id>,
  rounds: List<List<List<Id>>>,
) {
  originals: List<Size> = if has_copies { [0, 1, 0, 1, 0] } else { [0, 1, 2, 3, 4] }
  var roster = Roster(originals, Set.of(exempt.first_items(each(0, 3)).map(id => Size(id))))
  var now = 0s
  var holders: List<List<Int>> = [[0], [1], [2], [3], [4]]
  for polls in rounds {
    for heard in polls {
      now += 1s
      _ = roster.hear_only(heard.map(id => Size(id)), now)
      for placement in roster.place_replacements() {
        holders[placement.piece].push(placement.worker)
      }
    }

    roster.release_stand_ins()
    members = roster.members
    has_others = members.any(member => member.is_present and not member.is_exempt)
    for piece in 0..5 {
      var kept = List<Int>()
      for worker in holders[piece] {
        if has_others and members[worker].is_exempt and worker != piece { continue }
        kept.push(worker)
        if members[worker].is_present { break }
      }

      for worker, member in members { expect member.pieces.has(piece) == kept.has(worker) }
      holders[piece] = kept
    }
  }
}
