// The waits that the rules in NOTES.md give on a perfect network. There are no messages or matrices
// here, and all that it shares with the program is the speeds that are drawn from the seed.
import ./conditions { Conditions, WorkSize }
import ./scheme { Scheme }

const poll_interval = 35ms

type Model {
  scheme: Scheme,
  blocks: Size,
  conditions: Conditions,
  height: Size,
  widths: List<Int>,
  pieces: List<List<Int>>,  // Each worker's, in the order that it multiplies them.
  last_heard: List<Duration>,
}

// Stops at the first round that everyone has left. The matrix's height and the inputs' widths,
// which go round, only matter with measured speeds.
pub fn waits(
  scheme: Scheme,
  workers: Size,
  blocks: Size,
  rounds: Size,
  conditions: Conditions,
  height: Size = 1,
  widths: List<Int> = [1],
) -> List<Duration> {
  var model = Model {
    scheme,
    blocks,
    conditions,
    height,
    widths,
    pieces: List.filled_by(workers, worker => [worker]),
    last_heard: List.filled(workers, 0s),
  }

  var all_waits = List<Duration>(), start = 0s
  for round in 0..rounds {
    remaining = model.workers().filter(worker => {
      conditions.departures.rounds.all((leaver, left_in) => leaver != worker or left_in > round)
    })

    if remaining.is_empty() { break }
    end = model.finish_round(round, start, remaining)
    all_waits.push(end - start)
    start = end
  }

  all_waits
}

fn Model.workers(self) -> List<Int> { List.filled_by(@pieces.size, worker => worker) }

fn Model.work_time(self, worker: Size, round: Size) -> Duration {
  unmeasured = Conditions { ..@conditions, speeds: none }
  any_size = WorkSize { rows: 1, columns: 1 }
  drawn = unmeasured.work_time(worker, round, any_size)
  speeds = @conditions.speeds else return drawn

  slowdown = drawn / Conditions { ..unmeasured, slow: 0 }.work_time(worker, round, any_size)
  figure = speeds.lines[round % speeds.lines.size][worker]
  rows = (@height + @blocks - 1) / @blocks
  1us * (figure * rows * @widths[round % @widths.size] * slowdown)
}

// Returns when the round ends.
fn Model.finish_round(edit self, round: Size, start: Duration, remaining: [Int]) -> Duration {
  var now = start, done_at = Map<Int, Duration>()
  loop {
    @replace_silent(now)
    for worker in remaining {
      @last_heard[worker] = now
      @plan_work(worker, round, now, edit done_at)
    }

    now += poll_interval
    if @enough_at(done_at) is some(end) and end < now {
      // An answer shows that its sender is there, just as a reply to a poll does.
      for worker in remaining {
        for done in @pieces[worker].filter_map(piece => done_at.get(piece)) {
          if done <= end { @last_heard[worker] = max(@last_heard[worker], done) }
        }
      }

      return end
    }
  }
}

// At each poll a worker plans afresh all that it hasn't begun. It leaves out what anyone has
// answered, and all but the first of its own copies.
fn Model.plan_work(
  self,
  worker: Int,
  round: Size,
  now: Duration,
  edit done_at: Map<Int, Duration>,
) {
  work_time = @work_time(worker, round)
  var needless =
    Set.of(done_at.keys().filter(piece => done_at[piece] < now).map(piece => @content(piece)))
  var free_at = now
  for piece in @pieces[worker] {
    if done_at.get(piece) is some(done) and done - work_time <= now {
      free_at = max(free_at, done)
    } else if needless.has(@content(piece)) {
      _ = done_at.swap_remove(piece)
    } else {
      free_at += work_time
      done_at[piece] = free_at
    }

    needless.add(@content(piece))
  }
}

// Only a worker that has really left falls silent here. So nobody returns, and no stand-in ever
// gives up a piece, even if it's exempt. roster.tests has the model of that.
fn Model.replace_silent(edit self, now: Duration) {
  present = @workers().filter(worker => now - @last_heard[worker] <= poll_interval * 10)
  for piece in @workers() {
    if present.any(worker => @pieces[worker].has(piece)) { continue }
    stand_in = present.min_by(worker => {
      has_copy = @pieces[worker].any(other => @content(other) == @content(piece))
      (@conditions.exempt.has(worker), has_copy, @pieces[worker].size)
    }) else panic("someone remains")

    @pieces[stand_in].push(piece)
  }
}

// Copies have the same content. At the sizes that are tested, any other pieces are independent.
fn Model.content(self, piece: Int) -> Int {
  if @scheme is :duplicated { piece % @blocks } else { piece }
}

// When there will be as many different answers as blocks.
fn Model.enough_at(self, done_at: Map<Int, Duration>) -> Duration? {
  done_at.values().sorted().first_where(time => {
    Set.of(done_at.filter_map((piece, done) => if done <= time {
      @content(piece)
    } else {
      none
    })).size >= @blocks
  })
}
