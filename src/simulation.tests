import ./agenda { Due }
import ./conditions { Departure, Departures }
import ./coordinator { Note }
import ./matrix_text
import ./messages { Answer }
import ./network { Faults, Percent }
import ./number { Number }
import ./round { Verdict }
import ./samples { Cells, Side, Weight, calm, no_faults, numbers }
import ./scheme { Scheme }
import ./matrix { Matrix }

// Twelve workers and six blocks, with a different input in each round.
fn sample_job(scheme: Scheme, rounds: Size) -> Frozen<Job> {
  cells: Cells = [3, -1, 4, 1, -5, 9, 2]
  inputs = List.filled_by(rounds, round => Frozen.of(samples.filled(2, 1, [round, 7])))
  Frozen.of(Job(Frozen.of(samples.filled(8, 2, cells)), inputs, scheme.weights(12, 6)))
}

fn has_every_product(outcome: Outcome, job: Job) -> Bool {
  outcome.products.kept.map(product => matrix_text.format(product))
    == job.inputs.map(input => samples.plain_product(job.matrix, input))
}

type Chance = Int where 0 <= it <= 60
type Few = Int where 0 <= it <= 7

test "on a faulty network, any one worker that stays is enough" (
  scheme: Scheme,
  seed: Int,
  chances: [Chance; 4],
  height: Side,
  blocks: Side,
  extra: Few,
  leaving: List<(Few, Few)>,
  cells: Cells,
  exempt_bits: u16,
) {
  left = samples.filled(height, 3, cells)
  inputs = List.filled_by(3, start => Frozen.of(samples.filled(3, 2, cells, start: start)))
  workers = blocks + extra
  job = Frozen.of(Job(Frozen.of(left), inputs, scheme.weights(workers, min(blocks, height))))

  stays = seed.floor_mod(workers)
  departures = leaving
    .filter(((worker, _)) => worker != stays)
    .map(((worker, round)) => Departure { worker, round: round % 3 })
  [loss, repeat, late, slow] = chances
  faults = Faults { delay: 5ms, loss, repeat, late }
  exempt = samples.workers_in(each(0, Int(exempt_bits)), workers)
  conditions = Conditions { ..calm(seed), faults, slow, departures: Departures(departures), exempt }
  expect has_every_product(run(job, conditions), job)
}

test "with a perfect network, the wait is just what the workers' speeds make it" (seed: Int) {
  conditions = Conditions { ..calm(seed), slow: 40 }
  size = WorkSize { rows: 2, columns: 1 }
  times = List.filled_by(
    3,
    round => List.filled_by(12, worker => conditions.work_time(worker, round, size)),
  )

  // Combined pieces wait for the sixth fastest worker, and copies for the slowest pair.
  expect run(sample_job(:combined, 3), conditions).waits() == times.map(round => round.sorted()[5])
  expect run(sample_job(:duplicated, 3), conditions).waits() == times.map(
    round => List.filled_by(6, block => min(round[block], round[block + 6])).sorted()[5]
  )
}

test "a long, rough run meets every verdict, and still gets every product" {
  job = sample_job(:duplicated, 20)
  faults = Faults { delay: 5ms, loss: 50, repeat: 30, late: 30 }
  outcome = run(job, Conditions { ..calm(1), faults, slow: 20 })
  expect has_every_product(outcome, job)
  for verdict in Verdict.all {
    expect outcome.log.any(entry => entry.note is :judged(_, _, _, given) and given == verdict)
  }

  expect outcome.log.any(entry => entry.note is :returned(_))
}

// Counts the pieces that went to exempt workers. Each time, the rest of the twelve must seem gone.
fn last_resorts(log: [Entry], exempt: Set<Size>) -> Int {
  var available = 12 - exempt.size, count = 0
  for entry in log {
    match entry.note {
      :departed(worker) if not exempt.has(worker) => available -= 1
      :returned(worker) if not exempt.has(worker) => available += 1
      :placed(_, worker) if exempt.has(worker) => {
        expect available == 0
        count += 1
      }
      else => {}
    }
  }

  count
}

test "as workers seem to come and go, an exempt one stands in only when no other is there" {
  job = sample_job(each(Scheme.all), 20)
  faults = Faults { delay: 5ms, loss: 70, repeat: 30, late: 30 }
  departures: List<Departure> = [Departure { worker: 2, round: 3 }]
  exempt = samples.workers_in(each(0b1101_0111_1011, 0b0111_1110_1110), 12)
  var to_exempt = 0, to_anyone = 0
  for seed in 1..=10 {
    outcome = run(job, Conditions {
      ..calm(seed),
      faults,
      slow: 20,
      departures: Departures(departures),
      exempt,
    })

    expect has_every_product(outcome, job)
    to_exempt += last_resorts(outcome.log, exempt)
    to_anyone += outcome.log.count(entry => entry.note is :placed(_, _))
  }

  expect 0 < to_exempt < to_anyone  // Both cases came up.
}

fn soonest(events: [Due<Scheduled>]) -> Due<Scheduled>? {
  events.min_by(due => (due.time, due.sequence))
}

// What should happen next, or none if that's a poll.
fn Simulation.due(self) -> Due<Scheduled>? {
  firsts = [soonest(@agenda.heap.unordered()), soonest(@agenda.open_page)].filter_map(due => due)
  first = try soonest(firsts + @agenda.later_pages.filter_map((_, page) => soonest(page)))
  if first.time < @coordinator.next_poll { first } else { none }
}

// Judges answers by their weights alone, with determinants, and writes the log that they deserve.
type Referee {
  weights: List<List<Int>>,
  round: Size = 0,
  answered: List<Size> = [],
  log: List<Entry> = [],
}

fn Referee.rank(self) -> Int {
  samples.plain_rank(@answered.map(piece => @weights[piece]), @weights[0].size)
}

fn Referee.judge(edit self, answer: Answer) -> Verdict {
  if answer.round != @round { return :stale }
  if @answered.has(answer.piece) { return :repeated }
  before = @rank()
  @answered.push(answer.piece)
  if @rank() > before { :new } else { :redundant }
}

fn Referee.see(edit self, time: Duration, worker: Size, answer: Answer) {
  note: Note = :judged(worker, answer.round, answer.piece, @judge(answer))
  @log.push(Entry { time, note })
  if @rank() == @weights[0].size {
    @log.push(Entry { time, note: :finished(@round) })
    @round += 1
    @answered.clear()
  }
}

// Runs three blocks and these combinations of them on a rough network. A referee sees each answer
// as it comes due, and has to agree with the coordinator.
fn refereed_run(combinations: [[Weight; 3]], rounds: Size, seed: Int) -> Outcome {
  var weights: List<List<Int>> = [[1, 0, 0], [0, 1, 0], [0, 0, 1]]
  for row in combinations { weights.push(row.map(weight => Int(weight))) }
  job = Frozen.of(
    Job(
      Frozen.of(samples.of("3 -1\n4 1\n-5 9\n2 6")),
      List.filled_by(rounds, round => Frozen.of(samples.filled(2, 1, [round, 7]))),
      Matrix(3, weights.map(row => numbers(row))),
    )
  )

  faults = Faults { delay: 5ms, loss: 30, repeat: 30, late: 30 }
  var simulation = Simulation(job, Conditions { ..calm(seed), faults, slow: 40 })
  var referee = Referee { weights }
  while not simulation.is_over() {
    if simulation.due() is some(due) and due.item.event is :reply(:answer(answer)) {
      referee.see(due.time, due.item.worker, answer)
    }

    before = simulation.now
    simulation.step()
    expect simulation.now >= before
  }

  outcome = simulation.outcome()
  expect outcome.log.filter(entry => entry.note is :judged(_, _, _, _) | :finished(_))
    == referee.log
  expect has_every_product(outcome, job)
  outcome
}

// The command's own weights are large, so they hardly ever give a redundant combination.
test "with small weights, each verdict and each round's end is the referee's" (
  combinations: [[Weight; 3]; 3],
  seed: Int,
) {
  _ = refereed_run(combinations, 3, seed)
}

test "a combination that follows from other answers is redundant, whichever of them comes last" {
  // The third is the sum of the other two, and none is a multiple of another piece. A given piece
  // may be redundant in only one round of 60.
  outcome = refereed_run([[1, 1, 0], [0, 1, 2], [1, 2, 2]], 300, 1)
  for piece in 0..6 {
    expect outcome.log.any(
      entry => entry.note is :judged(_, _, judged, :redundant) and judged == piece
    )
  }
}

// A round, and a piece's weights, so that copies are the same work.
type Work = (Size, List<Number>)

// Follows the messages that reach one worker and the coordinator, and says what that worker should
// be doing. It knows what's settled from the answers, and not from what the polls say.
type Foreman {
  job: Frozen<Job>,
  settled_at: Map<Work, Int> = Map(),  // How many events had been scheduled by then.
  latest_poll: Int = 0,                // Its place among those events.
  round: Size = 0,
  asked: List<Task> = [],
  done: Set<Work> = Set(),
  task: Task? = none,
}

fn Foreman.work(self, round: Size, piece: Size) -> Work { (round, @job.weights.rows[piece]) }

fn Foreman.is_wanted(self, task: Task) -> Bool {
  work = @work(task.round, task.piece)
  is_told = @settled_at.get(work) is some(since) and since <= @latest_poll
  task.round == @round and not is_told and not @done.has(work)
}

fn Foreman.see(edit self, due: Due<Scheduled>, scheduled_count: Int) {
  match due.item.event {
    :reply(:holding(_)) => {}
    :reply(:answer(answer)) => {
      _ = @settled_at.get_or_insert(@work(answer.round, answer.piece), scheduled_count)
    }
    :request(request) => {
      if request.round > @round { @task = none }
      @round = max(@round, request.round)
      @latest_poll = max(@latest_poll, due.sequence)
      for order in request.orders {
        @asked.push_unique(Task { round: request.round, piece: order.piece })
      }
    }
    :work_done(task) => if @task == task {
      @done.add(@work(task.round, task.piece))
      @task = none
    }
  }

  if @task is none { @task = @asked.first_where(task => @is_wanted(task)) }
}

type Kind = Int where 0 <= it < 5

test "whatever the network does, each worker does just the work that it can't know to be needless" (
  extras: [Kind; 5],
  stayers: [Few; 3],
  chances: [Chance; 3],
  seed: Int,
) {
  // Four blocks, and then copies of those or of one combination.
  kinds: List<Text> = ["1 0 0 0", "0 1 0 0", "0 0 1 0", "0 0 0 1", "1 2 0 0"]
  weights = (kinds[..4] + extras.map(kind => kinds[kind])).join("\n")
  job = Frozen.of(samples.job_of("3\n-1\n4\n5", ["2", "7", "1", "8"], weights))

  departures = List
    .filled_by(9, worker => Departure { worker, round: worker % 2 })
    .filter(departure => stayers.all(stayer => stayer != departure.worker))
  [loss, repeat, slow] = chances
  faults = Faults { delay: 5ms, loss, repeat, late: 50 }
  var simulation = Simulation(job, Conditions {
    seed,
    faults,
    slow,
    slowdown: 3,
    departures: Departures(departures),
  })

  var foremen = List.filled(9, Foreman { job })
  while not simulation.is_over() {
    if simulation.due() is some(due) {
      if due.item.event is :reply(_) {
        for edit foreman in foremen { foreman.see(due, simulation.agenda.added_count) }
      } else if not simulation.conditions.has_left(
        due.item.worker, simulation.coordinator.round.number,
      ) {
        foremen[due.item.worker].see(due, simulation.agenda.added_count)
      }
    }

    simulation.step()
    expect simulation.workers.map(worker => worker.task()) == foremen.map(foreman => foreman.task)
  }

  expect has_every_product(simulation.outcome(), job)
}

test "only duplication has to wait for a replacement when both holders of a block leave" {
  departures: List<Departure> = [
    Departure { worker: 0, round: 0 },
    Departure { worker: 6, round: 0 },
  ]
  conditions = Conditions { ..calm(1), departures: Departures(departures) }
  expect run(sample_job(:combined, 1), conditions).waits()[0] <= 120ms
  expect run(sample_job(:duplicated, 1), conditions).waits()[0] > 10 * conditions.poll_interval()
}

test "it gives up if nobody can be reached, and keeps the rounds that it finished" {
  everyone = List.filled_by(12, worker => Departure { worker, round: 1 })
  expect run(sample_job(:combined, 3), Conditions {
    ..calm(1),
    departures: Departures(everyone),
  }).products.size == 1

  expect run(sample_job(:combined, 3), Conditions {
    ..calm(1),
    faults: Faults { ..no_faults, loss: 100 },
  }).products.size == 0
}

fn lone_worker_job() -> Frozen<Job> { Frozen.of(samples.job_of("1 2\n3 4", ["10\n1"], "1")) }

// Returns whether a lone worker that never leaves gets its product through.
fn gets_through(loss: Percent, seed: Int) -> Bool {
  // These are the command's defaults, which give a poll every 50 ms.
  faults = Faults { delay: 5ms, loss, repeat: 5, late: 5 }
  var simulation = Simulation(lone_worker_job(), Conditions { ..calm(seed), faults, slow: 20 })
  var last_reply = 0s
  while not simulation.is_over() {
    expect simulation.now - last_reply <= 50ms * 1000
    if simulation.due() is some(due) and due.item.event is :reply(_) { last_reply = due.time }
    simulation.step()
  }

  silence = simulation.now - last_reply
  has_product = has_every_product(simulation.outcome(), lone_worker_job())
  expect has_product == (silence <= 50ms * 1000)
  has_product
}

test "heavy loss only costs the product if it silences a thousand polls in a row" {
  seeds = List.filled_by(50, at => at + 1)
  expect seeds.all(seed => gets_through(90, seed))
  expect seeds.count(seed => not gets_through(97, seed)) == 11
}

test "a worker that's busy for thousands of polls is neither replaced nor given up on" {
  conditions = Conditions { ..calm(1), slow: 100, slowdown: 1000 }
  outcome = run(lone_worker_job(), conditions)
  expect outcome.waits()[0] > 2000 * conditions.poll_interval()
  expect outcome.log.map(entry => entry.note) == [:judged(0, 0, 0, :new), :finished(0)]
}
