// Runs a coordinator and its workers on a simulated clock and network.
import ./agenda { Agenda }
import ./conditions { Conditions, WorkSize }
import ./coordinator { Coordinator, Entry, finish_times, new_answer_count }
import ./job { Job }
import ./messages { Reply, Request }
import ./network { Network }
import ./products { Products }
import ./worker { Task, Worker }

// There are fewer products than inputs if the coordinator gave up.
pub data Outcome { products: Products, log: List<Entry> }

type Event = request(Request) | reply(Reply) | work_done(Task)

// An event at a worker, or on its way from one.
data Scheduled { worker: Size, event: Event }

spec fn Event.fits(self, job: Job) -> Bool {
  match self {
    :request(request) => request.fits(job)
    :reply(reply) => reply.fits(job)
    :work_done(_) => true
  }
}

// Whether the worker really has any rows that this event takes it to have.
spec fn Event.suits(self, worker: Worker) -> Bool {
  match self {
    :request(request) => worker.can_work_on(request)
    :reply(reply) => worker.bears_out(reply)
    :work_done(_) => true
  }
}

type Simulation {
  conditions: Conditions,
  coordinator: Coordinator,
  workers: List<Worker>,
  network: Network,
  agenda: Agenda<Scheduled> = Agenda(),
  now: Duration = 0s,
}
  claim every worker in @workers { worker.fits(@coordinator.round.job) }
  claim every item in @agenda.added { item.event.fits(@coordinator.round.job) }
  claim @coordinator.roster.exempts_just(@conditions.exempt)
  // Whatever is lost or overtaken, no order reaches a worker that can't get at its rows.
  claim @workers.size == @coordinator.roster.members.size
  claim every worker, member in @coordinator.roster.members {
    every piece in member.stored { @workers[worker].has_rows(piece) }
  }
  claim every item in @agenda.added {
    item.worker < @workers.size and item.event.suits(@workers[item.worker])
  }

pub fn run(job: Frozen<Job>, conditions: Conditions, keeps_products: Bool = true) -> Outcome {
  require not job.inputs.is_empty()
  claim every round, product in result.products.recovered { job.is_result(round, product) }
  claim result.products.are_kept == keeps_products
  claim finish_times(result.log).size == result.products.size
  claim if result.products.size == job.inputs.size {
    new_answer_count(result.log) == job.inputs.size * job.block_count()
  }

  claim before Conditions.work_time(used, _, _, _) { used == conditions }
  claim before Conditions.has_left(used, _, _) { used == conditions }
  claim before Coordinator.poll(polling, _) { polling.roster.exempts_just(conditions.exempt) }

  // Every piece is timed as a whole block, by the columns of its own round's input.
  claim before Conditions.work_time(_, _, round, size) {
    round < job.inputs.size
      and size.rows == job.block_height
      and size.columns == job.inputs[round].width
  }

  // It stops short for no reason but a long silence.
  claim if result.products.size < job.inputs.size { last Coordinator.has_given_up returned true }

  var simulation = Simulation(job, conditions, keeps_products)
  while not simulation.is_over() {
    invariant simulation.coordinator.round.job == job

    simulation.step()
  }

  simulation.outcome()
}

fn Simulation.new(
  job: Frozen<Job>,
  conditions: Conditions,
  keeps_products: Bool = true,
) -> Simulation {
  Simulation {
    conditions,
    coordinator: Coordinator(job, conditions.poll_interval(), keeps_products, conditions.exempt),
    workers: List.filled(job.pieces.size, Worker()),
    network: conditions.network(),
  }
}

fn Simulation.outcome(take self) -> Outcome {
  Outcome { products: @coordinator.products, log: @coordinator.log }
}

fn Simulation.is_over(self) -> Bool {
  @coordinator.is_finished() or @coordinator.has_given_up(@now)
}

// Moves the clock on to whatever happens next.
fn Simulation.step(edit self) {
  claim @coordinator.round.job == old @coordinator.round.job

  if @agenda.pop_before(@coordinator.next_poll) is some(due) {
    @prefetch()
    @now = due.time
    @handle(due.item.worker, due.item.event)
  } else {
    @now = @coordinator.next_poll
    requests = @coordinator.poll(@now)
    for worker, request in take requests { @send(worker, :request(request)) }
  }
}

// Thousands of workers don't fit in the processor's cache, and events come to them in no order. So
// this starts to load what later events will need: first the records, and then their lists.
fn Simulation.prefetch(self) {
  members = @coordinator.roster.members
  if @agenda.upcoming(16) is some(far) {
    match far.event {
      :request(request) => {
        @workers.prefetch(far.worker)
        request.orders.prefetch(0)
      }
      :reply(reply) => {
        members.prefetch(far.worker)
        if reply is :holding(pieces) { pieces.prefetch(0) }
      }
      :work_done(_) => @workers.prefetch(far.worker)
    }
  }

  if @agenda.upcoming(8) is some(near) {
    if near.event is :reply(_) {
      members[near.worker].stored.prefetch(0)
    } else {
      @workers[near.worker].prefetch()
    }
  }
}

fn Simulation.handle(edit self, worker: Size, event: Event) {
  proved require worker < @workers.size and event.suits(@workers[worker])
  proved require event.fits(@coordinator.round.job)
  claim @coordinator.round.job == old @coordinator.round.job

  // What a worker sent before it left still arrives.
  if event is :reply(reply) { return @coordinator.receive(@now, worker, reply) }
  if @conditions.has_left(worker, @coordinator.round.number) { return }

  was_doing = @workers[worker].task()
  if event is :request(request) {
    replies = @workers[worker].receive(request)
    for reply in take replies { @send(worker, :reply(reply)) }
  }

  // If it's doing something else, it dropped this task when a later round began.
  if event is :work_done(task) and was_doing == task {
    @send(worker, :reply(:answer(@workers[worker].finish_task())))
  }

  if @workers[worker].task() is some(task) and was_doing != task {
    job = @coordinator.round.job
    size = WorkSize { rows: job.block_height, columns: job.inputs[task.round].width }
    @schedule(@conditions.work_time(worker, task.round, size), worker, :work_done(task))
  }
}

fn Simulation.send(edit self, worker: Size, take message: Event) {
  proved require worker < @workers.size and message.suits(@workers[worker])
  proved require message.fits(@coordinator.round.job)
  claim identical(@coordinator, old @coordinator) and identical(@workers, old @workers)

  // The last to be scheduled needs no copy.
  var delays = @network.carry()
  last_delay = delays.pop() else return
  for delay in delays { @schedule(delay, worker, message) }
  @schedule(last_delay, worker, message)
}

fn Simulation.schedule(edit self, delay: Duration, worker: Size, take event: Event) {
  proved require worker < @workers.size and event.suits(@workers[worker])
  proved require event.fits(@coordinator.round.job)
  claim identical(@coordinator, old @coordinator) and identical(@workers, old @workers)

  @agenda.add(@now + delay, Scheduled { worker, event })
}

// How long each finished round took, from the end of the one before.
pub fn Outcome.waits(self) -> List<Duration> {
  spec ends = finish_times(@log)
  claim result.size == ends.size
  claim every round, wait in result { wait == ends[round] - (ends.get(round - 1) else 0s) }

  var waits = List<Duration>(), start = 0s
  for done, entry in @log {
    spec so_far = finish_times(@log[..done])

    invariant waits.size == so_far.size and start == (so_far.last() else 0s)
    invariant every round, wait in waits { wait == so_far[round] - (so_far.get(round - 1) else 0s) }

    if entry.note is :finished(_) { waits.push(entry.time - replace(edit start, entry.time)) }
  }

  waits
}
