import ./matrix_text
import ./samples { Cells, answer_to }
import ./scheme { Scheme }
import ./worker { Worker }

// Two blocks and their sum, for two rounds.
fn three_pieces() -> Job {
  samples.job_of("1 2\n3 4", ["1\n1", "10\n1"], "1 0\n0 1\n1 1")
}

fn Coordinator.printed(self) -> List<Text> {
  @products.kept.map(product => matrix_text.format(product))
}

// The pieces that each worker is asked for. A star marks one whose rows are sent too.
fn describe(requests: [Request]) -> List<Text> {
  requests.map(request => {
    request.orders
      .map(order => "{order.piece}{if order.rows is none { "" } else { "*" }}")
      .join(" ")
  })
}

test "it finishes without the slowest, whose answer doesn't count in the next round" {
  job = three_pieces()
  var coordinator = Coordinator(Frozen.of(job), 10ms)
  _ = coordinator.poll(0s)
  coordinator.receive(3ms, 2, :answer(answer_to(job, 0, 2)))
  expect coordinator.printed() == [] and coordinator.next_poll == 10ms
  coordinator.receive(4ms, 1, :answer(answer_to(job, 0, 1)))
  expect coordinator.printed() == ["3\n7\n"] and coordinator.next_poll == 4ms

  expect coordinator.poll(4ms).all(request => request.round == 1)
  coordinator.receive(5ms, 0, :answer(answer_to(job, 0, 0)))
  coordinator.receive(6ms, 1, :answer(answer_to(job, 1, 1)))
  expect not coordinator.is_finished()
  coordinator.receive(7ms, 2, :answer(answer_to(job, 1, 2)))
  expect coordinator.is_finished() and coordinator.printed() == ["3\n7\n", "12\n34\n"]
}

test "the log has each answer's verdict, and only a new answer ends the round" {
  // Piece 3 is twice piece 2.
  job = samples.job_of("1 2\n3 4", ["1\n1", "10\n1"], "1 0\n0 1\n2 3\n4 6")
  var coordinator = Coordinator(Frozen.of(job), 10ms)
  for at, piece in [2, 2, 3, 3, 0, 1] {
    coordinator.receive(1ms * at, piece, :answer(answer_to(job, 0, piece)))
  }

  expect coordinator.printed() == ["3\n7\n"]
  expect coordinator.log == [
    Entry { time: 0ms, note: :judged(2, 0, 2, :new) },
    Entry { time: 1ms, note: :judged(2, 0, 2, :repeated) },
    Entry { time: 2ms, note: :judged(3, 0, 3, :redundant) },
    Entry { time: 3ms, note: :judged(3, 0, 3, :repeated) },
    Entry { time: 4ms, note: :judged(0, 0, 0, :new) },
    Entry { time: 4ms, note: :finished(0) },
    Entry { time: 5ms, note: :judged(1, 0, 1, :stale) },
  ]
}

test "it sends a piece's rows until they've arrived, and asks for it until it's answered" {
  job = three_pieces()
  var coordinator = Coordinator(Frozen.of(job), 10ms)
  expect describe(coordinator.poll(0s)) == ["0*", "1*", "2*"]
  coordinator.receive(1ms, 0, :holding([0]))
  coordinator.receive(2ms, 1, :answer(answer_to(job, 0, 1)))
  expect describe(coordinator.poll(10ms)) == ["0", "", "2*"]
}

test "after ten silent polls, a worker's piece goes to another" {
  job = three_pieces()
  var coordinator = Coordinator(Frozen.of(job), 10ms)
  coordinator.receive(90ms, 2, :holding([2]))
  expect describe(coordinator.poll(100ms)) == ["0*", "1*", "2"]
  expect describe(coordinator.poll(110ms)) == ["0*", "1*", "2 0* 1*"]

  // Worker 0 was only cut off. Its answer counts, and in the next round it has its piece back.
  coordinator.receive(111ms, 0, :answer(answer_to(job, 0, 0)))
  coordinator.receive(112ms, 2, :answer(answer_to(job, 0, 1)))
  expect coordinator.printed() == ["3\n7\n"]
  expect describe(coordinator.poll(112ms)) == ["0*", "1*", "2 1*"]
}

test "a stand-in that was only cut off gets back the piece that it was standing in for" {
  job = three_pieces()
  var coordinator = Coordinator(Frozen.of(job), 10ms)
  for worker in [1, 2] { coordinator.receive(90ms, worker, :holding([worker])) }
  expect describe(coordinator.poll(110ms)) == ["0*", "1 0*", "2"]
  coordinator.receive(190ms, 2, :holding([2]))
  expect describe(coordinator.poll(200ms)) == ["0*", "1 0*", "2 0* 1*"]

  // Worker 0 really has left, but worker 1 hasn't, so worker 2 stops standing in for it.
  for worker in [1, 2] {
    coordinator.receive(201ms, worker, :answer(answer_to(job, 0, worker)))
  }

  expect describe(coordinator.poll(201ms)) == ["0*", "1 0*", "2"]
}

test "a worker is asked for its first copy of a piece, until any copy is answered" {
  // Pieces 0 and 2 are copies. Piece 3 is twice piece 0, which doesn't make it one.
  job = samples.job_of("1 2\n3 4", ["1\n1", "10\n1"], "1 0\n0 1\n1 0\n2 0")
  var coordinator = Coordinator(Frozen.of(job), 10ms)
  coordinator.receive(90ms, 2, :holding([2]))
  expect describe(coordinator.poll(110ms)) == ["0*", "1*", "2 1* 3*", "3*"]

  coordinator.receive(111ms, 0, :answer(answer_to(job, 0, 0)))
  requests = coordinator.poll(120ms)
  expect describe(requests) == ["", "1*", "1* 3*", "3*"]
  expect "{requests.map(request => request.settled)}" == "[[0], [], [2, 0], []]"

  coordinator.receive(121ms, 2, :answer(answer_to(job, 0, 1)))
  next = coordinator.poll(121ms)
  expect describe(next) == ["0*", "1*", "2 1* 3*", "3*"]
  expect next.all(request => request.settled.is_empty())
}

test "it only gives up after a thousand polls with no reply from anyone" {
  var coordinator = Coordinator(Frozen.of(three_pieces()), 10ms)
  coordinator.receive(1s, 1, :holding([]))
  expect not coordinator.has_given_up(11s) and coordinator.has_given_up(11.01s)
}

type Id = Int where 0 <= it < 4

type Step =
  | poll(after: u8)
  | deliver_request(pick: u8)
  | deliver_reply(pick: u8)
  | finish(worker: Id)
  | leave(worker: Id)

// Real nodes on a network that keeps every message, and may deliver any of them at any time.
type Cluster {
  coordinator: Coordinator,
  workers: List<Worker>,
  gone: Set<Int> = Set(),
  requests: List<(Int, Request)> = [],
  replies: List<(Int, Reply)> = [],
  now: Duration = 0s,
}

fn Cluster.take_step(edit self, step: Step) {
  if @coordinator.is_finished() { return }
  match step {
    :poll(after) => {
      @now += 1ms * Int(after)
      for id, request in @coordinator.poll(@now) { @requests.push((id, request)) }
    }
    :deliver_request(pick) => if pick_recent(@requests, pick) is some((id, request)) {
      if @gone.has(id) { return }
      for reply in @workers[id].receive(request) { @replies.push((id, reply)) }
    }
    :deliver_reply(pick) => if pick_recent(@replies, pick) is some((id, reply)) {
      @coordinator.receive(@now, id, reply)
    }
    :finish(id) => if not @gone.has(id) and @workers[id].task() is not none {
      @replies.push((id, :answer(@workers[id].finish_task())))
    }
    :leave(id) => if @gone.size < 3 { @gone.add(id) }
  }
}

fn pick_recent<T: Copy>(sent: [T], pick: u8) -> T? {
  if sent.is_empty() { none } else { sent[sent.size - 1 - Int(pick) % sent.size] }
}

// One poll in which nothing goes wrong.
fn Cluster.exchange(edit self) {
  earlier = @replies.size
  @take_step(:poll(10))
  for id in 0..4 {
    @take_step(:deliver_request(u8(3 - id)))
    @take_step(:finish(id))
  }

  for pick in reverse 0..@replies.size - earlier { @take_step(:deliver_reply(u8(pick))) }
}

test "whatever the order of events, one remaining worker is enough" (
  scheme: Scheme,
  bursts: List<List<Step>>,
  cells: Cells,
) {
  left = samples.filled(5, 2, cells)
  inputs = List.filled_by(4, start => Frozen.of(samples.filled(2, 1, cells, start: start)))
  job = Job(Frozen.of(left), inputs, scheme.weights(4, 3))
  var cluster = Cluster {
    coordinator: Coordinator(Frozen.of(job), 10ms),
    workers: List.filled(4, Worker()),
  }

  for burst in bursts {
    for step in burst { cluster.take_step(step) }
    cluster.exchange()
  }

  for _ in 0..40 { cluster.exchange() }
  expect cluster.coordinator.printed() == inputs.map(input => samples.plain_product(left, input))
}
