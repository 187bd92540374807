// The rules that a worker follows. It keeps its pieces from round to round, multiplies them one at
// a time, and knows nothing of weights or of other workers.
import ./job { Job }
import ./matrix { Matrix }
import ./messages { Answer, Order, Reply, Request }
import ./piece_set { PieceSet }

pub type Worker {
  stored: Map<Size, Frozen<Matrix>> = Map(),
  holding: List<Size> = [],  // The keys of `stored`, since a Map can't be prefetched.
  round: Size = 0,
  input: Frozen<Matrix>? = none,
  queue: List<Size> = [],      // Pieces to multiply in this round. It's working on the first.
  answers: List<Answer> = [],  // This round's, kept in case a reply is lost.
  settled: Set<Size> = Set(),  // This round's, kept in case a late request still asks for one.
}
  claim every piece: Size { @holding.has(piece) == @stored.has(piece) }
  claim every answer in @answers { answer.round == @round }
  // Nothing that it has been told is settled is still waiting its turn.
  claim every piece in @queue { piece == @queue[0] or not @settled.has(piece) }
  // No piece is multiplied twice in a round.
  claim every piece: Size { @queue.count(other => other == piece) <= 1 }
  claim every answer in @answers { not @queue.has(answer.piece) }

pub data Task { round: Size, piece: Size }

pub spec fn Worker.fits(self, job: Job) -> Bool {
  (every piece, rows in @stored { job.is_piece(piece, rows) })
    and (if @input is some(input) { job.is_input(@round, input) })
    and every answer in @answers { answer.fits(job) }
}

pub spec fn Worker.has_rows(self, piece: Size) -> Bool { @stored.has(piece) }

// Whether each order brings its piece's rows, or this worker has them already.
pub spec fn Worker.can_work_on(self, request: Request) -> Bool {
  every order in request.orders { order.rows is not none or @has_rows(order.piece) }
}

// Whether this worker has all the rows that the reply says it has.
pub spec fn Worker.bears_out(self, reply: Reply) -> Bool {
  if reply is :holding(pieces) {
    every piece in pieces { @has_rows(piece) }
  }
}

spec fn has_answer(replies: [Reply], round: Int, piece: Int) -> Bool {
  any reply in replies {
    reply is :answer(answer) and answer.round == round and answer.piece == piece
  }
}

pub fn Worker.new() -> Worker {
  claim every job: Job { result.fits(job) }

  Worker {}
}

// What the worker is busy with. Whoever runs it calls `finish_task` when that has had its time.
pub fn Worker.task(self) -> Task? { Task { round: @round, piece: try @queue.first() } }

// Starts to load the lists that every request needs into the processor's cache.
pub fn Worker.prefetch(self) {
  @holding.prefetch(0)
  @queue.prefetch(0)
}

pub fn Worker.receive(edit self, request: Request) -> List<Reply> {
  proved require @can_work_on(request)
  claim every piece: Size {
    if (old self).has_rows(piece) { @has_rows(piece) }
  }

  claim every reply in result { @bears_out(reply) }
  claim every job: Job {
    if (old self).fits(job) and request.fits(job) {
      @fits(job) and every reply in result { reply.fits(job) }
    }
  }

  // It takes as settled just what this round's requests have said is, in whatever order they came.
  claim every piece: Size {
    @settled.has(piece)
      == ((@round == old @round and (old @settled).has(piece))
        or (@round == request.round and request.settled.has(piece)))
  }

  // It always replies. Unless the request is from an earlier round, no unsettled order is ignored.
  claim not result.is_empty() and @round == max(old @round, request.round)
  claim if request.round == @round {
    every order in request.orders {
      @queue.has(order.piece)
        or has_answer(result, @round, order.piece)
        or @settled.has(order.piece)
    }
  }

  // Within a round it carries on with what it has begun, and drops only what's settled.
  claim if @round == old @round { @answers == old @answers }
  claim if @round == old @round and (old @queue).first() is some(begun) {
    (old @queue).filter(piece => piece == begun or not @settled.has(piece)).is_prefix_of(@queue)
  }

  // It takes on only what it's asked for, and nothing that's settled.
  claim every piece in @queue {
    (@round == old @round and (old @queue).has(piece))
      or (@round == request.round and request.asks_for(piece) and not @settled.has(piece))
  }

  @store_rows(request.orders)
  if request.round > @round { @begin_round(request.round) }

  var replies: List<Reply> = [:holding(@holding)]
  if request.round < @round { return replies }

  @input = request.input
  @drop_settled(request.settled)
  @take_orders(request.orders, edit replies)
  replies
}

// Rows are the same in every round, so even a late request's are kept.
fn Worker.store_rows(edit self, orders: [Order]) {
  for done, order in orders {
    invariant every i in 0..done {
      if orders[i].rows is not none { @has_rows(orders[i].piece) }
    }

    if order.rows is some(rows) {
      if not @stored.has(order.piece) { @holding.push(order.piece) }
      @stored[order.piece] = rows
    }
  }
}

// Once a later round has begun, nobody wants the rest of this one.
fn Worker.begin_round(edit self, round: Size) {
  @round = round
  @queue.clear()
  @answers.clear()
  @settled.clear()
}

// It carries on with the piece that it has begun, even if that's settled.
fn Worker.drop_settled(edit self, pieces: [Size]) {
  claim if (old @queue).first() is some(begun) {
    @queue == (old @queue).filter(piece => piece == begun or not @settled.has(piece))
  }

  if pieces.is_empty() { return }
  @settled.extend(pieces)
  if @queue.first() is some(begun) {
    @queue.retain(piece => piece == begun or not @settled.has(piece))
  }
}

// Repeats each answer that it already has, and queues each other piece that's still needed.
fn Worker.take_orders(edit self, orders: [Order], edit replies: List<Reply>) {
  var queued = PieceSet(@queue)
  for done, order in orders {
    invariant every piece: Size { queued.has(piece) == @queue.has(piece) }
    invariant every earlier in orders[..done] {
      if @has_rows(earlier.piece) {
        @queue.has(earlier.piece)
          or has_answer(replies, @round, earlier.piece)
          or @settled.has(earlier.piece)
      }
    }

    piece = order.piece
    if @answers.first_where(answer => answer.piece == piece) is some(answer) {
      replies.push(:answer(answer))
    } else if not queued.has(piece) and @stored.has(piece) and not @settled.has(piece) {
      @queue.push(piece)
      _ = queued.add(piece)
    }
  }
}

pub fn Worker.finish_task(edit self) -> Answer {
  require @task() is not none
  claim identical(@stored, old @stored) and identical(@settled, old @settled)
  claim (old self).task() == Task { round: result.round, piece: result.piece }
  claim @queue == (old @queue)[1..] and @answers == old @answers + [result]
  claim every job: Job {
    if (old self).fits(job) { @fits(job) and result.fits(job) }
  }

  piece = @queue.remove(0)
  input = @input else panic("a piece is only queued by a request, which has the input")
  answer = Answer { round: @round, piece, values: Frozen.of(@stored[piece].times(input)) }
  @answers.push(answer)
  answer
}
