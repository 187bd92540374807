// The rules that a worker follows. It keeps its pieces from round to round, multiplies them one at
// a time, and knows nothing of weights or of other workers.
import ./job { Job }
import ./matrix { Matrix }
import ./messages { Answer, Reply, Request }

pub type Worker {
  stored: Map<Size, Frozen<Matrix>> = Map(),
  round: Size = 0,
  input: Frozen<Matrix>? = none,
  queue: List<Size> = [],      // Pieces to multiply in this round. It's working on the first.
  answers: List<Answer> = [],  // This round's, kept in case a reply is lost.
}

pub data Task { round: Size, piece: Size }

pub spec fn Worker.fits(self, job: Job) -> Bool {
  (every piece, rows in @stored { job.is_piece(piece, rows) })
    and (if @input is some(input) { job.is_input(@round, input) })
    and every answer in @answers { answer.fits(job) }
}

pub fn Worker.new() -> Worker {
  claim every job: Job { result.fits(job) }

  Worker {}
}

// What the worker is busy with. Whoever runs it calls `finish_task` when that has had its time.
pub fn Worker.task(self) -> Task? { Task { round: @round, piece: try @queue.first() } }

pub fn Worker.receive(edit self, request: Request) -> List<Reply> {
  claim every job: Job {
    if (old self).fits(job) and request.fits(job) {
      @fits(job) and every reply in result { reply.fits(job) }
    }
  }

  for order in request.orders {
    if order.rows is some(rows) { @stored[order.piece] = rows }
  }

  // Once a later round has begun, nobody wants the rest of this one.
  if request.round > @round {
    @round = request.round
    @queue.clear()
    @answers.clear()
  }

  var replies: List<Reply> = [:holding(@stored.keys())]
  if request.round < @round { return replies }

  @input = request.input
  for order in request.orders {
    if @answers.first_where(answer => answer.piece == order.piece) is some(answer) {
      replies.push(:answer(answer))
    } else if @stored.has(order.piece) {
      @queue.push_unique(order.piece)
    }
  }

  replies
}

pub fn Worker.finish_task(edit self) -> Answer {
  require @task() is not none
  claim every job: Job {
    if (old self).fits(job) { @fits(job) and result.fits(job) }
  }

  piece = @queue.remove(0)
  input = @input else panic("a piece is only queued by a request, which has the input")
  answer = Answer { round: @round, piece, values: Frozen.of(@stored[piece].times(input)) }
  @answers.push(answer)
  answer
}
