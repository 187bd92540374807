// What the coordinator and the workers say to each other. Any message may be lost, repeated or
// overtaken, so each makes sense by itself, and does no harm if it comes twice.
import ./job { Job }
import ./matrix { Matrix }

// The coordinator sends each worker one of these, again and again, until the round ends.
pub data Request {
  round: Size,
  input: Frozen<Matrix>,
  orders: List<Order>,
  // The worker's pieces that this round no longer needs. It can't tell those from what `orders`
  // leaves out, since a late request also leaves out the pieces that it has been given since.
  settled: List<Size>,
}

// A piece to multiply by the input. Its rows come along until the worker says that it has them.
pub data Order { piece: Size, rows: Frozen<Matrix>? }

pub type Reply =
  | holding(pieces: List<Size>)  // The worker is still there, and has these pieces' rows.
  | answer(Answer)

pub data Answer { round: Size, piece: Size, values: Frozen<Matrix> }

pub spec fn Request.asks_for(self, piece: Int) -> Bool {
  any order in @orders { order.piece == piece }
}

// A piece counts as a copy of itself.
pub spec fn Request.asks_for_copy(self, job: Job, piece: Int) -> Bool {
  any order in @orders { job.are_copies(order.piece, piece) }
}

// Whether a worker with these pieces' rows would have all that it needs for this request.
pub spec fn Request.is_workable_with(self, stored: [Size]) -> Bool {
  every order in @orders { order.rows is not none or stored.has(order.piece) }
}

// A message fits a job if each matrix in it is what its label says.
pub spec fn Request.fits(self, job: Job) -> Bool {
  job.is_input(@round, @input) and every order in @orders {
    if order.rows is some(rows) { job.is_piece(order.piece, rows) }
  }
}

pub spec fn Answer.fits(self, job: Job) -> Bool { job.is_answer(@round, @piece, @values) }

pub spec fn Reply.fits(self, job: Job) -> Bool {
  if self is :answer(answer) { answer.fits(job) }
}
