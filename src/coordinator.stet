// The rules that the coordinator follows. Whoever runs it passes in the time, hands it each reply,
// and calls `poll` whenever `next_poll` comes.
import ./job { Job }
import ./messages { Order, Reply, Request }
import ./piece_set { PieceSet }
import ./products { Products }
import ./roster { Member, Roster }
import ./round { Round, Verdict, determine }

// These are counted in polls that got no reply.
const polls_before_departure = 10
const polls_before_giving_up = 1000

pub type Note =
  | judged(worker: Size, round: Size, piece: Size, verdict: Verdict)
  | departed(worker: Size)
  | returned(worker: Size)
  | placed(piece: Size, worker: Size)
  | finished(round: Size)

pub data Entry { time: Duration, note: Note }

// When each round ended, going by the log.
pub spec fn finish_times(log: [Entry]) -> [Duration] {
  log.filter(entry => entry.note is :finished(_)).map(entry => entry.time)
}

pub spec fn new_answer_count(log: [Entry]) -> Int {
  log.count(entry => entry.note is :judged(_, _, _, :new))
}

spec fn departure_count(log: [Entry]) -> Int { log.count(entry => entry.note is :departed(_)) }

spec fn placement_count(log: [Entry]) -> Int { log.count(entry => entry.note is :placed(_, _)) }

pub type Coordinator {
  pub readonly round: Round,
  pub readonly roster: Roster,
  pub readonly products: Products,
  pub readonly log: List<Entry> = [],
  pub readonly next_poll: Duration = 0s,
  poll_interval: Duration,
  last_sender: Size = 0,
}
  claim @roster.members.size == @round.job.pieces.size
  claim every number, product in @products.recovered { @round.job.is_result(number, product) }
  claim finish_times(@log).size == @products.size
  // Each earlier round counted one answer as new for each block, and no more.
  claim new_answer_count(@log) == @round.number * @round.job.block_count() + @round.rank()
  // It never stays in a round whose answers are enough, unless that was the last.
  claim if @round.is_complete() {
    @products.size == @round.job.inputs.size and @products.size == @round.number + 1
  } else {
    @products.size == @round.number
  }

// There's a worker for each of the job's pieces.
pub fn Coordinator.new(
  take job: Frozen<Job>,
  poll_interval: Duration,
  keeps_products: Bool = true,
  exempt: Set<Size> = Set(),
) -> Coordinator {
  require not job.inputs.is_empty(), poll_interval > 0s
  claim result.round.job == job and result.products.are_kept == keeps_products
  claim result.roster.exempts_just(exempt) and result.roster.has_spared_exempt()
  claim every member in result.roster.members {
    member.is_present and member.last_heard == 0s and member.stored.is_empty()
  }

  Coordinator {
    roster: Roster(job.originals, exempt),
    round: Round(job, 0),
    products: Products(keeps_products),
    poll_interval,
  }
}

pub fn Coordinator.is_finished(self) -> Bool { @products.size == @round.job.inputs.size }

pub fn Coordinator.has_given_up(self, now: Duration) -> Bool {
  claim result
    == every member in @roster.members { member.last_heard < now - @poll_interval * 1000 }

  cutoff = now - @poll_interval * polls_before_giving_up

  // This is asked after every event, and whoever replied last nearly always settles it.
  if @roster.members.get(@last_sender) is some(sender) and sender.last_heard >= cutoff {
    return false
  }

  @roster.members.all(member => member.last_heard < cutoff)
}

// Replaces the workers that have fallen silent, and returns a request for each worker, in order.
pub fn Coordinator.poll(edit self, now: Duration) -> List<Request> {
  require not @is_finished()
  claim identical(@round, old @round) and identical(@products, old @products)
  claim result.size == @roster.members.size
  claim every request in result { request.fits(@round.job) and request.round == @round.number }

  // A worker is taken to have left after 10 polls of silence, and for no other reason.
  claim every worker, before in old @roster.members {
    @roster.members[worker].stored == before.stored
      and @roster.members[worker].last_heard == before.last_heard
      and @roster.members[worker].is_present
        == (before.is_present and before.last_heard >= now - @poll_interval * 10)
  }

  // An exempt worker stays so, and is given no piece while one that isn't exempt is present.
  claim every worker, before in old @roster.members {
    @roster.members[worker].is_exempt == before.is_exempt
  }

  claim @roster.has_spared_exempt_since(old @roster)

  // While anyone is present, each piece is settled, or it or a copy is asked of someone present.
  claim every piece in 0..@round.job.pieces.size {
    if @roster.is_anyone_present() and not @round.is_settled(piece) {
      any worker, member in @roster.members {
        member.is_present and result[worker].asks_for_copy(@round.job, piece)
      }
    }
  }

  // Nobody is asked for needless work, and a worker's first copy of a piece stays its first.
  claim @roster.only_adds_to(old @roster)
  claim every worker, member in @roster.members {
    every order in result[worker].orders { is_needed(order.piece, member, @round) }
  }

  // Each worker is told just which of its pieces are settled.
  claim every worker, member in @roster.members { reports_settled(result[worker], member, @round) }

  // A piece's rows go with each order for it, unless that worker has said that it has them.
  claim every worker, member in @roster.members { result[worker].is_workable_with(member.stored) }

  // The log gains an entry for each departure and each placement, and nothing else.
  claim (old @log).is_prefix_of(@log)
  claim every entry in @log[old @log.size..] {
    entry.time == now and entry.note is :departed(_) | :placed(_, _)
  }

  claim departure_count(@log) == departure_count(old @log) + @roster.gone_since(old @roster).size
  claim placement_count(@log)
    == placement_count(old @log) + @roster.workload() - (old @roster).workload()

  for worker in @roster.mark_departures(now - @poll_interval * polls_before_departure) {
    @log.push(Entry { time: now, note: :departed(worker) })
  }

  for done, placement in @roster.place_replacements() {
    // Without this, the claim on placements is only proved by a long search.
    invariant placement_count(@log) == placement_count(old @log) + done

    @log.push(Entry { time: now, note: :placed(placement.piece, placement.worker) })
  }

  @next_poll = now + @poll_interval
  @roster.members.map(member => request_for(member, @round))
}

// Whether a piece is unsettled, and this worker got it before any copy of it.
spec fn is_needed(piece: Int, member: Member, round: Round) -> Bool {
  not round.is_settled(piece) and any at, held in member.pieces {
    held == piece
      and every earlier in 0..at { not round.job.are_copies(member.pieces[earlier], piece) }
  }
}

spec fn reports_settled(request: Request, member: Member, round: Round) -> Bool {
  every piece: Size {
    request.settled.has(piece) == (member.pieces.has(piece) and round.is_settled(piece))
  }
}

fn request_for(member: Member, round: Round) -> Request {
  require member.pieces.all(piece => piece < round.job.pieces.size)
  claim result.fits(round.job) and result.round == round.number
  claim every piece in member.pieces {
    round.is_settled(piece) or result.asks_for_copy(round.job, piece)
  }

  claim every order in result.orders { is_needed(order.piece, member, round) }
  claim reports_settled(result, member, round)
  claim result.is_workable_with(member.stored)

  var orders = List<Order>(), settled = List<Size>()
  stored = PieceSet(member.stored)
  var asked = PieceSet()  // The originals of the pieces in `orders`.
  for piece in member.pieces {
    invariant every other, first in round.job.originals {
      asked.has(first) == any order in orders { round.job.are_copies(order.piece, other) }
    }

    if round.is_marked_settled(piece) {
      settled.push(piece)
    } else if asked.add(round.job.originals[piece]) {
      rows = if stored.has(piece) { none } else { some(round.job.pieces[piece]) }
      orders.push(Order { piece, rows })
    }
  }

  Request { round: round.number, input: round.job.inputs[round.number], orders, settled }
}

pub fn Coordinator.receive(edit self, now: Duration, worker: Size, reply: Reply) {
  require not @is_finished(), worker < @roster.members.size
  proved require reply.fits(@round.job)
  claim @round.job == old @round.job and @products.are_kept == old @products.are_kept

  // Any reply shows that its sender is there, and says nothing about the others.
  claim every other, member in @roster.members {
    if other == worker {
      member.is_present
        and member.last_heard == now
        and member.stored
          == if reply is :holding(pieces) { pieces } else { (old @roster.members)[worker].stored }
    } else {
      member == Member { ..(old @roster.members)[other], pieces: member.pieces }
    }
  }

  // The first answer for a piece in this round is taken in at once. Nothing else touches the round.
  claim if reply is :answer(answer) and (old @round).awaits(answer) {
    if @products.size == old @products.size {
      @round.answers == old @round.answers + [answer]
    } else {
      @products.size == old @products.size + 1 and (@is_finished() or @round.answers.is_empty())
    }
  } else {
    identical(@products, old @products) and identical(@round, old @round)
  }

  // Such an answer ends the round if, and only if, it and the earlier ones determine the product.
  claim if reply is :answer(answer) and (old @round).awaits(answer) {
    every row in 0..@round.job.block_height {
      every column in 0..@round.job.inputs[answer.round].width {
        (@products.size > old @products.size)
          == determine(@round.job, answer.round, old @round.answers + [answer], row, column)
      }
    }
  }

  // However workers have come and gone, no round begins with two of them doing the same job.
  claim if @round.number > old @round.number { @roster.is_without_overlap() }

  // Nor does one begin with an exempt worker standing in, while one that isn't exempt is present.
  claim if @round.number > old @round.number { @roster.has_spared_exempt() }

  // Until then, each worker keeps its pieces, in the order that it got them.
  claim if @round.number == old @round.number { @roster.only_adds_to(old @roster) }

  // Only a poll gives a worker a piece.
  claim every other, member in @roster.members {
    every piece in member.pieces { (old @roster.members)[other].pieces.has(piece) }
  }

  // The log gains just what happened, at the time that the reply came.
  claim @log
    == old @log
      + logged_if(not (old @roster.members)[worker].is_present, now, :returned(worker))
      + judgment(old @round, now, worker, reply)
      + logged_if(@products.size > old @products.size, now, :finished(old @round.number))

  @last_sender = worker
  if @roster.hear_from(worker, now) { @log.push(Entry { time: now, note: :returned(worker) }) }

  match reply {
    :holding(pieces) => @roster.note_stored(worker, pieces)
    :answer(answer) => {
      verdict = @round.add(answer)
      @log.push(Entry { time: now, note: :judged(worker, answer.round, answer.piece, verdict) })

      product = @round.product() else return
      prove @round.rank() == @round.job.block_count()
      @products.push(product)
      @log.push(Entry { time: now, note: :finished(@round.number) })

      if @products.size < @round.job.inputs.size {
        prove new_answer_count(@log) == @products.size * @round.job.block_count()
        @round = Round(@round.job, @products.size)
        @roster.release_stand_ins()
        @next_poll = now
      }
    }
  }
}

spec fn logged_if(happened: Bool, time: Duration, note: Note) -> [Entry] {
  if happened { [Entry { time, note }] } else { [] }
}

spec fn judgment(round: Round, time: Duration, worker: Size, reply: Reply) -> [Entry] {
  :answer(answer) = reply else return []
  [Entry { time, note: :judged(worker, answer.round, answer.piece, round.verdict_on(answer)) }]
}
