// One round as the coordinator sees it: the answers so far, and whether they give the product.
import ./decoder { Decoder }
import ./equation { Equation, Guess, weighed }
import ./job { Job }
import ./matrix { Matrix }
import ./messages { Answer }

pub type Verdict =
  | new        // It rules out something that was still possible.
  | repeated   // This piece has already been answered in this round.
  | redundant  // It follows from the answers for other pieces.
  | stale      // It belongs to another round.

pub type Round {
  pub readonly job: Frozen<Job>,
  pub readonly number: Size,
  pub readonly answers: List<Answer>,  // The first for each piece.
  // These two save searching `answers`. Copies share one mark as settled, which is their
  // original's.
  answered_by_piece: List<Bool>,
  settled_by_original: List<Bool>,
  decoder: Decoder,
}
  claim @number < @job.inputs.size
  claim every answer in @answers { answer.round == @number and answer.fits(@job) }
  claim @answered_by_piece.size == @job.pieces.size
  claim every piece, is_answered in @answered_by_piece {
    is_answered == @answers.any(answer => answer.piece == piece)
  }
  claim @settled_by_original.size == @job.pieces.size
  claim every piece, original in @job.originals {
    @settled_by_original[original] == @is_settled(piece)
  }
  claim @decoder.block_count() == @job.block_count()
  claim @decoder.height == @job.block_height and @decoder.width == @job.inputs[@number].width
  claim every guess: Guess { @decoder.allows(guess) == all_agree(@job, @answers, guess) }

// Whether the product's blocks could be as guessed, going by this answer.
pub spec fn agrees(job: Job, answer: Answer, guess: Guess) -> Bool {
  answer.piece < job.weights.rows.size
    and weighed(job.weights.rows[answer.piece], guess) == answer.values.at(guess.row, guess.column)
}

pub spec fn all_agree(job: Job, answers: [Answer], guess: Guess) -> Bool {
  every answer in answers { agrees(job, answer, guess) }
}

// Whether these answers leave only one possibility for what the blocks have at a position.
pub spec fn determine(job: Job, round: Int, answers: [Answer], row: Int, column: Int) -> Bool {
  require 0 <= round < job.inputs.size

  every guess: Guess {
    if guess.row == row and guess.column == column and all_agree(job, answers, guess) {
      every block in 0..job.block_count() {
        guess.at(block) == job.truth(round, row, column).at(block)
      }
    }
  }
}

pub spec fn Round.is_determined(self, row: Int, column: Int) -> Bool {
  determine(@job, @number, @answers, row, column)
}

// Whether this is the first answer for its piece in this round.
pub spec fn Round.awaits(self, answer: Answer) -> Bool {
  answer.round == @number and every earlier in @answers { earlier.piece != answer.piece }
}

// A piece is settled once there's an answer for it, or for a copy of it.
pub spec fn Round.is_settled(self, piece: Int) -> Bool {
  any answer in @answers { @job.are_copies(answer.piece, piece) }
}

// Whether the answers so far leave a possibility that this one rules out.
pub spec fn Round.is_narrowed_by(self, answer: Answer) -> Bool {
  any guess: Guess {
    all_agree(@job, @answers, guess) and not agrees(@job, answer, guess)
  }
}

// The verdict that an answer deserves, if it's the next to arrive.
pub spec fn Round.verdict_on(self, answer: Answer) -> Verdict {
  if answer.round != @number { return :stale }
  if not @awaits(answer) { return :repeated }
  if @is_narrowed_by(answer) { :new } else { :redundant }
}

pub spec fn Round.rank(self) -> Int { @decoder.rank() }

pub fn Round.new(take job: Frozen<Job>, number: Size) -> Round {
  require number < job.inputs.size
  claim result.job == job and result.number == number and result.answers.is_empty()
  claim not result.is_complete() and result.rank() == 0

  decoder = Decoder(job.block_count(), job.block_height, job.inputs[number].width, job.sum_count)
  nothing = List.filled(job.pieces.size, false)
  Round {
    job,
    number,
    answers: [],
    answered_by_piece: nothing,
    settled_by_original: nothing,
    decoder,
  }
}

fn Round.has_answer(self, piece: Size) -> Bool {
  require piece < @job.pieces.size
  claim result == @answers.any(answer => answer.piece == piece)

  @answered_by_piece[piece]
}

// The quick way to tell whether a piece `is_settled`.
pub fn Round.is_marked_settled(self, piece: Size) -> Bool {
  require piece < @job.pieces.size
  claim result == @is_settled(piece)

  @settled_by_original[@job.originals[piece]]
}

pub fn Round.is_complete(self) -> Bool { @decoder.is_complete() }

pub fn Round.add(edit self, answer: Answer) -> Verdict {
  proved require answer.fits(@job)
  claim @job == old @job and @number == old @number
  claim result == (old self).verdict_on(answer)
  claim @answers == if result is :new | :redundant { old @answers + [answer] } else { old @answers }

  // Only a new answer brings the end of the round any closer.
  claim if result is not :new { identical(@decoder, old @decoder) }
  claim @rank() == (old self).rank() + Int(result is :new)

  // A redundant answer rules nothing out, and a new one does.
  claim every guess: Guess {
    if all_agree(@job, old @answers, guess) {
      (if result is :redundant { agrees(@job, answer, guess) })
        and if result is :new {
          any other: Guess {
            other.shares_position(guess)
              and all_agree(@job, old @answers, other)
              and not agrees(@job, answer, other)
          }
        }
    }
  }

  if answer.round != @number { return :stale }
  if @has_answer(answer.piece) { return :repeated }

  // Some guess is always possible: outside the matrix, everything is 0.
  spec outside = Guess { row: -1, column: -1, values: [] }
  prove all_agree(@job, @answers, outside)

  is_new =
    @decoder.add(Equation { weights: @job.weights.rows[answer.piece], values: answer.values })
  @answers.push(answer)
  @answered_by_piece[answer.piece] = true
  @settled_by_original[@job.originals[answer.piece]] = true
  if is_new { :new } else { :redundant }
}

// Returns none until the answers determine the product.
pub fn Round.product(self) -> Matrix? {
  claim (result is not none) == @is_complete()
  claim if result is some(product) { product.is_product(@job.matrix, @job.inputs[@number]) }

  // It's neither early nor late.
  claim every row in 0..@job.block_height {
    every column in 0..@job.inputs[@number].width {
      (result is not none) == @is_determined(row, column)
    }
  }

  prove every row in 0..@job.block_height {
    every column in 0..@job.inputs[@number].width {
      @decoder.allows(@job.truth(@number, row, column))
    }
  } by {
    truth_is_allowed(self, row, column)
  }

  blocks = @decoder.solution() else {
    prove every row in 0..@job.block_height {
      every column in 0..@job.inputs[@number].width { not @is_determined(row, column) }
    } by {
      decoder.incomplete_is_ambiguous(@decoder, @job.truth(@number, row, column))
    }

    return none
  }

  @job.assemble(@number, blocks)
}

proof fn truth_is_allowed(round: Round, row: Int, column: Int) {
  require 0 <= row < round.job.block_height, 0 <= column < round.job.inputs[round.number].width
  claim round.decoder.allows(round.job.truth(round.number, row, column))

  prove every answer in round.answers {
    agrees(round.job, answer, round.job.truth(round.number, row, column))
  } by {
    job.mixing_commutes(round.job, round.number, answer.piece, row, column)
  }
}
