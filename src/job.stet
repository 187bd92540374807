// One matrix, cut into blocks and mixed into pieces, and the inputs to multiply it by.
//
// Rows are dealt to the blocks like cards: with 3 blocks, block 1 has rows 1, 4, 7 and so on. If
// they don't come out even, the short blocks end with a row of zeros. No block is all padding.
part proofs/job

import ./equation { Guess, is_sum, weighed }
import ./matrix { Matrix, entry, product_at }
import ./number { Number }

// Rounds and pieces are numbered from 0, as indexes of `inputs` and `pieces`.
pub type Job {
  pub readonly matrix: Frozen<Matrix>,
  pub readonly inputs: List<Frozen<Matrix>>,
  pub readonly weights: Matrix,  // A row for each piece, and a column for each block.
  pub readonly pieces: List<Frozen<Matrix>>,
  pub readonly originals: List<Size>,  // For each piece, the first that has the same weights.
  pub readonly block_height: Size,
  pub readonly sum_count: Size,  // How many pieces are made from more than one block.
}
  claim 1 <= @weights.width <= @matrix.height() <= @block_height * @weights.width
  claim every input in @inputs { input.height() == @matrix.width }
  claim @pieces.size == @weights.height()
  claim every i in 0..@pieces.size { is_mix(@pieces[i], @matrix, @weights.rows[i], @block_height) }
  claim identify_copies(@originals, @weights)

// Whether a piece is the sum of the matrix's blocks, each multiplied by its weight.
spec fn is_mix(piece: Matrix, matrix: Matrix, weights: [Number], height: Int) -> Bool {
  piece.has_shape(height, matrix.width) and every row in 0..height {
    every column in 0..matrix.width {
      piece.at(row, column) == range_list(0, weights.size)
        .sum(block => entry(weights, block) * matrix.at(row * weights.size + block, column))
    }
  }
}

// Whether two pieces have the same original just when they have the same weights.
spec fn identify_copies(originals: [Size], weights: Matrix) -> Bool {
  originals.size == weights.rows.size and every piece, original in originals {
    original < originals.size and every other in 0..originals.size {
      (originals[other] == original) == (weights.rows[other] == weights.rows[piece])
    }
  }
}

pub spec fn Job.is_input(self, round: Int, input: Matrix) -> Bool {
  0 <= round < @inputs.size and input == @inputs[round]
}

pub spec fn Job.is_piece(self, piece: Int, rows: Matrix) -> Bool {
  0 <= piece < @pieces.size and rows == @pieces[piece]
}

// Whether a worker that was asked for this piece in this round should reply with these values.
pub spec fn Job.is_answer(self, round: Int, piece: Int, values: Matrix) -> Bool {
  0 <= round < @inputs.size
    and 0 <= piece < @pieces.size
    and values.is_product(@pieces[piece], @inputs[round])
}

pub spec fn Job.is_result(self, round: Int, product: Matrix) -> Bool {
  0 <= round < @inputs.size and product.is_product(@matrix, @inputs[round])
}

pub spec fn Job.are_copies(self, piece: Int, other: Int) -> Bool {
  0 <= piece < @weights.rows.size
    and 0 <= other < @weights.rows.size
    and @weights.rows[piece] == @weights.rows[other]
}

// What the blocks of a round's product really have at one position.
pub spec fn Job.truth(self, round: Int, row: Int, column: Int) -> Guess {
  require 0 <= round < @inputs.size
  claim result.row == row and result.column == column
  claim every block in 0..@weights.width {
    result.at(block) == product_at(@matrix, @inputs[round], row * @weights.width + block, column)
  }

  values = range_list(0, @weights.width)
    .map(block => product_at(@matrix, @inputs[round], row * @weights.width + block, column))
  Guess { row, column, values }
}

pub fn Job.new(
  take matrix: Frozen<Matrix>,
  take inputs: List<Frozen<Matrix>>,
  take weights: Matrix,
) -> Job {
  require 1 <= weights.width <= matrix.height()
  require inputs.all(input => input.height() == matrix.width)
  claim result.matrix == matrix and result.inputs == inputs and result.weights == weights

  block_height = matrix.height().ceil_div(weights.width)
  pieces = weights.rows.map(row => Frozen.of(mix(matrix, row, block_height)))
  sum_count = weights.rows.count(row => is_sum(row))
  Job { matrix, inputs, originals: originals_of(weights), weights, pieces, block_height, sum_count }
}

fn originals_of(weights: Matrix) -> List<Size> {
  claim identify_copies(result, weights)

  var firsts = Map<[Number], Size>(), originals = List<Size>()
  for piece, row in weights.rows {
    invariant originals.size == piece
    invariant every seen, first in firsts { first < piece and weights.rows[first] == seen }
    invariant every done, original in originals { firsts.get(weights.rows[done]) == original }

    originals.push(firsts.get_or_insert(row, piece))
  }

  originals
}

fn mix(matrix: Matrix, weights: [Number], height: Size) -> Matrix {
  claim is_mix(result, matrix, weights, height)

  Matrix(
    matrix.width,
    List.filled_by(height, row => matrix.weighted_sum(weights, row * weights.size)),
  )
}

pub fn Job.block_count(self) -> Size { @weights.width }

// Puts the rows of a product's blocks back in order, without the padding.
pub fn Job.assemble(self, round: Size, blocks: [Matrix]) -> Matrix {
  require round < @inputs.size, blocks.size == @block_count()
  require blocks.all(block => block.has_shape(@block_height, @inputs[round].width))
  proved require every row in 0..@block_height {
    every column in 0..@inputs[round].width {
      every block in 0..blocks.size {
        blocks[block].at(row, column) == @truth(round, row, column).at(block)
      }
    }
  }

  claim result.is_product(@matrix, @inputs[round])

  var rows = List<List<Number>>()
  for row in 0..@matrix.height() {
    invariant rows.size == row and every done in rows { done.size == @inputs[round].width }
    invariant every done in 0..row {
      every column in 0..@inputs[round].width {
        entry(rows[done], column) == product_at(@matrix, @inputs[round], done, column)
      }
    }

    block = row % blocks.size
    depth = row / blocks.size
    prove every column in 0..@inputs[round].width {
      blocks[block].at(depth, column) == @truth(round, depth, column).at(block)
    }

    rows.push(blocks[block].rows[depth])
  }

  Matrix(@inputs[round].width, rows)
}
