part of job

// Mixing blocks and then multiplying gives the same as multiplying and then mixing. So the answer
// for a piece is an equation about the product's blocks, with that piece's weights.
//
// Both sides add up weight * matrix * input over every block and every inner index. They differ
// only in which sum is on the outside.
pub proof fn mixing_commutes(job: Job, round: Int, piece: Int, row: Int, column: Int) {
  require 0 <= round < job.inputs.size, 0 <= piece < job.pieces.size, 0 <= row < job.block_height
  claim weighed(job.weights.rows[piece], job.truth(round, row, column))
    == product_at(job.pieces[piece], job.inputs[round], row, column)

  weights = job.weights.rows[piece]
  input = job.inputs[round]
  truth = job.truth(round, row, column)
  first = row * weights.size
  blocks = range_list(0, weights.size)
  inner = range_list(0, job.matrix.width)

  prove every block in blocks {
    entry(weights, block) * truth.at(block) == inner.sum(
      i => entry(weights, block) * job.matrix.at(first + block, i) * input.at(i, column)
    )
  } by {
    sum_scaled(
      inner,
      entry(weights, block),
      i => job.matrix.at(first + block, i) * input.at(i, column),
      i => entry(weights, block) * job.matrix.at(first + block, i) * input.at(i, column),
    )
  }

  prove every i in inner {
    job.pieces[piece].at(row, i) * input.at(i, column) == blocks.sum(
      block => entry(weights, block) * job.matrix.at(first + block, i) * input.at(i, column)
    )
  } by {
    sum_scaled(
      blocks,
      input.at(i, column),
      block => entry(weights, block) * job.matrix.at(first + block, i),
      block => entry(weights, block) * job.matrix.at(first + block, i) * input.at(i, column),
    )
  }

  sum_by_rows_or_columns(
    blocks,
    inner,
    (block, i) => entry(weights, block) * job.matrix.at(first + block, i) * input.at(i, column),
    block => entry(weights, block) * truth.at(block),
    i => job.pieces[piece].at(row, i) * input.at(i, column),
  )
}
