// What the workers beyond the first few are given.
import random
import ./matrix { Matrix }
import ./number { Number }

pub type Scheme = combined | duplicated

// With larger weights a combination is less often redundant, but the numbers are longer.
const max_weight = 1000

// Returns a row for each worker, with its weight for each block. The first workers get a block
// each, as it is. The weights are the same in every run.
pub fn Scheme.weights(self, workers: Size, blocks: Size) -> Matrix {
  require 1 <= blocks <= workers
  claim result.has_shape(workers, blocks)

  rows = List.filled_by(workers, worker => {
    if worker < blocks or self is :duplicated {
      List.filled_by(blocks, block => Number(Int(block == worker % blocks)))
    } else {
      var rng = random.stream(0, worker)
      List.filled_by(blocks, _ => Number(1 + rng.below(max_weight)))
    }
  })

  Matrix(blocks, rows)
}
