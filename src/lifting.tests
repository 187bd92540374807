import random
import ./samples { Cells, rows_of, true_equation }
import ./scheme { Scheme }

// The equations of these of 24 pieces. Each of the 12 rows of `blocks` is a block.
fn basis_for(pieces: [Int], blocks: Matrix) -> Basis {
  all_weights = Scheme.combined.weights(24, 12)
  var basis = Basis(12)
  for piece in pieces {
    expect basis.try_add(true_equation(all_weights.rows[piece], blocks))
  }

  basis
}

fn shuffled_pieces(first: Int, seed: Int) -> List<Int> {
  var pieces = List.filled_by(12, at => first + at), rng = random.new(seed)
  rng.shuffle(edit pieces)
  pieces
}

type First = Int where 0 <= it <= 12

test "it finds the blocks from any mix of pieces, in any order" (
  first: First,
  seed: Int,
  cells: Cells,
) {
  blocks = samples.filled(12, 2, cells)
  solved = solve(basis_for(shuffled_pieces(first, seed), blocks), 1, 2)
  expect rows_of(solved) == blocks.rows
}

test "it finds numbers at the edges of a digit" {
  edge = each(0, prime / 2, prime, prime * prime / 2, prime * prime) + each(-1, 0, 1)
  blocks = samples.filled(12, 1, [edge, -edge])
  solved = solve(basis_for(shuffled_pieces(9, 1), blocks), 1, 1)
  expect rows_of(solved) == blocks.rows
}

test "it leaves very long numbers to elimination" {
  blocks = samples.of("{"9".repeat(5000)}\n".repeat(12))
  expect solve(basis_for(shuffled_pieces(9, 1), blocks), 1, 1) is none
}
