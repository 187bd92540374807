// Why arithmetic modulo a prime can show that equations are independent in whole numbers.
//
// The proof follows each move in whole numbers, which grow without limit and are never worked out.
// The ties are their residues, and a move whose effect has a residue other than 0 does have an
// effect. A `Guess` here is often a change to the blocks' values, and not the values themselves.
part of basis

spec data Exact {
  moves: List<Guess>,   // For each block. That of a tied block changes nothing.
  levers: List<Guess>,  // For each equation.
}

// Whether a change makes no difference to any of these equations.
spec fn is_unnoticed(change: Guess, equations: [Equation]) -> Bool {
  every equation in equations { weighed(equation.weights, change) == 0 }
}

// Whether the equations notice no move, and each open block is changed by its own move alone.
spec fn are_moves(moves: [Guess], equations: [Equation], ties: [List<Residue>?]) -> Bool {
  moves.size == ties.size and every moved in 0..ties.size {
    is_unnoticed(moves[moved], equations) and every block in 0..ties.size {
      if ties[block] is none { (moves[moved].at(block) != 0) == (block == moved) }
    }
  }
}

spec fn spares_open(change: Guess, ties: [List<Residue>?]) -> Bool {
  every block in 0..ties.size {
    if ties[block] is none { change.at(block) == 0 }
  }
}

// Whether the open blocks determine the rest.
spec fn are_tied(equations: [Equation], ties: [List<Residue>?]) -> Bool {
  every change: Guess {
    if is_unnoticed(change, equations) and spares_open(change, ties) {
      every block in 0..ties.size { change.at(block) == 0 }
    }
  }
}

spec fn is_square(ties: [List<Residue>?]) -> Bool {
  every block in 0..ties.size {
    if ties[block] is some(tie) { tie.size == ties.size }
  }
}

// How far a block goes, modulo the prime, when one is moved by 1.
spec fn tie_at(ties: [List<Residue>?], block: Int, moved: Int) -> Int {
  if 0 <= block < ties.size and ties[block] is some(tie) and 0 <= moved < tie.size {
    tie[moved]
  } else {
    Int(block == moved)
  }
}

spec fn are_residues(ties: [List<Residue>?], moves: [Guess]) -> Bool {
  is_square(ties) and moves.size == ties.size and every moved in 0..ties.size {
    every block in 0..ties.size {
      is_residue(tie_at(ties, block, moved), moves[moved].at(block))
    }
  }
}

spec fn first_move(blocks: Int, moved: Int) -> Guess {
  claim every block in 0..blocks { result.at(block) == Int(block == moved) }

  Guess { row: -1, column: -1, values: range_list(0, blocks).map(block => Int(block == moved)) }
}

// a times the first, plus b times the second, at the first one's position.
spec fn mixed(blocks: Int, a: Int, first: Guess, b: Int, second: Guess) -> Guess {
  opaque

  claim result.shares_position(first)
  claim every block in 0..blocks {
    result.at(block) == a * first.at(block) + b * second.at(block)
  }

  Guess {
    ..first,
    values: range_list(0, blocks).map(block => a * first.at(block) + b * second.at(block)),
  }
}

proof fn weighs_mixed(weights: [Number], a: Int, first: Guess, b: Int, second: Guess) {
  claim weighed(weights, mixed(weights.size, a, first, b, second))
    == a * weighed(weights, first) + b * weighed(weights, second)

  both = mixed(weights.size, a, first, b, second)
  prove every n in 0..=weights.size {
    range_list(0, n).sum(i => entry(weights, i) * both.at(i))
      == a * range_list(0, n).sum(i => entry(weights, i) * first.at(i))
        + b * range_list(0, n).sum(i => entry(weights, i) * second.at(i))
  }
}

// A multiple of a move, less as much of the lever as cancels its effect on these weights.
spec fn canceled(move: Guess, lever: Guess, weights: [Number], inverse: Int) -> Guess {
  mixed(
    weights.size,
    inverse * weighed(weights, lever),
    move,
    -(inverse * weighed(weights, move)),
    lever,
  )
}

proof fn canceled_is_unnoticed(
  move: Guess,
  lever: Guess,
  equations: [Equation],
  added: Equation,
  inverse: Int,
) {
  require is_unnoticed(move, equations), is_unnoticed(lever, equations)
  require every equation in equations { equation.weights.size == added.weights.size }
  claim is_unnoticed(canceled(move, lever, added.weights, inverse), equations + [added])

  a = inverse * weighed(added.weights, lever)
  b = -(inverse * weighed(added.weights, move))
  prove every equation in equations {
    weighed(equation.weights, canceled(move, lever, added.weights, inverse)) == 0
  } by {
    weighs_mixed(equation.weights, a, move, b, lever)
  }
}

spec fn next_moves(moves: [Guess], tied: Int, weights: [Number], inverse: Int) -> [Guess] {
  opaque

  require 0 <= tied < moves.size
  claim result.size == moves.size
  claim every moved in 0..moves.size {
    result[moved] == canceled(moves[moved], moves[tied], weights, inverse)
  }

  moves.map(move => canceled(move, moves[tied], weights, inverse))
}

// Whether one more block is tied than before.
spec fn ties_one_more(after: [List<Residue>?], before: [List<Residue>?], tied: Int) -> Bool {
  after.size == before.size
    and 0 <= tied < before.size
    and before[tied] is none
    and every block in 0..before.size {
      (after[block] is none) == (before[block] is none and block != tied)
    }
}

proof fn moves_carry_over(
  basis: Basis,
  added: Equation,
  tied: Int,
  inverse: Int,
  ties: [List<Residue>?],
) {
  require ties_one_more(ties, basis.ties, tied), added.weights.size == ties.size
  require inverse * weighed(added.weights, basis.exact.moves[tied]) != 0
  claim are_moves(
    next_moves(basis.exact.moves, tied, added.weights, inverse),
    basis.equations + [added],
    ties,
  )
  claim are_tied(basis.equations + [added], ties)

  prove every change: Guess {
    if is_unnoticed(change, basis.equations + [added]) and spares_open(change, ties) {
      every block in 0..ties.size { change.at(block) == 0 }
    }
  } by {
    change_is_nothing(basis, added, tied, ties, change)
  }

  moves = basis.exact.moves
  next = next_moves(moves, tied, added.weights, inverse)
  prove every moved in 0..ties.size { is_unnoticed(next[moved], basis.equations + [added]) } by {
    canceled_is_unnoticed(moves[moved], moves[tied], basis.equations, added, inverse)
  }
}

// Whether each move has gained its share of the tied block's.
spec fn have_shares(
  after: [List<Residue>?],
  before: [List<Residue>?],
  tied: Int,
  shares: [Residue],
) -> Bool {
  every block in 0..shares.size {
    every moved in 0..shares.size {
      is_residue(
        tie_at(after, block, moved),
        tie_at(before, block, moved) + tie_at(before, block, tied) * Int(shares[moved]),
      )
    }
  }
}

proof fn residues_carry_over(
  basis: Basis,
  weights: [Number],
  tied: Int,
  inverse: Int,
  shares: [Residue],
  ties: [List<Residue>?],
) {
  require ties_one_more(ties, basis.ties, tied),
    is_square(ties),
    have_shares(ties, basis.ties, tied, shares)
  require weights.size == ties.size, shares.size == ties.size
  require is_residue(1, inverse * weighed(weights, basis.exact.moves[tied]))
  require every moved in 0..ties.size {
    is_residue(shares[moved], -(inverse * weighed(weights, basis.exact.moves[moved])))
  }

  claim are_residues(ties, next_moves(basis.exact.moves, tied, weights, inverse))

  moves = basis.exact.moves
  next = next_moves(moves, tied, weights, inverse)
  prove every moved in 0..ties.size {
    every block in 0..ties.size {
      is_residue(tie_at(ties, block, moved), next[moved].at(block))
    }
  } by {
    modular.residues_multiply(
      1,
      inverse * weighed(weights, moves[tied]),
      tie_at(basis.ties, block, moved),
      moves[moved].at(block),
    )
    modular.residues_multiply(
      shares[moved],
      -(inverse * weighed(weights, moves[moved])),
      tie_at(basis.ties, block, tied),
      moves[tied].at(block),
    )
  }
}

// A change that leaves the other open blocks alone is a multiple of this one's move. The added
// equation notices any such multiple but 0.
proof fn change_is_nothing(
  basis: Basis,
  added: Equation,
  tied: Int,
  ties: [List<Residue>?],
  change: Guess,
) {
  require ties_one_more(ties, basis.ties, tied), added.weights.size == ties.size
  require weighed(added.weights, basis.exact.moves[tied]) != 0
  require is_unnoticed(change, basis.equations + [added]), spares_open(change, ties)
  claim every block in 0..ties.size { change.at(block) == 0 }

  lever = basis.exact.moves[tied]
  rest = mixed(ties.size, lever.at(tied), change, -change.at(tied), lever)
  prove is_unnoticed(change, basis.equations)
  prove every equation in basis.equations { weighed(equation.weights, rest) == 0 } by {
    weighs_mixed(equation.weights, lever.at(tied), change, -change.at(tied), lever)
  }

  prove is_unnoticed(rest, basis.equations) and spares_open(rest, basis.ties)

  // `rest` changes no open block, so it changes none at all.
  prove every block in 0..ties.size { rest.at(block) == 0 }
  prove weighed(added.weights, rest) == 0
  weighs_mixed(added.weights, lever.at(tied), change, -change.at(tied), lever)
  prove change.at(tied) == 0
}

// Whatever the blocks really are, they could also be that plus a change that nothing notices.
proof fn changed_is_allowed(basis: Basis, guess: Guess, change: Guess) {
  require basis.allows(guess), is_unnoticed(change, basis.equations)
  claim basis.allows(mixed(basis.block_count(), 1, guess, 1, change))

  prove every equation in basis.equations {
    equation.allows(mixed(basis.block_count(), 1, guess, 1, change))
  } by {
    weighs_mixed(equation.weights, 1, guess, 1, change)
  }
}

// An equation that notices a change, where the others don't, rules out something that they allow.
proof fn noticing_is_new(basis: Basis, added: Equation, change: Guess) {
  require added.weights.size == basis.block_count()
  require is_unnoticed(change, basis.equations), weighed(added.weights, change) != 0
  claim every guess: Guess {
    if basis.allows(guess) {
      any other: Guess {
        other.shares_position(guess) and basis.allows(other) and not added.allows(other)
      }
    }
  } by {
    changed_is_allowed(basis, guess, change)
    weighs_mixed(added.weights, 1, guess, 1, change)
  }
}

pub proof fn incomplete_is_ambiguous(basis: Basis, guess: Guess) {
  require not basis.is_complete(), basis.allows(guess)
  claim any other: Guess {
    other.shares_position(guess)
      and basis.allows(other)
      and any block in 0..basis.block_count() { other.at(block) != guess.at(block) }
  }

  if basis.ties.find_where(tie => tie is none) is some(open) {
    changed_is_allowed(basis, guess, basis.exact.moves[open])
  }
}

pub proof fn complete_is_certain(basis: Basis, guess: Guess, other: Guess) {
  require basis.is_complete(),
    basis.allows(guess),
    basis.allows(other),
    other.shares_position(guess)
  claim every block in 0..basis.block_count() { other.at(block) == guess.at(block) }

  difference = mixed(basis.block_count(), 1, guess, -1, other)
  prove every equation in basis.equations { weighed(equation.weights, difference) == 0 } by {
    weighs_mixed(equation.weights, 1, guess, -1, other)
  }
}

// Each equation rules out something that the ones before it allow.
pub proof fn each_is_new(basis: Basis, at: Int) {
  require 0 <= at < basis.equations.size
  claim any guess: Guess {
    not basis.equations[at].allows(guess)
      and every earlier in 0..at { basis.equations[earlier].allows(guess) }
  }

  // Outside the matrix, all of the equations' values are 0.
  lever = basis.exact.levers[at]
  outside = first_move(0, 0)
  guess = mixed(basis.block_count(), 0, outside, 1, lever)
  prove every other in 0..=at { basis.equations[other].allows(guess) == (other < at) } by {
    weighs_mixed(basis.equations[other].weights, 0, outside, 1, lever)
  }
}
