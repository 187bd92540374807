// Equations that are known to be independent. That's worked out modulo a prime, without solving
// them.
//
// Each equation *ties* one block to those that are still *open*. An open block can be *moved*: its
// value is changed, and the tied blocks make up for that, so that every equation still holds. A
// further equation is new information if some move would break it.
part proofs/basis

import ./equation { Equation, Guess, weighed }
import ./matrix { entry }
import ./modular { Residue, is_residue }
import ./number { Number }

// How far some blocks change, modulo the prime. The rest stay as they are.
pub type Move = List<(Size, Residue)>

pub type Basis {
  pub readonly equations: List<Equation> = [],
  // For each equation, a move that adds 1 to its weighted sum, and nothing to any earlier one's.
  pub readonly levers: List<Move> = [],
  // For each tied block, how far it goes when each open block moves by 1.
  ties: List<List<Residue>?>,
  exact: ProofOnly<Exact>,
}
  claim every equation in @equations { equation.weights.size == @ties.size }
  claim @equations.size == @ties.count(tie => tie is not none)
  claim are_moves(@exact.moves, @equations, @ties)
  claim are_tied(@equations, @ties)
  claim are_residues(@ties, @exact.moves)
  claim @exact.levers.size == @equations.size
  claim every at in 0..@equations.size {
    every other in 0..=at {
      (weighed(@equations[other].weights, @exact.levers[at]) == 0) == (other < at)
    }
  }

pub spec fn Basis.allows(self, guess: Guess) -> Bool {
  every equation in @equations { equation.allows(guess) }
}

pub fn Basis.new(blocks: Size) -> Basis {
  claim result.block_count() == blocks and result.equations.is_empty()

  spec moves = range_list(0, blocks).map(moved => first_move(blocks, moved))
  Basis { ties: List.filled_by(blocks, _ => none), exact: proof_only(Exact { moves, levers: [] }) }
}

pub fn Basis.block_count(self) -> Size { @ties.size }

pub fn Basis.is_complete(self) -> Bool { @equations.size == @block_count() }

// Returns false, and changes nothing, if the equation follows from the others modulo the prime.
// Very rarely, such an equation is new information all the same.
pub fn Basis.try_add(edit self, equation: Equation) -> Bool {
  require equation.weights.size == @block_count()
  claim @block_count() == old @block_count()
  claim if result { @equations == old @equations + [equation] } else { identical(self, old self) }

  // It takes an equation only if that rules out something that was still possible.
  claim every guess: Guess {
    if result and (old self).allows(guess) {
      any other: Guess {
        other.shares_position(guess) and (old self).allows(other) and not equation.allows(other)
      }
    }
  }

  effects = @effects_on(equation.weights)
  block = effects.find_where(effect => effect != 0) else return false
  inverse = modular.inverse(effects[block]) else return false

  spec lever = @exact.moves[block]
  spec effect = weighed(equation.weights, lever)
  proof noticing_is_new(self, equation, lever)

  // In whole numbers, every move is first scaled by `inverse * effect`, whose residue is 1.
  proof modular.residues_multiply(inverse, inverse, effects[block], effect)

  // Each move gains as much of this block's as cancels its effect.
  shares = modular.scaled(effects, modular.negated(inverse))
  @equations.push(equation)
  @levers.push(move_of(block, inverse, @ties))
  tie_block(edit @ties, block, shares)

  proof moves_carry_over(old self, equation, block, inverse, @ties)
  proof residues_carry_over(old self, equation.weights, block, inverse, shares, @ties)
  @exact = proof_only(
    Exact {
      moves: next_moves(@exact.moves, block, equation.weights, inverse),
      levers: @exact.levers + [lever],
    }
  )

  true
}

// How much moving each block by 1 adds to a weighted sum. That's 0 for a block that's tied.
fn Basis.effects_on(self, weights: [Number]) -> List<Residue> {
  require weights.size == @block_count()
  claim result.size == weights.size
  claim every moved in 0..weights.size {
    is_residue(result[moved], weighed(weights, @exact.moves[moved]))
  }

  var effects = List<Residue>.filled(weights.size, 0)
  for block, number in weights {
    invariant effects.size == weights.size
    invariant every moved in 0..weights.size {
      is_residue(
        effects[moved],
        range_list(0, block).sum(done => entry(weights, done) * @exact.moves[moved].at(done)),
      )
    }

    weight = modular.reduced(number)
    prove every moved in 0..weights.size {
      is_residue(
        Int(weight) * tie_at(@ties, block, moved),
        entry(weights, block) * @exact.moves[moved].at(block),
      )
    } by {
      modular.residues_multiply(
        weight,
        entry(weights, block),
        tie_at(@ties, block, moved),
        @exact.moves[moved].at(block),
      )
    }

    match @ties[block] {
      some(tie) => modular.add_multiple(edit effects, weight, tie)
      none => effects[block] = modular.plus_product(effects[block], weight, 1)
    }
  }

  effects
}

fn move_of(open: Size, distance: Residue, ties: [List<Residue>?]) -> Move {
  var move: Move = [(open, distance)]
  for block, slot in ties {
    if slot is some(tie) and tie[open] != 0 {
      move.push((block, modular.plus_product(0, distance, tie[open])))
    }
  }

  move
}

// Adds to each move its share of this block's.
fn tie_block(edit ties: [List<Residue>?], block: Size, shares: [Residue]) {
  proved require is_square(ties)
    and block < ties.size
    and shares.size == ties.size
    and ties[block] is none
  claim is_square(ties) and ties_one_more(ties, old ties, block)
  claim ties.count(tie => tie is not none) == (old ties).count(tie => tie is not none) + 1
  claim have_shares(ties, old ties, block, shares)

  ties[block] = List.filled_by(ties.size, other => Residue(Int(other == block)))
  spec before = ties
  for done in 0..ties.size {
    invariant every other in done..ties.size { ties[other] == before[other] }

    if edit ties[done] is some(tie) { modular.add_multiple(edit tie, tie[block], shares) }
  }
}
