// Equations that are known to be independent. That's worked out modulo a prime, without solving
// them.
//
// Each equation *ties* one block to those that are still *open*. An open block can be *moved*: its
// value is changed, and the tied blocks make up for that, so that every equation still holds. A
// further equation is new information if some move would break it.
import ./equation { Equation, Guess }
import ./modular { Residue }
import ./number { Number }

// How far some blocks change, modulo the prime. The rest stay as they are.
pub type Move = List<(Size, Residue)>

pub type Basis {
  pub readonly equations: List<Equation> = [],
  // For each equation, a move that adds 1 to its weighted sum, and nothing to any earlier one's.
  pub readonly levers: List<Move> = [],
  // For each tied block, how far it goes when each open block moves by 1.
  ties: List<List<Residue>?>,
}

pub spec fn Basis.allows(self, guess: Guess) -> Bool {
  every equation in @equations { equation.allows(guess) }
}

pub fn Basis.new(blocks: Size) -> Basis { Basis { ties: List.filled_by(blocks, _ => none) } }

pub fn Basis.block_count(self) -> Size { @ties.size }

pub fn Basis.is_complete(self) -> Bool { @equations.size == @block_count() }

// Returns false, and changes nothing, if the equation follows from the others modulo the prime.
// Very rarely, such an equation is new information all the same.
pub fn Basis.try_add(edit self, equation: Equation) -> Bool {
  require equation.weights.size == @block_count()

  effects = effects_on(equation.weights, @ties)
  block = effects.find_where(effect => effect != 0) else return false
  inverse = modular.inverse(effects[block]) else return false

  @equations.push(equation)
  @levers.push(move_of(block, inverse, @ties))
  tie_block(edit @ties, block, effects, inverse)
  true
}

// How much moving each block by 1 adds to a weighted sum. That's 0 for a block that's tied.
fn effects_on(weights: [Number], ties: [List<Residue>?]) -> List<Residue> {
  var effects = List<Residue>.filled(ties.size, 0)
  for block, number in weights {
    weight = modular.reduced(number)
    match ties[block] {
      some(tie) => modular.add_multiple(edit effects, weight, tie)
      none => effects[block] = modular.plus_product(effects[block], weight, 1)
    }
  }

  effects
}

fn move_of(open: Size, distance: Residue, ties: [List<Residue>?]) -> Move {
  var move: Move = [(open, distance)]
  for block, slot in ties {
    if slot is some(tie) and tie[open] != 0 {
      move.push((block, modular.plus_product(0, distance, tie[open])))
    }
  }

  move
}

// Adds to each move as much of this block's as cancels its effect. `inverse` is that of the block's
// own effect.
fn tie_block(edit ties: [List<Residue>?], block: Size, effects: [Residue], inverse: Residue) {
  shares = effects.map(effect => modular.negated(modular.plus_product(0, inverse, effect)))
  ties[block] = List.filled_by(ties.size, other => Residue(Int(other == block)))
  for done in 0..ties.size {
    if edit ties[done] is some(tie) { modular.add_multiple(edit tie, tie[block], shares) }
  }
}
