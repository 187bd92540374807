// Says whether each equation is new information, and solves for the blocks once there are enough.
//
// Elimination is always right, but its numbers grow with each sum of blocks that it's given, and
// hundreds of those take minutes. So where many are to be expected, the equations are only
// collected in a basis, and solved at the end by lifting. Whatever those two can't settle goes to
// elimination.
import ./basis { Basis, complete_is_certain, each_is_new }
import ./elimination { Elimination }
import ./equation { Equation, Guess }
import ./lifting
import ./matrix { Matrix }

// With up to this many sums of blocks, elimination is as quick.
const few_sums = 8

type Method = eliminating(Elimination) | collecting(Basis)

pub type Decoder { pub readonly height: Size, pub readonly width: Size, method: Method }
  claim match @method {
    :eliminating(elimination) => elimination.height == @height and elimination.width == @width
    :collecting(basis) => every equation in basis.equations {
      equation.values.has_shape(@height, @width)
    }
  }

// Whether this guess is still possible, given the equations that have been added.
pub spec fn Decoder.allows(self, guess: Guess) -> Bool {
  match @method {
    :eliminating(elimination) => elimination.allows(guess)
    :collecting(basis) => basis.allows(guess)
  }
}

// How many of the equations were new information.
pub spec fn Decoder.rank(self) -> Int {
  match @method {
    :eliminating(elimination) => elimination.rank()
    :collecting(basis) => basis.equations.size
  }
}

// `sums` is how many of the equations may involve several blocks. It only affects the speed.
pub fn Decoder.new(blocks: Size, height: Size, width: Size, sums: Size) -> Decoder {
  claim result.block_count() == blocks and result.height == height and result.width == width
  claim every guess: Guess { result.allows(guess) }
  claim result.is_complete() == (blocks == 0) and result.rank() == 0

  method: Method = if min(sums, blocks) <= few_sums {
    :eliminating(Elimination(blocks, height, width))
  } else {
    :collecting(Basis(blocks))
  }

  Decoder { height, width, method }
}

pub fn Decoder.block_count(self) -> Size {
  match @method {
    :eliminating(elimination) => elimination.block_count()
    :collecting(basis) => basis.block_count()
  }
}

pub fn Decoder.is_complete(self) -> Bool {
  claim result == (@rank() == @block_count())

  match @method {
    :eliminating(elimination) => elimination.is_complete()
    :collecting(basis) => basis.is_complete()
  }
}

// Returns true if the equation is new information. Panics if it contradicts the others.
pub fn Decoder.add(edit self, take equation: Equation) -> Bool {
  require equation.has_shape(@block_count(), @height, @width)
  claim @block_count() == old @block_count() and @height == old @height and @width == old @width

  // Nothing that the equations say is lost, and nothing is made up.
  claim every guess: Guess {
    @allows(guess) == ((old self).allows(guess) and equation.allows(guess))
  }

  // An equation counts only if it rules out something that was still possible.
  claim if not result { identical(self, old self) }
  claim @rank() == (old self).rank() + Int(result)
  claim every guess: Guess {
    if result and (old self).allows(guess) {
      any other: Guess {
        other.shares_position(guess) and (old self).allows(other) and not equation.allows(other)
      }
    }
  }

  match edit @method {
    :eliminating(elimination) => elimination.add(equation)
    :collecting(basis) => {
      if basis.try_add(equation) { return true }

      // Modulo the prime, the equation follows from the others. It may still be new in whole
      // numbers, and only an elimination of them all can tell. That's slow, but rarely needed.
      var elimination = eliminated(basis, @height, @width)
      is_new = elimination.add(equation)

      // The basis can't hold a new one, so elimination takes over for the rest of the round. A
      // redundant one changes nothing, so the basis stays, since it's quicker for those to come.
      if is_new { @method = :eliminating(elimination) }
      is_new
    }
  }
}

fn eliminated(basis: Basis, height: Size, width: Size) -> Elimination {
  claim result.block_count() == basis.block_count() and result.rank() == basis.equations.size
  claim result.height == height and result.width == width
  claim every guess: Guess { result.allows(guess) == basis.allows(guess) }

  var elimination = Elimination(basis.block_count(), height, width)
  for done, equation in basis.equations {
    invariant every guess: Guess {
      elimination.allows(guess)
        == every earlier in 0..done { basis.equations[earlier].allows(guess) }
    }

    proof each_is_new(basis, done)
    _ = elimination.add(equation)
  }

  elimination
}

// Returns the blocks, or none if the equations leave any of them open.
pub fn Decoder.solution(self) -> List<Matrix>? {
  claim (result is not none) == @is_complete()
  claim if result is some(blocks) {
    blocks.size == @block_count() and every block in blocks { block.has_shape(@height, @width) }
  }

  // These are the only blocks that fit the equations.
  claim every guess: Guess {
    if result is some(blocks) and @allows(guess) and guess.is_inside(@height, @width) {
      every block in 0..blocks.size { blocks[block].at(guess.row, guess.column) == guess.at(block) }
    }
  }

  match @method {
    :eliminating(elimination) => elimination.solution()
    :collecting(basis) => {
      if not basis.is_complete() { return none }

      // If lifting gives up, elimination starts afresh from the same equations.
      blocks = lifting.solve(basis, @height, @width)
        else return eliminated(basis, @height, @width).solution()
      prove every guess: Guess {
        if basis.allows(guess) and guess.is_inside(@height, @width) {
          every block in 0..blocks.size {
            blocks[block].at(guess.row, guess.column) == guess.at(block)
          }
        }
      } by {
        complete_is_certain(basis, guess, lifting.guess_from(blocks, guess.row, guess.column))
      }

      blocks
    }
  }
}

// The decoder never waits for an equation that it doesn't need: until it's complete, whatever the
// blocks really are, some different blocks fit the equations too.
pub proof fn incomplete_is_ambiguous(decoder: Decoder, guess: Guess) {
  require not decoder.is_complete(), decoder.allows(guess)
  claim any other: Guess {
    other.shares_position(guess)
      and decoder.allows(other)
      and any block in 0..decoder.block_count() { other.at(block) != guess.at(block) }
  }

  match decoder.method {
    :eliminating(equations) => elimination.incomplete_is_ambiguous(equations, guess)
    :collecting(equations) => basis.incomplete_is_ambiguous(equations, guess)
  }
}
