// Solves for the product's blocks as equations arrive, by Gauss-Jordan elimination in whole
// numbers.
part proofs/elimination

import ./equation { Equation, Guess, weighed }
import ./matrix { Matrix, entry }
import ./number { Number }

// `pivots[block]` is the equation that solves for that block, once there is one.
pub type Elimination {
  pub readonly height: Size,
  pub readonly width: Size,
  pivots: List<Equation?>,
}
  claim is_reduced(@pivots, @height, @width)

// Each equation involves its own block, and no other block that has an equation.
spec fn is_reduced(pivots: [Equation?], height: Int, width: Int) -> Bool {
  every block in 0..pivots.size {
    if pivots[block] is some(pivot) {
      pivot.has_shape(pivots.size, height, width) and every other in 0..pivots.size {
        if pivots[other] is not none { (entry(pivot.weights, other) != 0) == (other == block) }
      }
    }
  }
}

spec fn all_allow(pivots: [Equation?], guess: Guess) -> Bool {
  every block in 0..pivots.size {
    if pivots[block] is some(pivot) { pivot.allows(guess) }
  }
}

// Whether this guess is still possible, given the equations that have been added.
pub spec fn Elimination.allows(self, guess: Guess) -> Bool { all_allow(@pivots, guess) }

// How many of the equations were new information.
pub spec fn Elimination.rank(self) -> Int { @pivots.count(pivot => pivot is not none) }

pub fn Elimination.new(blocks: Size, height: Size, width: Size) -> Elimination {
  claim result.block_count() == blocks and result.height == height and result.width == width
  claim every guess: Guess { result.allows(guess) }
  claim result.is_complete() == (blocks == 0) and result.rank() == 0

  Elimination { height, width, pivots: List.filled_by(blocks, _ => none) }
}

pub fn Elimination.block_count(self) -> Size { @pivots.size }

pub fn Elimination.is_complete(self) -> Bool {
  claim result == (@rank() == @block_count())

  @pivots.all(pivot => pivot is not none)
}

// Returns true if the equation is new information. Panics if it contradicts the others.
pub fn Elimination.add(edit self, take equation: Equation) -> Bool {
  require equation.has_shape(@block_count(), @height, @width)
  claim @block_count() == old @block_count() and @height == old @height and @width == old @width

  // Nothing that the equations say is lost, and nothing is made up.
  claim every guess: Guess {
    @allows(guess) == ((old self).allows(guess) and equation.allows(guess))
  }

  // An equation counts only if it rules out something that was still possible.
  claim if not result { identical(self, old self) }
  claim @rank() == (old self).rank() + Int(result)
  claim every guess: Guess {
    if result and (old self).allows(guess) {
      any other: Guess {
        other.shares_position(guess) and (old self).allows(other) and not equation.allows(other)
      }
    }
  }

  rest = @remainder(equation)
  block = rest.weights.find_where(weight => not weight.is_zero()) else {
    if not rest.values.is_zero() { panic("the replies contradict each other") }
    prove every guess: Guess { rest.allows(guess) } by { weighs_nothing(rest.weights, guess) }
    return false
  }

  prove every guess: Guess {
    if @allows(guess) {
      any other: Guess {
        other.shares_position(guess) and @allows(other) and not equation.allows(other)
      }
    }
  } by {
    rival_is_allowed(self, guess, block)
    rival_is_told_apart(self, guess, block, rest)
  }

  insert_pivot(edit @pivots, block, rest, @height, @width)
  true
}

// What's left of an equation after every block that has a pivot is eliminated from it.
fn Elimination.remainder(self, equation: Equation) -> Equation {
  require equation.has_shape(@block_count(), @height, @width)
  claim result.has_shape(@block_count(), @height, @width)
  claim every block in 0..@pivots.size {
    if @pivots[block] is not none { entry(result.weights, block) == 0 }
  }

  claim every guess: Guess {
    if @allows(guess) { result.allows(guess) == equation.allows(guess) }
  }

  var rest = copy equation
  for done, slot in @pivots {
    // One pass is enough, since no pivot brings back a block that an earlier one eliminated.
    invariant every block in 0..done {
      if @pivots[block] is not none { entry(rest.weights, block) == 0 }
    }

    if slot is some(pivot) { rest.eliminate(done, pivot) }
  }

  rest
}

fn insert_pivot(
  edit pivots: [Equation?],
  block: Size,
  take pivot: Equation,
  height: Size,
  width: Size,
) {
  proved require is_reduced(pivots, height, width) and pivot.has_shape(pivots.size, height, width)
  proved require block < pivots.size and entry(pivot.weights, block) != 0
  proved require every other in 0..pivots.size {
    if pivots[other] is not none { entry(pivot.weights, other) == 0 }
  }

  claim is_reduced(pivots, height, width)
  claim pivots.count(slot => slot is not none) == (old pivots).count(slot => slot is not none) + 1
  claim every guess: Guess {
    all_allow(pivots, guess) == (all_allow(old pivots, guess) and pivot.allows(guess))
  }

  for done in 0..pivots.size {
    invariant every i in 0..pivots.size { (pivots[i] is none) == ((old pivots)[i] is none) }

    if edit pivots[done] is some(other) { other.eliminate(block, pivot) }
  }

  pivots[block] = pivot
}

// Returns the blocks, or none if the equations leave any of them open.
pub fn Elimination.solution(self) -> List<Matrix>? {
  claim (result is not none) == @is_complete()
  claim if result is some(blocks) {
    blocks.size == @block_count() and every block in blocks { block.has_shape(@height, @width) }
  }

  // These are the only blocks that fit the equations.
  claim every guess: Guess {
    if result is some(blocks) and @allows(guess) and guess.is_inside(@height, @width) {
      every block in 0..blocks.size { blocks[block].at(guess.row, guess.column) == guess.at(block) }
    }
  }

  if not @is_complete() { return none }
  List.filled_by(@block_count(), block => @solved_block(block))
}

fn Elimination.solved_block(self, block: Size) -> Matrix {
  require block < @block_count(), @is_complete()
  claim result.has_shape(@height, @width)
  claim every guess: Guess {
    if @allows(guess) and guess.is_inside(@height, @width) {
      result.at(guess.row, guess.column) == guess.at(block)
    }
  }

  pivot = @pivots[block] else panic("a complete elimination has every pivot")
  prove every guess: Guess {
    weighed(pivot.weights, guess) == entry(pivot.weights, block) * guess.at(block)
  } by {
    weighs_one_block(pivot.weights, guess, block)
  }

  pivot.values.divided(pivot.weights[block])
}

// Elimination never waits for an equation that it doesn't need: until it's complete, whatever the
// blocks really are, some different blocks fit the equations too.
pub proof fn incomplete_is_ambiguous(elimination: Elimination, guess: Guess) {
  require not elimination.is_complete(), elimination.allows(guess)
  claim any other: Guess {
    other.shares_position(guess)
      and elimination.allows(other)
      and any block in 0..elimination.block_count() { other.at(block) != guess.at(block) }
  }

  if elimination.pivots.find_where(pivot => pivot is none) is some(open) {
    rival_is_allowed(elimination, guess, open)
  }
}
