// Why a block that has no pivot isn't determined: its value can be changed, and the blocks that
// have pivots can make up for it.
part of elimination

// The product of each pivot's own weight, among the first `count` blocks other than `skipped`.
spec fn pivot_product(pivots: [Equation?], count: Int, skipped: Int) -> Int {
  require count <= pivots.size
  decreases count

  if count <= 0 { return 1 }
  last = count - 1
  before = pivot_product(pivots, last, skipped)
  if last != skipped and pivots[last] is some(pivot) {
    entry(pivot.weights, last) * before
  } else {
    before
  }
}

proof fn pivot_product_is_not_zero(elimination: Elimination, count: Int, skipped: Int) {
  require count <= elimination.pivots.size
  decreases count
  claim pivot_product(elimination.pivots, count, skipped) != 0

  if count > 0 { pivot_product_is_not_zero(elimination, count - 1, skipped) }
}

proof fn pivot_product_splits(pivots: [Equation?], count: Int, block: Int, open: Int) {
  require count <= pivots.size,
    0 <= block < pivots.size,
    0 <= open < pivots.size,
    pivots[open] is none
  decreases count
  claim if pivots[block] is some(pivot) {
    pivot_product(pivots, count, open)
      == pivot_product(pivots, count, block)
        * if block < count { entry(pivot.weights, block) } else { 1 }
  }

  if count > 0 { pivot_product_splits(pivots, count - 1, block, open) }
}

// How far a block moves when the open one does. The open block moves by a multiple of every pivot's
// weight, so that the others can move by whole numbers.
spec fn shift(pivots: [Equation?], open: Int, block: Int) -> Int {
  if not (0 <= block < pivots.size) { return 0 }
  step = pivot_product(pivots, pivots.size, block)
  if block == open { return step }
  if pivots[block] is some(pivot) { -entry(pivot.weights, open) * step } else { 0 }
}

spec fn rival(pivots: [Equation?], guess: Guess, open: Int) -> Guess {
  claim result.shares_position(guess)
  claim every block in 0..pivots.size {
    result.at(block) == guess.at(block) + shift(pivots, open, block)
  }

  values = range_list(0, pivots.size).map(block => guess.at(block) + shift(pivots, open, block))
  Guess { ..guess, values }
}

proof fn rival_is_allowed(elimination: Elimination, guess: Guess, open: Int) {
  require 0 <= open < elimination.pivots.size,
    elimination.pivots[open] is none,
    elimination.allows(guess)
  claim elimination.allows(rival(elimination.pivots, guess, open))
  claim rival(elimination.pivots, guess, open).at(open) != guess.at(open)

  pivots = elimination.pivots
  other = rival(pivots, guess, open)
  pivot_product_is_not_zero(elimination, pivots.size, open)
  prove every block in 0..pivots.size {
    if pivots[block] is some(pivot) { pivot.allows(other) }
  } by {
    if pivots[block] is some(pivot) {
      pivot_product_splits(pivots, pivots.size, block, open)
      weighs_two_changes(pivot.weights, guess, other, block, open)
    }
  }
}

// An equation that involves the open block, and none that has a pivot, can't allow both guesses.
proof fn rival_is_told_apart(
  elimination: Elimination,
  guess: Guess,
  open: Int,
  equation: Equation,
) {
  require 0 <= open < elimination.pivots.size, equation.weights.size == elimination.pivots.size
  require entry(equation.weights, open) != 0
  require every block in 0..elimination.pivots.size {
    if elimination.pivots[block] is not none { entry(equation.weights, block) == 0 }
  }

  claim not (equation.allows(guess) and equation.allows(rival(elimination.pivots, guess, open)))

  pivot_product_is_not_zero(elimination, elimination.pivots.size, open)
  weighs_two_changes(equation.weights, guess, rival(elimination.pivots, guess, open), open, -1)
}

proof fn weighs_two_changes(weights: [Number], before: Guess, after: Guess, a: Int, b: Int) {
  require a != b
  require every i in 0..weights.size {
    i == a or i == b or entry(weights, i) == 0 or after.at(i) == before.at(i)
  }

  claim weighed(weights, after) - weighed(weights, before)
    == entry(weights, a) * (after.at(a) - before.at(a))
      + entry(weights, b) * (after.at(b) - before.at(b))

  prove every n in 0..=weights.size {
    range_list(0, n).sum(i => entry(weights, i) * after.at(i))
        - range_list(0, n).sum(i => entry(weights, i) * before.at(i))
      == (if a < n { entry(weights, a) * (after.at(a) - before.at(a)) } else { 0 })
        + (if b < n { entry(weights, b) * (after.at(b) - before.at(b)) } else { 0 })
  }
}

proof fn weighs_one_block(weights: [Number], guess: Guess, block: Int) {
  require every i in 0..weights.size { i == block or entry(weights, i) == 0 }
  claim weighed(weights, guess) == entry(weights, block) * guess.at(block)

  prove every n in 0..=weights.size {
    range_list(0, n).sum(i => entry(weights, i) * guess.at(i))
      == if block < n { entry(weights, block) * guess.at(block) } else { 0 }
  }
}

proof fn weighs_nothing(weights: [Number], guess: Guess) {
  require every i in 0..weights.size { entry(weights, i) == 0 }
  claim weighed(weights, guess) == 0
}
