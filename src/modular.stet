// Arithmetic modulo one prime, in which numbers never grow.
import big { is_congruent }
import ./number { Number }

// The product of two residues fits in an Int.
pub const prime = 2_000_000_011

// How many bits it takes to write the prime, and so any residue.
pub const prime_bits = 31

pub type Residue = u32 where it < prime

pub spec fn is_residue(residue: Int, exact: Int) -> Bool { is_congruent(exact, residue, prime) }

pub fn reduced(number: Number) -> Residue {
  claim is_residue(result, number.value())

  Residue(number.floor_mod(prime))
}

// The number nearest to 0 that has this residue.
pub fn smallest_with(residue: Residue) -> Int {
  if residue > prime / 2 { Int(residue) - prime } else { residue }
}

pub fn negated(residue: Residue) -> Residue {
  claim is_residue(result, -Int(residue))

  if residue == 0 { 0 } else { prime - residue }
}

pub fn plus_product(total: Residue, a: Residue, b: Residue) -> Residue {
  claim is_residue(result, Int(total) + Int(a) * Int(b))

  Residue((Int(total) + Int(a) * Int(b)) % prime)
}

// Returns none for 0.
pub fn inverse(residue: Residue) -> Residue? {
  claim if result is some(found) { is_residue(1, Int(found) * Int(residue)) }

  // By Fermat's little theorem, it's the residue to the power of prime - 2.
  var power: Residue = 1
  for bit in reverse 0..prime_bits {
    power = plus_product(0, power, power)
    if ((prime - 2) >> bit) & 1 == 1 { power = plus_product(0, power, residue) }
  }

  if plus_product(0, power, residue) == 1 { power } else { none }
}

pub fn add_multiple(edit total: [Residue], factor: Residue, row: [Residue]) {
  require total.size == row.size
  claim every i in 0..row.size {
    is_residue(total[i], Int((old total)[i]) + Int(factor) * Int(row[i]))
  }

  if factor == 0 { return }
  for i in 0..row.size {
    if row[i] != 0 { total[i] = plus_product(total[i], factor, row[i]) }
  }
}

pub fn scaled(row: [Residue], factor: Residue) -> List<Residue> {
  claim result.size == row.size
  claim every i in 0..row.size { is_residue(result[i], Int(factor) * Int(row[i])) }

  row.map(residue => plus_product(0, factor, residue))
}

pub proof fn residues_multiply(a: Int, exact_a: Int, b: Int, exact_b: Int) {
  require is_residue(a, exact_a), is_residue(b, exact_b)
  claim is_residue(a * b, exact_a * exact_b)
}
