expect Number(prime).bit_length() == prime_bits

test "every residue but 0 has an inverse" (residue: Residue) {
  expect inverse(residue).map(found => Int(found) * Int(residue) % prime)
    == if residue == 0 { none } else { 1 }
}

test "a number of any size or sign differs from its residue by a multiple of the prime" (
  a: Int,
  b: Int,
) {
  number = Number(a).times(Number(b))
  digit = smallest_with(reduced(number))
  expect digit.abs() <= prime / 2
  expect number.minus(Number(digit)).exact_quotient(Number(prime)) is not none
}
