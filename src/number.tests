fn read(text: Str) -> Number { Number.parse(text) else panic("not a number") }

test "arithmetic agrees with 128-bit integers" (a: Int, b: Int, c: Int) {
  expect "{Number(a).times(Number(b))}" == "{i128(a) * i128(b)}"
  expect "{Number(a).minus(Number(b))}" == "{i128(a) - i128(b)}"

  var total = Number(c)
  total.add_product(Number(a), Number(b))
  expect "{total}" == "{i128(a) * i128(b) + i128(c)}"
}

test "division undoes multiplication" (a: Int, b: Int) {
  quotient = Number(a).times(Number(b)).exact_quotient(Number(b))
  expect quotient == if b == 0 { none } else { Number(a) }
}

test "division never rounds" {
  expect Number(7).exact_quotient(Number(2)) is none
  expect read("100000000000000000000001").exact_quotient(Number(10)) is none
  expect Number(Int.min_value()).exact_quotient(Number(-1)) == read("9223372036854775808")
}

test "a number of any length reads back" {
  text = each("0", "-17", "-9223372036854775809", "9".repeat(6000))
  expect "{read(text)}" == text
}

expect Number.parse(each("", "-", "1.5", "1e3", "1,000", "0x10", "--1")) is none
expect read("+0007") == Number(7)
expect Number(-12).gcd(Number(18)) == Number(6)
expect Number(0).gcd(Number(Int.min_value())) == read("9223372036854775808")

expect ["0", "-1", "255", "-18446744073709551616"].map(text => read(text).bit_length())
  == [0, 1, 8, 65]
