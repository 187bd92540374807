// Whole numbers of any size. One that fits in an Int is kept as an Int, since most do, and big
// arithmetic allocates at every step.
import big { Integer }
import system

pub type Number = small(Int) | large(Box<Integer>)

pub Number is Shown {
  fn text(self) -> Text {
    match self {
      :small(n) => "{n}"
      :large(n) => n.decimal()
    }
  }
}

pub spec fn Number.value(self) -> Int {
  match self {
    :small(n) => n
    :large(n) => n.value()
  }
}

pub fn Number.new(n: Int) -> Number { :small(n) }

// Reads decimal digits, which may have a sign.
pub fn Number.parse(text: Str) -> Number? {
  if text.to_int() is some(n) { return :small(n) }
  from_big(try Integer.parse_decimal(text, system.no_limit))
}

// Each number has one form, so that `==` compares values.
fn from_big(take n: Integer) -> Number {
  claim result.value() == n.value()

  if n.to_int() is some(fitted) { :small(fitted) } else { :large(Box.of(n)) }
}

fn Number.to_big(self) -> Integer {
  claim result.value() == @value()

  match self {
    :small(n) => Integer.from_int(n)
    :large(n) => n
  }
}

pub fn Number.is_zero(self) -> Bool {
  claim result == (@value() == 0)

  match self {
    :small(n) => n == 0
    :large(n) => n.is_zero()
  }
}

// How many bits it takes, without its sign.
pub fn Number.bit_length(self) -> Int {
  match self {
    :small(n) => 64 - u64(i128(n).abs()).leading_zeros()
    :large(n) => n.magnitude.bit_length()
  }
}

pub fn Number.times(self, other: Number) -> Number {
  claim result.value() == @value() * other.value()

  if self is :small(a) and other is :small(b) and a.checked_mul(b) is some(n) { return :small(n) }
  from_big(@to_big().mul(other.to_big()))
}

pub fn Number.minus(self, other: Number) -> Number {
  claim result.value() == @value() - other.value()

  if self is :small(a) and other is :small(b) and a.checked_sub(b) is some(n) { return :small(n) }
  from_big(@to_big().sub(other.to_big()))
}

// Adds a times b. This is the inner loop of a matrix product.
pub inline fn Number.add_product(edit self, a: Number, b: Number) {
  claim @value() == (old self).value() + a.value() * b.value()

  if edit self is :small(total) and a is :small(x) and b is :small(y) {
    if x.checked_mul(y) is some(product) and total.checked_add(product) is some(sum) {
      total = sum
      return
    }
  }

  self = big_sum(self, a.times(b))
}

fn big_sum(a: Number, b: Number) -> Number {
  claim result.value() == a.value() + b.value()

  from_big(a.to_big().add(b.to_big()))
}

// Returns none if the division would have to round, or the divisor is 0.
pub fn Number.exact_quotient(self, divisor: Number) -> Number? {
  claim if result is some(quotient) { quotient.value() * divisor.value() == @value() }

  if self is :small(a) and divisor is :small(b) and a.checked_div(b) is some(quotient) {
    return if a % b == 0 { :small(quotient) } else { none }
  }

  division = try @to_big().div_rem_truncated(divisor.to_big())
  if division.remainder.is_zero() { from_big(division.quotient) } else { none }
}

// The remainder, which is never negative.
pub fn Number.floor_mod(self, divisor: Int) -> Int {
  require divisor > 0
  claim result == @value().floor_mod(divisor)

  match self {
    :small(n) => n.floor_mod(divisor)
    :large(n) => {
      division = n.div_rem_floor(Integer.from_int(divisor)) else panic("the divisor isn't 0")
      division.remainder.to_int() else panic("it's less than the divisor")
    }
  }
}

// The greatest common divisor, which is never negative.
pub fn Number.gcd(self, other: Number) -> Number {
  from_big(@to_big().magnitude.gcd(other.to_big().magnitude).to_integer())
}
