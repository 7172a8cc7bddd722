// The language's integers, which never overflow. That's what lets an accumulator regroup a sum or a
// product.
import big { Integer }

// Most numbers fit in a machine word, and need no memory of their own.
pub type Number = small(Int) | large(Frozen<Integer>)

pub spec fn Number.exact(self) -> Int {
  match self {
    :small(n) => n
    :large(n) => n.value.value()
  }
}

fn narrowed(take integer: Integer) -> Number {
  claim result.exact() == (old integer).value()

  if integer.to_int() is some(n) { :small(n) } else { :large(Frozen.of(integer)) }
}

fn Number.widened(self) -> Integer {
  claim result.value() == @exact()

  match self {
    :small(n) => Integer.from_int(n)
    :large(n) => n.value
  }
}

pub fn Number.parse(digits: Str) -> Number? {
  narrowed(try Integer.parse_decimal(digits, digits.size))
}

pub fn Number.decimal(self) -> Text {
  match self {
    :small(n) => "{n}"
    :large(n) => n.decimal()
  }
}

pub fn Number.add(self, other: Number) -> Number {
  claim result.exact() == @exact() + other.exact()

  if self is :small(a) and other is :small(b) and a.checked_add(b) is some(n) { return :small(n) }
  narrowed(@widened().add(other.widened()))
}

pub fn Number.subtract(self, other: Number) -> Number {
  claim result.exact() == @exact() - other.exact()

  if self is :small(a) and other is :small(b) and a.checked_sub(b) is some(n) { return :small(n) }
  narrowed(@widened().sub(other.widened()))
}

pub fn Number.multiply(self, other: Number) -> Number {
  claim result.exact() == @exact() * other.exact()

  if self is :small(a) and other is :small(b) and a.checked_mul(b) is some(n) { return :small(n) }
  narrowed(@widened().mul(other.widened()))
}

// Rounds toward zero, and returns none if the divisor is zero.
pub fn Number.divide(self, divisor: Number) -> Number? {
  claim (result is none) == (divisor.exact() == 0)
  claim if result is some(quotient) { quotient.exact() == @exact() / divisor.exact() }

  if self is :small(a) and divisor is :small(b) and a.checked_div(b) is some(n) { return :small(n) }
  narrowed((try @widened().div_rem_truncated(divisor.widened())).quotient)
}

// Has the sign of this number. Returns none if the divisor is zero.
pub fn Number.remainder(self, divisor: Number) -> Number? {
  claim (result is none) == (divisor.exact() == 0)
  claim if result is some(rest) { rest.exact() == @exact() % divisor.exact() }

  if self is :small(a) and divisor is :small(b) and b > 0 { return :small(a % b) }
  narrowed((try @widened().div_rem_truncated(divisor.widened())).remainder)
}

// Returns -1, 0 or 1, as this number is less than, equal to or greater than the other.
pub fn Number.compare(self, other: Number) -> Int {
  claim result
    == if @exact() < other.exact() { -1 } else if @exact() == other.exact() { 0 } else { 1 }

  if self is :small(a) and other is :small(b) {
    return if a < b { -1 } else if a == b { 0 } else { 1 }
  }

  @widened().compare(other.widened())
}

// Unlike `compare`, this takes no longer for a large number.
pub fn Number.is_zero(self) -> Bool {
  claim result == (@exact() == 0)

  match self {
    :small(n) => n == 0
    :large(n) => n.is_zero()
  }
}

// An estimate from its bits, which is never too high, and within 1% for a large number.
pub fn Number.digits(self) -> Int {
  if self is :large(n) { n.magnitude.bit_length() * 3 / 10 } else { 1 }
}
