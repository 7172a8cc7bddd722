test "arithmetic on words matches 128-bit arithmetic" (a: Int, b: Int) {
  x = Number.small(a)
  y = Number.small(b)
  expect x.add(y).decimal() == "{i128(a) + i128(b)}"
  expect x.subtract(y).decimal() == "{i128(a) - i128(b)}"
  expect x.multiply(y).decimal() == "{i128(a) * i128(b)}"
  if b != 0 {
    expect x.divide(y)?.decimal() == "{i128(a) / i128(b)}"
    expect x.remainder(y)?.decimal() == "{i128(a) % i128(b)}"
  }
}

test "a number grows past a word, and shrinks back into one" {
  large = Number.small(Int.min_value()).divide(:small(-1)) else panic("-1 isn't zero")
  expect large.decimal() == "9223372036854775808"
  expect large.compare(:small(Int.max_value())) == 1
  expect large.subtract(large) == :small(0)
}

expect Number.small(7).divide(:small(0)) is none
expect Number.small(7).remainder(:small(0)) is none
expect Number.parse("9".repeat(6000))?.decimal() == "9".repeat(6000)
