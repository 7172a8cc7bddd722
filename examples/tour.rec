# One function for each of the translator's choices.

# A final call becomes a jump.
fn gcd(a, b) {
  if b == 0 { a } else { gcd(b, a % b) }
}

# A pending product, sum or list goes into an accumulator.
fn factorial(n) {
  if n == 0 { 1 } else { n * factorial(n - 1) }
}

fn upto(low, high) {
  if low > high { [] } else { low :: upto(low + 1, high) }
}

fn total(xs) {
  if xs == [] { 0 } else { head(xs) + total(tail(xs)) }
}

# Functions that call one another share one loop.
fn is_even(n) {
  n == 0 or is_odd(n - 1)
}

fn is_odd(n) {
  n != 0 and is_even(n - 1)
}

# Anything else saves a frame. A tree is [] or [left, key, right].
fn walk(tree) {
  if tree != [] {
    [left, key, right] = tree
    walk(left)
    print key
    walk(right)
  }
}

fn main() {
  print gcd(1071, 462), factorial(25), is_even(1001)
  walk([[[], 1, []], 2, [[], 3, []]])
  total(upto(1, 1000))
}
