# A calculator for formulas that are given as character codes: scan, parse, simplify, evaluate.
fn second(xs) { head(tail(xs)) }
fn third(xs) { second(tail(xs)) }
fn between(c, low, high) { c >= low and c <= high }
fn is_digit(c) { between(c, 48, 57) }
fn starts_number(cs) { cs != [] and is_digit(head(cs)) }
fn number(cs, value) {
  if starts_number(cs) { number(tail(cs), value * 10 + head(cs) - 48) } else { [value, cs] }
}
fn scan(cs) {
  if cs == [] { return [] }
  if head(cs) == 32 { return scan(tail(cs)) }
  if starts_number(cs) {
    [value, rest] = number(cs, 0)
    return [0, value] :: scan(rest)
  }
  [head(cs), 0] :: scan(tail(cs))
}
fn kind(tokens) { if tokens == [] { -1 } else { head(head(tokens)) } }
fn next_is(tokens, wanted) { kind(tokens) == wanted }
fn expect(tokens, wanted) { if next_is(tokens, wanted) { tail(tokens) } else { print 999, wanted; head([]) } }
fn sum(tokens) {
  [left, rest] = term(tokens)
  if not next_is(rest, 43) { return [left, rest] }
  [right, rest] = sum(tail(rest))
  [[43, left, right], rest]
}
fn term(tokens) {
  [left, rest] = atom(tokens)
  if not next_is(rest, 42) { return [left, rest] }
  [right, rest] = term(tail(rest))
  [[42, left, right], rest]
}
fn atom(tokens) {
  if next_is(tokens, 0) { return [head(tokens), tail(tokens)] }
  [inside, rest] = sum(expect(tokens, 40))
  [inside, expect(rest, 41)]
}
fn parse(cs) { head(sum(scan(cs))) }
fn value_of(tree) {
  if head(tree) == 0 { return second(tree) }
  if head(tree) == 43 { value_of(second(tree)) + value_of(third(tree)) } else { value_of(second(tree)) * value_of(third(tree)) }
}
fn calculate(cs) { value_of(parse(cs)) }
fn each(formulas) { if formulas != [] { print calculate(head(formulas)); each(tail(formulas)) } }
fn main() { each([[49, 50, 32, 43, 32, 51], [40, 49, 43, 50, 41, 42, 40, 51, 43, 52, 41]]) }
