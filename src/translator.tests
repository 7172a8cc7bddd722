import ./samples

test "a rewritten program prints, returns and fails as the original does" (seed: Int) {
  source = checker.read_program(samples.program(seed))
  expected = samples.observe(source, steps: 2_000) else return
  translation = translate(source)
  actual = samples.observe(translation.program) else panic("the rewritten program doesn't end")
  uses_accumulator = translation.groups.any(group => not group.accumulated.starts.is_empty())
  if uses_accumulator and expected[expected.size - 1].starts_with("error") {
    expect actual[..actual.size - 1] == expected[..expected.size - 1]
    expect actual[actual.size - 1].starts_with("error")
  } else {
    expect actual == expected
  }
}

test "the random programs use every kind of accumulator, and frames beside them" {
  groups = List
    .filled_by(300, seed => translate(checker.read_program(samples.program(seed))).groups)
    .flat_map(groups_of_one => groups_of_one)
  for role in ["sum", "product", "prefix", "suffix"] {
    using =
      groups.filter(group => group.accumulated.starts.any((name, _) => name.starts_with(role)))
    expect using.size >= 5
    expect using.any(
      group => group.merged.treatments.any((_, treatment) => treatment is :frame(_, _))
    )
  }
}

// The rewritten function, on one line.
fn rewritten(source: Str) -> Text {
  translate(checker.read_program(source)).text.words().list().join(" ")
}

test "accumulators give the loops that one would write by hand" {
  expect rewritten(`fn f(n) { if n == 0 { return 1 }; n * f(n - 1) }`)
    == `fn f(n) { product = 1 loop { if n == 0 { return product } product = product * n n = n - 1 } }`
  expect rewritten(`fn f(n) { if n == 0 { return 0 }; 2 * f(n - 1) + 1 }`)
    == `fn f(n) { sum = 0 product = 1 loop { if n == 0 { return sum } sum = sum + product product = product * 2 n = n - 1 } }`
  expect rewritten(`fn f(xs) { if xs == [] { return [] }; f(tail(xs)) ++ [head(xs)] }`)
    == `fn f(xs) { suffix = [] loop { if xs == [] { return suffix } suffix = [head(xs)] ++ suffix xs = tail(xs) } }`
  expect rewritten(`fn f(n, ys) { if n == 0 { return ys }; n :: f(n - 1, ys) }`)
    == `fn f(n, ys) { prefix = [] loop { if n == 0 { return reverse_onto(prefix, ys) } prefix = n :: prefix n = n - 1 } }`
}

test "a second rewrite finds nothing to do" (seed: Int) {
  once = translate(checker.read_program(samples.program(seed))).program
  expect calls.groups(once).all(group => not group.is_recursive)
  expect translate(once).text == printer.program_text(once)
}

test "a group's loop doesn't take the name of another function" {
  source = checker.read_program(
    `fn a(n) { n and b(n - 1) } fn a_group() { 7 } fn b(n) { a(n) } fn main() { [a(3), a_group()] }`
  )
  translated = translate(source).program
  expect translated.functions.map(function => function.name)
    == ["a_group2", "a", "b", "a_group", "main"]
  expect samples.observe(translated) == some(["=> [0, 7]"])
}
