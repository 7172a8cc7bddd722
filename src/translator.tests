import ./samples

test "a rewritten program prints, returns and fails as the original does" (seed: Int) {
  source = checker.read_program(samples.program(seed))
  expected = samples.observe(source, steps: 2_000) else return
  expect samples.observe(translate(source).program) == expected
}

test "a second rewrite finds nothing to do" (seed: Int) {
  once = translate(checker.read_program(samples.program(seed))).program
  expect calls.groups(once).all(group => not group.is_recursive)
  expect translate(once).text == printer.program_text(once)
}

test "a group's loop doesn't take the name of another function" {
  source = checker.read_program(
    `fn a(n) { n and b(n - 1) } fn a_group() { 7 } fn b(n) { a(n) } fn main() { [a(3), a_group()] }`
  )
  translated = translate(source).program
  expect translated.functions.map(function => function.name)
    == ["a_group2", "a", "b", "a_group", "main"]
  expect samples.observe(translated) == some(["=> [0, 7]"])
}
