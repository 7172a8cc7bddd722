import ./checker

test "functions that call one another are grouped, after those that they call" {
  program = checker.read_program(
    `fn top() { a() } fn a() { [b()] } fn b() { while own(a()) {} } fn own(x) { if x { print own(x) } }`
  )
  expect groups(program).map(group => (group.names().join(" "), group.is_recursive))
    == [("own", true), ("a b", true), ("top", false)]
}
