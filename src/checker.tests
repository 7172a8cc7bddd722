fn verdict(text: Str) -> Text {
  _ = read_program(text) catch mistake { return mistake.message }
  "ok"
}

test "names and counts are checked" {
  expect verdict(`fn f() {} fn f() {}`) == "f is defined twice"
  expect verdict(`fn head(x) {}`) == "head is built in"
  expect verdict(`fn f(a, a) {}`) == "a is named twice"
  expect verdict(`fn f(_) {}`) == "_ can't be a parameter"
  expect verdict(`fn f(a) { [a, a] = a }`) == "a is named twice"
  expect verdict(`fn f(a) { [_, _] = a; _ }`) == "_ may have no value here"
  expect verdict(`fn f(a) { a, b = 1 }`) == "expected 2 values, but found 1"
  expect verdict(`fn f() { g() }`) == "there's no function named g"
  expect verdict(`fn f(a) { f() }`) == "f takes 1 argument, not 0"
  expect verdict(`fn f(a) { tail(a, a) }`) == "tail takes 1 argument, not 2"
  expect verdict(`fn f(a) { reverse_onto(a) }`) == "reverse_onto takes 2 arguments, not 1"
}

test "a variable needs a value on every path to where it's read" {
  unset = "x may have no value here"
  expect verdict(`fn f(a) { x = x }`) == unset
  expect verdict(`fn f(a) { if a { x = 1 }; x }`) == unset
  expect verdict(`fn f(a) { if a { } else { x = 1 }; x }`) == unset
  expect verdict(`fn f(a) { while a { x = 1; break }; x }`) == unset
  expect verdict(`fn f(a) { loop { if a { x = 1; break }; break }; x }`) == unset
  expect verdict(`fn f(a) { if a { x = 1 } else { x = 2 }; x }`) == "ok"
  expect verdict(`fn f(a) { if a { x = 1 } else { return }; x }`) == "ok"
  expect verdict(`fn f(a) { if a { return } else { x = 1 }; x }`) == "ok"
  expect verdict(`fn f(a) { loop { x = 1; if a { break } }; x }`) == "ok"
}

test "control has to make sense" {
  expect verdict(`fn f() { break }`) == "this isn't inside a loop"
  expect verdict(`fn f() { loop { break }; continue }`) == "this isn't inside a loop"
  expect verdict(`fn f() { return; f() }`) == "this statement can never run"
  expect verdict(`fn f() { loop { loop { break } }; 1 }`) == "this statement can never run"
}
