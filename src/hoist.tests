import ./checker
import ./printer
import ./runs
import ./samples
import ./syntax { Program }

// The body of the first function after hoisting, on one line.
fn hoisted_body(source: Str) -> Text {
  functions = hoisted(calls.groups(checker.read_program(source))[0])
  words = printer.program_text(Program { functions }).words().list()
  words[3..words.size - 1].join(" ")
}

test "what comes before a call is evaluated before it" {
  expect hoisted_body(`fn f(x) { [x, head(x), f(f(x)), tail(x)] }`)
    == "t1 = head(x) t2 = f(x) t3 = f(t2) return [x, t1, t3, tail(x)]"
}

test "an operand that fails does so before a later call prints" {
  operand = each("-x", "x < 1", "x + 1", "1 / 0", "head(x)", "tail(x)", "0 :: 1", "x or -x", "[-x]")
  program = checker.read_program("fn f(x) \{ print x; if x == [] \{ [{operand}, f(0)] } }")
  functions = hoisted(calls.groups(program)[0])
  expect runs.observe(Program { functions }, "f([])") is some(["[]", error])
    and error.starts_with("error")
}

test "each temporary is recorded with what it stands for" {
  source = "fn f(x) \{\n  print x and f(0)\n  [{"-x, ".repeat(16)}f(1)]\n}"
  expect hoisted(calls.groups(checker.read_program(source))[0])[0].temporaries
    == Temporaries.of_pairs([("t1", :conditional(2)), ("t2", :gathered_list(3)), ("t3", :value)])
}

test "a final call is found behind a condition or a variable" {
  expect hoisted_body(`fn f(x) { x and f(0) }`) == `t1 = x if t1 { return f(0) } else { return t1 }`
  expect hoisted_body(`fn f(x) { if x { x = f(0) }; x }`)
    == `if x { return f(0) } else { return x }`
}

test "a loop makes the calls in its condition on every turn" {
  expect hoisted_body(`fn f(x) { while f(x) { continue } }`)
    == `loop { t1 = f(x) if not t1 { break } continue } return 0`
}

test "hoisting changes nothing that a run can show" (seed: Int) {
  program = checker.read_program(samples.program(seed))
  functions = calls.groups(program).flat_map(group => hoisted(group))
  expected = runs.observe(program, steps: 2_000) else return
  expect runs.observe(checker.read_program(printer.program_text(Program { functions }))) == expected
}

test "the calls of other functions can be lifted, with no copy of the return" {
  program = checker.read_program(`fn f(x) { [real(x), x and g(x)] } fn g(x) {} fn real(x) {}`)
  reserved = Frozen.of(Set<Text>.of(["t1"]))
  functions = with_calls_lifted(program.functions[..1], Set<Text>.of(["g"]), false, reserved)
  expect printer.program_text(Program { functions }).words().list().join(" ")
    == `fn f(x) { t2 = real(x) t3 = x if t3 { t3 = g(x) } return [t2, t3] }`
}
