import ./checker
import ./model
import ./runs
import ./samples
import ./syntax { Operator }

// A run's lines, with bars between them, and then how deep it went or where it failed.
fn transcript(source: Str, start: Str, limits: Limits = Limits {}) -> Text {
  recorded = runs.record(checker.read_program(source), start, limits)
  runs.lines_of(recorded).join(" | ") + match recorded.outcome.ending {
    :returned(_) => " at depth {recorded.outcome.deepest}"
    :failed(line, _) => " at line {line}"
    :stack_full | :out_of_steps => ""
  }
}

const count = `fn count(n) { if n == 0 { 0 } else { 1 + count(n - 1) } }`
const say = `fn say(x) { print x; x }`

test "operators" {
  expect transcript("", "[-7 / 2, -7 % 2, 2 * 3 - 1, 1 < 2, 2 <= 1, [1] == [1], [] != 0]")
    == "=> [-3, -1, 5, 1, 0, 1, 1] at depth 0"
  expect transcript("", "1 :: [2, 3] ++ reverse_onto([5, 4], tail([0, is_list([])]))")
    == "=> [1, 2, 3, 4, 5, 1] at depth 0"
}

test "operands run from left to right, and only when they're needed" {
  expect transcript(say, "say(1) - say(2)") == "1 | 2 | => -1 at depth 1"
  expect transcript(say, "say([]) and say(1) or say(2) or say(3)") == "[] | 2 | => 2 at depth 1"
  expect transcript(say, `if say(0) { say(1) } else { say(2) }`) == "0 | 2 | => 2 at depth 1"
}

test "print puts spaces between any number of values" {
  expect transcript(`fn f() { print; print 1, [2, 3], -4, [], 5 }`, "f()")
    == " | 1 [2, 3] -4 [] 5 | => 0 at depth 1"
}

test "loops, and assignments to several variables" {
  source = `fn f(a, b) { while 1 { a, b = b, a + b; if a < 2 { continue }; print a, b; if a > 2 { break } } }`
  expect transcript(source, "f(0, 1)") == "2 3 | 3 5 | => 0 at depth 1"
}

test "an error names its line, and keeps what was printed" {
  source = "fn f(p) \{\n  print p\n  [a, _] = p\n  1 / a\n}"
  expect transcript(source, "f([0, 1])")
    == "[0, 1] | error: '/' needs a divisor that isn't 0 at line 4"
  expect transcript(source, "f([0])")
    == "[0] | error: the pattern needs a list of 2 items at line 3"
  expect transcript(source, "f(1 + [])") == "error: '+' needs integers at line 0"
}

test "the stack is as deep as it needs to be, unless it's limited" {
  expect transcript(count, "count(100000)") == "=> 100000 at depth 100001"
  expect transcript(count, "count(3)", Limits { stack: 4, steps: 4 }) == "=> 3 at depth 4"
  expect transcript(count, "count(3)", Limits { stack: 3 }) == "stack full"
  expect transcript(count, "count(3)", Limits { steps: 3 }) == "out of steps"
  expect transcript(`fn f() { loop { continue } }`, "f()", Limits { steps: 9 }) == "out of steps"
}

test "random programs do what the model says" (seed: Int) {
  program = checker.read_program(samples.program(seed))
  lines = runs.observe(program, steps: 2_000) else return
  expect runs.without_error_message(lines) == model.transcript(program)
}

test "random programs mostly end within those steps, and many succeed and many fail" {
  endings = List.filled_by(200, seed => transcript(samples.program(seed), "main()", Limits {
    steps: 2_000,
  }))

  expect endings.count(ending => ending.contains("at depth")) > 100
  expect endings.count(ending => ending.contains("needs")) > 30
  expect endings.count(ending => ending.contains("out of steps")) < 20
}

// Checks that main() needs as many steps as the model says, unless it fails.
fn expect_steps_as_modeled(source: Str) {
  program = checker.read_program(source)
  work = model.work_of(program) else return
  (enough, too_few) = (work.most_steps, work.fewest_steps - 1)
  expect (source, runs.observe(program, steps: enough) is none) == (source, false)
  expect (source, runs.observe(program, steps: too_few) is none) == (source, true)
}

test "a run with small values takes a step for each call and each turn" (seed: Int) {
  source = samples.program(seed)
  if runs.observe(checker.read_program(source), steps: 2_000) is not none {
    expect_steps_as_modeled(source)
  }
}

// A function that returns 10^n - 1, which has n digits, and one that returns a list of n items.
const builders = """
  fn power(n) \{ if n == 0 \{ return 1 }; half = power(n / 2); half * half * (1 + n % 2 * 9) }
  fn nines(n) \{ power(n - 1) * 9 + (power(n - 1) - 1) }
  fn items(n) \{ if n == 0 \{ return [] }; half = items(n / 2); (if n % 2 \{ [0] } else \{ [] }) ++ half ++ half }
  """

test "no operator outruns the steps on large values, or costs any on smaller ones" {
  set_time_limit(120s)
  operator = each(Operator.all)
  applied = match operator.form {
    :left | :right | :comparison => "a {operator.spelling} b"
    :prefix => "{operator.spelling} a"
    :builtin(arity) => "{operator.spelling}({["a", "b"][..arity].join(", ")})"
    :special => if operator is :list { "[a, b]" } else { "if a \{ b } else \{ a }" }
  }

  for builder in ["nines", "-nines", "items"] {
    for (left, right) in [(9_999, 1), (9_998, 1), (5_000, 9_999), (30_000, 2), (2, 30_000)] {
      expect_steps_as_modeled(
        "{builders} fn main() \{ a = {builder}({left}); b = {builder}({right}); x = {applied} }"
      )
    }
  }
}
