import random
import ./comparison
import ./detours
import ./explanation
import ./flow
import ./machine
import ./mazes
import ./model
import ./picking { pick }
import ./runs { expect_same_runs, not_fitted }
import ./samples
import ./sums

test "a rewritten program prints, returns and fails as the original does" (seed: Int) {
  for offset in 0..5 {
    expect_same_runs(samples.program(seed +% offset), ["main()"])
  }
}

test "a group of nested loops and ifs takes the same path as the original" (seed: Int) {
  for offset in 0..3 {
    expect_same_runs(mazes.program(seed +% offset), ["f0(2, 0, 1)", "f0(3, 1, 2)"])
  }
}

test "those groups mostly end within the steps that they're given, after many lines" {
  recorded = List.filled_by(
    100,
    seed => runs.observe(checker.read_program(mazes.program(seed)), "f0(3, 1, 2)", steps: 2_000),
  )
  expect recorded.count(run => run is none) < 15
  expect recorded.count(run => run is some(lines) and lines.size > 3) > 50
}

test "a return inside an inner loop resumes the frame of another member" {
  expect_same_runs(`fn a(n) { print b(n), n } fn b(n) { while n { return 7 }; a(1) }`, ["a(0)"])
}

test "a recursion that never ends prints the same lines as it goes" {
  body = each(
    "print n; f(n + 1)",
    "print n; n * f(n + 1)",
    "print n; f(n + 1) + say(0)",
    "say(n) :: f(n + 1) ++ [say(-n)]",
    "if n % 3 == 0 \{ return say(n) }; print f(n + n % 3 * 2); f(1)",
  )

  source = checker.read_program("fn say(x) \{ print x; x } fn f(n) \{ {body} }")
  start = checker.read_expression("f(1)", source)
  recorded = [source, translate(source).program].map(
    program => comparison.record(program, start, machine.Limits { steps: 200 })
  )
  expect recorded.all(run => run.outcome.ending is :out_of_steps and run.lines.size >= 20)
  expect recorded[0].lines[..20] == recorded[1].lines[..20]
}

// The random groups have at most three members.
test "a large group can be entered at any member, and any one's return can rule out a sum" {
  odd_one = each(0..=6)
  source = List.filled_by(6, at => {
    base = if at == odd_one { "[p{at}]" } else { "-p{at}" }
    waiting = if at == 0 { "1 + " } else { "" }
    "fn f{at}(n, p{at}) \{ print {at}; if n == 0 \{ return {base} }; {waiting}f{(at + 1) % 6}(n - 1, p{at} + 1) }"
  })

  starts = List.filled_by(48, choice => "f{choice % 6}({choice / 6}, 5)")
  expect_same_runs(source.join("\n"), starts)
}

test "a member whose value is only printed can rule out a sum too" {
  expect_same_runs(
    `fn a(n) { if n { print c(n - 1); 1 + b(n - 1) } } fn b(n) { a(n) } fn c(n) { [a(n)] }`,
    ["a(2)"],
  )
}

test "a frame can hold many variables" {
  variables = List.filled_by(40, at => "v{at}")
  setup = variables.map(name => "{name} = n * {name[1..]}").join("; ")
  expect_same_runs("fn f(n) \{ if n \{ {setup}; f(n - 1); print {variables.join(", ")} } }", [
    "f(2)",
  ])
}

// A call is known by where it stands, through all the passes.
test "calls far apart on one line, or in one column, are told apart" {
  for gap in 0..300 {
    space = " ".repeat(gap)
    expect_same_runs(
      "fn f(n) \{ if n == 0 \{ return 1 }\nf(n - 1) + {space}f(n - 1) * 3 +\nf(n - 1) }",
      ["f(2)"],
    )
  }
}

test "two pending operations behave the same, with operands of any kind, beside any printing" {
  set_time_limit(120s)
  outer = each(samples.pending_forms)
  base = each("1", "[7]", "[]", "x")
  starts: List<Text> = ["f(0, [4])", "f(0, 3)", "f(2, 3)", "f(2, [4])", "f(2, [])"]
  for (before, call) in [
    ("", "f(n - 1, x)"),
    ("print n;", "f(n - 1, x)"),
    ("", "f(say(n) - 1, -x)"),
  ] {
    for outer_operand in ["n", "x", "[n]", "head(x)", "say(n)"] {
      for inner in [
        "R", "R * 2", "3 - R", "R - n", "n :: R", "[n, 8] ++ R", "R ++ [n, 9]", "R ++ x",
      ] {
        returned = outer.replace("E", outer_operand).replace("R", "({inner.replace("R", call)})")
        function = "fn f(n, x) \{ if n == 0 \{ return {base} }; {before} {returned} }"
        expect_same_runs("fn say(x) \{ print x; x } {function}", starts)
      }
    }
  }
}

test "every way out of an inner loop behaves the same, beside calls of every kind" {
  actions = [
    "break",
    "continue",
    "return i",
    "return f(n - 1)",
    "return i + f(n - 1)",
    "print f(n - 1)",
  ]
  (first, second) = (each(actions), each(actions))
  for header in ["while i < 3", "while i < 3 and f(n - 1) + 1", "loop"] {
    for last in ["return 5", "return f(n - 1)", "print f(n - 1), i"] {
      body = "i = i + 1; if i > 4 \{ break }; if i == n \{ {first} } else if i == 2 \{ {second} }; print n, i"
      source = "fn f(n) \{ if n == 0 \{ return 1 }; i = 0; {header} \{ {body} }; {last} }"
      expect_same_runs(source, ["f(1)", "f(3)"])
    }
  }
}

test "a frame holds only variables that may still be read" (seed: Int) {
  for group in translate(checker.read_program(samples.program(seed))).groups {
    for site, live in flow.live_after_calls(group.prepared) {
      expect group.merged.treatments[site] is :frame(_, saved) and saved.all(name => live.has(name))
    }
  }
}

test "the random programs use every kind of accumulator, and frames beside them" {
  groups = List
    .filled_by(300, seed => translate(checker.read_program(samples.program(seed))).groups)
    .flat_map(groups_of_one => groups_of_one)
  for role in ["sum", "product", "prefix", "suffix"] {
    using = groups.filter(group => group.starts.any((name, _) => name.starts_with(role)))
    expect using.size >= 5
    expect using.any(
      group => group.merged.treatments.any((_, treatment) => treatment is :frame(_, _))
    )
  }
}

fn frame_count(source: Str) -> Int {
  translate(checker.read_program(source)).groups
    .sum(group => group.merged.treatments.count((_, treatment) => treatment is :frame(_, _)))
}

test "a final call saves no frame, even behind several conditions or a break" {
  source = each(
    `fn has(x, xs) { xs != [] and (head(xs) == x or has(x, tail(xs))) }`,
    `fn odd(n) { n == 1 or n == -1 or n > 1 and odd(n - 2) }`,
    `fn gcd(a, b) { return if a == b { a } else if a > b { gcd(a - b, b) } else { gcd(a, b - a) } }`,
    `fn last(n) { r = 0; while n { r = last(n - 1); break }; r }`,
  )

  expect frame_count(source) == 0
}

test "a sum or a product accumulates, even if it's put in a variable first" {
  source = each(
    `fn fact(n) { return if n == 0 { 1 } else { n * fact(n - 1) } }`,
    `fn fact(n) { if n == 0 { r = 1 } else { r = n * fact(n - 1) }; return r }`,
    `fn size(xs) { if xs == [] { return 0 }; rest = size(tail(xs)); all = rest + 1; all }`,
  )

  expect frame_count(source) == 0
}

test "the way that a value takes to its return never costs a frame" (
  seed: Int,
  work: detours.Work,
) {
  for offset in 0..5 {
    text = detours.function(seed +% offset, work)
    expect_same_runs(text, ["[f(2), f(3), f(4), f(7), f(9)]"])
    if work is not :tangled { expect (text, frame_count(text)) == (text, 0) }
    source = checker.read_program(text)
    if work is :nothing {
      expect explanation.explain(source, translate(source)).contains("Jump: ")
    }
  }
}

test "a sum that may start from a list returns and fails as the original does" (seed: Int) {
  for offset in 0..5 { expect_same_runs(sums.program(seed +% offset), sums.starts) }
}

test "those sums mostly have a flag, and return lists, return integers and fail" {
  sources = List.filled_by(100, seed => checker.read_program(sums.program(seed)))
  flagged = sources.filter(source => translate(source).text.contains("if waiting"))
  expect flagged.size > 60
  expect flagged.count(source => translate(source).text.contains("stack = ")) > 20
  endings = flagged.filter_map(source => runs.observe(source, "f0(1, [5])")?.last())
  expect endings.count(ending => ending.starts_with("=> [")) > 5
  expect endings.count(ending => ending.starts_with("=> ") and not ending.contains("[")) > 5
  expect endings.count(ending => ending.starts_with("error")) > 5
}

test "arithmetic that adds up to nothing still fails on a list" {
  work = each("R + 0", "R * 1", "--R", "R + 1 - 1", "R * 0", "if n == 1 \{ R + 1 } else \{ R - 1 }")
  source = "fn f(n, x) \{ if n == 0 \{ return x }; {work.replace("R", "f(n - 1, x)")} }"
  expect_same_runs(source, ["f(0, [7])", "f(1, [7])", "f(2, [7])", "f(2, [])", "f(2, 7)"])
  expect frame_count(source) == 0
}

// The spare steps are for the calls that enter the loop, and those in the last return.
test "whatever a sum starts from, it saves no frame, and takes a turn for each call" (seed: Int) {
  text = sums.program(seed, only_jumps: true)
  expect (text, frame_count(text)) == (text, 0)
  for fit in [2, 3, not_fitted] {
    program = translate(checker.read_program(text), fit).program
    expect (text, fit, runs.observe(program, "f0(200, 5)", steps: 215) is none)
      == (text, fit, false)
  }
}

// An accumulator may copy an item once more, as when a prefix is reversed at the end.
fn expect_no_more_copying(text: Str) {
  source = checker.read_program(text)
  original = model.work_of(source) else return
  expect_same_runs(text, ["main()"])
  rewritten_work = model.work_of(translate(source).program) else panic("the original returned")
  expect (text, rewritten_work.copied <= original.made + 2 * original.copied) == (text, true)
}

test "a long list that the original only shares isn't copied again and again" {
  outer = each("E :: R", "E ++ R", "R ++ E")
  inner = each("R", "E :: R", "E ++ R", "R ++ E")
  lists = ["[]", "[n]", "xs", "n :: xs", "tail(xs)"]
  for operand in lists {
    for base in lists {
      returned =
        outer.replace("R", "({inner})").replace("E", "({operand})").replace("R", "f(n - 1, xs)")
      for depth in 0..3 {
        expect_no_more_copying("""
          fn f(n, xs) \{ head(xs); if n == 0 \{ return {base} }; {returned} }
          fn main() \{ xs = [{"1, ".repeat(20)}]; {"f({depth}, xs); ".repeat(5)} }
          """)
      }
    }
  }
}

test "a random program's rewrite doesn't copy much more than it did" (seed: Int) {
  text = samples.program(seed)
  if runs.observe(checker.read_program(text), steps: 2_000) is not none {
    expect_no_more_copying(text)
  }
}

// A loop of up to eight states may test them all. Any other gets a test for each halving, and one
// more.
fn expect_short_searches(text: Str) {
  expect_same_runs(text, ["main()"])
  translation = translate(checker.read_program(text))
  states = translation.text.count("# ")
  allowed = if states <= 8 { states } else { (states - 1).bit_width() + 1 }
  work = model.work_of(translation.program) else panic("the original returns")
  expect (text, min(work.longest_search, allowed)) == (text, work.longest_search)
}

// Each of `size` functions calls the next in a ring, in one of these ways. They're written in any
// order.
fn shuffled_ring(size: Int, seed: Int) -> Text {
  ways: List<Text> = ["CALL", "1 + CALL", "CALL % 7 + n", "while n \{ print CALL; break }; n"]
  var rng = random.new(seed)
  var functions = List.filled_by(size, at => {
    body = pick(ways, edit rng).replace("CALL", "f{(at + 1) % size}(n - 1)")
    "fn f{at}(n) \{ if n == 0 \{ return {at} }; {body} }\n"
  })

  rng.shuffle(edit functions)
  entries = List.filled_by(size, at => "f{at}(2)").join(", ")
  "{functions.join("")}fn main() \{ [{entries}, f0({size})] }"
}

test "every entry, jump and return from a frame finds its state in a few tests" (seed: Int) {
  for size in [1 + seed.floor_mod(12), 1 + seed.floor_mod(150)] {
    expect_short_searches(shuffled_ring(size, seed))
  }
}

test "a ring of any size finds its states in a few tests" {
  size = each(1..=40)
  expect_short_searches(shuffled_ring(size, size))
}

test "a large group of nested loops and ifs takes the same path as the original" (seed: Int) {
  text = mazes.program(seed, max_functions: 20)
  starts = List.filled_by(text.count("fn "), at => "f{at}(3, 1, 2)")
  expect_same_runs(text, starts)
}

// The rewritten function, on one line.
fn rewritten(source: Str) -> Text {
  translate(checker.read_program(source)).text.words().list().join(" ")
}

test "accumulators give the loops that one would write by hand" {
  expect rewritten(`fn f(n) { if n == 0 { return 1 }; n * f(n - 1) }`)
    == `fn f(n) { product = 1 loop { if n == 0 { return product } product = product * n n = n - 1 } }`
  expect rewritten(`fn f(n) { if n == 0 { return 0 }; 2 * f(n - 1) + 1 }`)
    == `fn f(n) { sum = 0 product = 1 loop { if n == 0 { return sum } sum = sum + product product = product * 2 n = n - 1 } }`
  expect rewritten(`fn f(xs) { if xs == [] { return [] }; f(tail(xs)) ++ [head(xs)] }`)
    == `fn f(xs) { suffix = [] loop { if xs == [] { return suffix } suffix = [head(xs)] ++ suffix xs = tail(xs) } }`
  expect rewritten(`fn f(n, ys) { if n == 0 { return ys }; n :: f(n - 1, ys) }`)
    == `fn f(n, ys) { prefix = [] loop { if n == 0 { return reverse_onto(prefix, ys) } prefix = n :: prefix n = n - 1 } }`
  expect rewritten(`fn f(a, b) { if b == 0 { return a }; 1 + f(a, b - 1) }`)
    == `fn f(a, b) { sum = 0 waiting = 0 loop { if b == 0 { return if waiting { sum + a } else { a } } sum = sum + 1 waiting = 1 b = b - 1 } }`
  expect rewritten(
    `fn f(n, xs) { if n < 0 { return 1 }; if n == 0 { return head(xs) }; n * f(n - 1, xs) }`
  )
    == `fn f(n, xs) { product = 1 waiting = 0 loop { if n < 0 { return product } if n == 0 { value = head(xs) return if waiting { product * value } else { value } } product = product * n waiting = 1 n = n - 1 } }`
}

test "a second rewrite finds nothing to do" (seed: Int) {
  once = translate(checker.read_program(samples.program(seed))).program
  expect calls.groups(once).all(group => not group.is_recursive)
  expect translate(once).text == printer.program_text(once)
}

test "a group's loop doesn't take the name of another function" {
  source = checker.read_program(
    `fn a(n) { n and b(n - 1) } fn a_group() { 7 } fn b(n) { a(n) } fn main() { [a(3), a_group()] }`
  )
  translated = translate(source).program
  expect translated.functions.map(function => function.name)
    == ["a_group2", "a", "b", "a_group", "main"]
  expect runs.observe(translated) == some(["=> [0, 7]"])
  expect_same_runs(
    `fn a(n) { n and b(n - 1) } fn b(n) { a(n) } fn a_group2() { 8 } fn a_group() { 7 }`,
    ["[a(3), a_group(), a_group2()]"],
  )
}
