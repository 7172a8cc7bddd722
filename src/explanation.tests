import ./checker
import ./frames
import ./layers
import ./runs { not_fitted }
import ./samples
import ./sums

fn explained(text: Str, fit: Int? = none) -> Text {
  source = checker.read_program(text)
  explain(source, translator.translate(source, fit))
}

test "each call gets its choice and the reason" {
  source = """
    fn main() \{ a(3) }
    fn a(n) \{ if n == 0 \{ 1 } else \{ b(n - 1) } }
    fn b(n) \{
      print n
      a(n) + a(n)
    }
    fn total(xs) \{ if xs \{ head(xs) + total(tail(xs)) } }
    """

  expect explained(source) == """
    a and b call one another, and now share the loop in a_group.
      line 2: b(n - 1)
        Jump: it's the last thing that a does.
      line 5: a(n)
        Frame: more work follows the call.
        It saves n and sum, and resumes at step 2.
      line 5: a(n)
        Accumulator: sum = sum + t2, and then a jump.
        Doing that before the call can't print anything or add a way to fail.
        Here t2 is a(n).

    total calls itself.
      line 7: total(tail(xs))
        Accumulator: sum = sum + t1, and then a jump.
        That may fail sooner than it did, but the call prints nothing, so no line is lost.
        Here t1 is head(xs).

    Not recursive, and so not changed: main.

    """
}

test "it names each update in order, each temporary, and the return that's in doubt" {
  source = """
    fn signs(n) \{ if n \{ 3 - 2 * signs(n - 1) * last(n) } }
    fn pairs(n) \{
      own = -n
      [n and pairs(0), n + 1, pairs(n - 1), own]
    }
    fn last(xs) \{
      if xs == [] \{ return [] }
      if xs == 0 \{ return 0 }
      if xs == 1 \{ return 1 }
      last(tail(xs)) ++ [xs]
    }
    fn twice(n) \{ if n \{ 3 - twice(n - 1) * n } }
    """

  expect explained(source) == """
    signs calls itself.
      line 1: signs(n - 1)
        Frame: last(n) may never end, so it has to wait for the call.
        It saves n, and resumes at step 1.

    pairs calls itself.
      line 4: pairs(0)
        Frame: more work follows the call.
        It saves n and own, and resumes at step 2.
      line 4: pairs(n - 1)
        Frame: an accumulator can't stand for the pending list.
        It saves own, t1 and t2, and resumes at step 3.
        Here t1 is the value of a conditional at line 4.
        Here t2 is n + 1.

    last calls itself.
      line 10: last(tail(xs))
        Frame: an accumulator would need a list from every return, and the one at line 8 may give something else.
        It saves xs, and resumes at step 1.

    twice calls itself.
      line 12: twice(n - 1)
        Accumulator: sum = sum + product * 3; product = -product; product = product * n, and then a jump.
        Doing that before the call can't print anything or add a way to fail.

    """
}

test "a temporary that's only named in another's meaning is explained too" {
  source = """
    fn f(n) \{
      if n <= 0 \{ return 1 }
      [f(n - 1) * 2, f(n - 2) + 1, f(n - 3)]
    }
    """

  expect explained(source) == """
    f calls itself.
      line 3: f(n - 1)
        Frame: more work follows the call.
        It saves n, and resumes at step 1.
      line 3: f(n - 2)
        Frame: more work follows the call.
        It saves n and t2, and resumes at step 2.
        Here t2 is t1 * 2.
        Here t1 is f(n - 1).
      line 3: f(n - 3)
        Frame: an accumulator can't stand for the pending list.
        It saves t2 and t4, and resumes at step 3.
        Here t2 is t1 * 2.
        Here t4 is t3 + 1.
        Here t3 is f(n - 2).

    """
}

test "the programmer's own names aren't taken for temporaries" {
  source = `fn t2(x) { x } fn f(t1) { [t2(f(t1)) + t2(0) * t1, f(0)] }`
  expect explained(source).lines().filter(line => line.contains("Here "))
    == ["    Here t3 is t2(t2) + t2(0) * t1.", "    Here t2 is f(t1)."]
}

test "a frame's reason names what's in the way" {
  (body, reason) = each(
    ("f(n); 1", "something else is returned after the call."),
    ("n = f(n); n + n", "its value is used more than once."),
    ("[f(n)]", "an accumulator can't stand for the pending list."),
    ("f(n) % 2", "an accumulator can't stand for the pending '%'."),
    ("say(f(n))", "its value goes into a call of say."),
    ("f(n) + say(1)", "say(1) may print, so it has to wait for the call."),
    ("f(n) + spin()", "spin() may never end, so it has to wait for the call."),
    ("print; f(n) + n", "using n may fail, and the call may print first."),
    ("(f(n) ++ n) ++ []", "an accumulator would need n to be a list, and it may not be."),
    (
      "if n \{ n :: f(0) } else \{ -f(n) }",
      "an accumulator would need an integer from every return, and the one at line 1 may give something else.",
    ),
  )

  expect explained("fn f(n) \{ {body} } fn say(x) \{ print x } fn spin() \{ loop \{} }")
    .contains("Frame: {reason}\n")
}

// The innermost call divides by zero, so an original that ends with that error, or never ends, did
// none of its pending work. Any other ending of the rewrite is then a new way to fail.
test "what's promised of an accumulator comes true when both versions are run" {
  form = each(samples.pending_forms)
  base = if form.contains("::") or form.contains("++") { "[1 / 0]" } else { "1 / 0" }
  var promises = 0
  for call in [
    "f(0, x)", "f(0, -x)", "f(0, tail(x))", "f(spin(), -x)", "f(say(0), -x)", "f(0, say(x))",
  ] {
    for operand in ["2", "[2]", "x", "[x]", "-x", "[-x]", "head(x)", "[] ++ x", "same(x)"] {
      source = checker.read_program("""
        fn say(x) \{ print x; x } fn same(x) \{ x } fn spin() \{ loop \{} }
        fn f(n, x) \{ if n == 0 \{ return {base} }; r = {call}; {form.replace("E", "({operand})").replace("R", "r")} }
        """)
      translation = translator.translate(source)
      explanation = explain(source, translation)
      for start in ["f(1, 3)", "f(1, [])", "f(1, [4])"] {
        original = runs.observe(source, start, steps: 20)
        rewritten = runs.observe(translation.program, start, steps: 20)
        ending = original?.last() else "never ends"
        if explanation.contains("the call prints nothing") {
          expect (explanation, (original?.size else 1)) == (explanation, 1)
        } else if explanation.contains("can't print anything or add a way to fail")
            and (ending == "never ends" or ending.contains("divisor")) {
          promises += 1
          expect (explanation, start, rewritten) == (explanation, start, original)
        }
      }
    }
  }

  expect promises > 0
}

test "the explanation covers every call, and its frames are those in the printed program" (
  seed: Int,
) {
  source = checker.read_program(samples.program(seed))
  translation = translator.translate(source)
  explanation = explain(source, translation)
  recursive_calls = calls.groups(source).sum(group => {
    group.members.sum(
      member => calls.in_block(member.body).count(call => group.names().has(call.callee))
    )
  })

  expect ["Jump: ", "Accumulator: ", "Frame: "].sum(choice => explanation.count(choice))
    == recursive_calls
  expect_frames_told(explanation, translation)
}

fn expect_frames_told(explanation: Str, translation: Translation) {
  // Each frame is written as in "[2, n, sum]".
  told = explanation.lines().filter_map(line => {
    (held, step) = (try line.strip_prefix("    It saves ")).cut_text(", and resumes at step ")
    variables = if held == "no variables" { "" } else { ", {held.replace(" and ", ", ")}" }
    "[{(try step).trim_suffix(".")}{variables}]"
  })

  var pushed = List<Text>()
  for function in translation.program.functions {
    stack = frames.stack_variable(function) else continue
    syntax.each_statement(function.body, statement => {
      if statement.action is :assign([target], [:apply(:cons, [frame, _], _)]) and target == stack {
        pushed.push(expr_text(frame))
      }
    })
  }

  expect told.sorted() == pushed.sorted()
}

test "each accumulator's updates are those in the printed program, in the same order" (seed: Int) {
  expect_updates_told(samples.program(seed))
}

fn expect_updates_told(text: Str, fit: Int? = none) {
  source = checker.read_program(text)
  translation = translator.translate(source, fit)
  told = explain(source, translation).lines().filter_map(line => {
    Text((try line.strip_prefix("    Accumulator: ")).trim_suffix(", and then a jump."))
  })

  var printed = List<Text>(), groups = copy translation.groups
  if translation.shared is some(shared) { groups.push(shared.work) }
  for group in groups {
    function = translation.program.functions[translation.program.positions()[group.loop_name()]]
    var updates = List<Text>()
    syntax.each_statement(function.body, statement => {
      if statement.action is :assign([target], [value])
          and group.starts.has(target)
          and expr_text(value) != expr_text(group.starts[target]) {
        updates.push(printer.statement_text(statement))
      } else if not updates.is_empty() {
        printed.push(replace(edit updates, []).join("; "))
      }
    })

    if not updates.is_empty() { printed.push(updates.join("; ")) }
  }

  expect told.sorted() == printed.sorted()
}

test "a sum that may start from a list is explained as it's printed, fitted or not" (seed: Int) {
  text = sums.program(seed)
  source = checker.read_program(text)
  for fit in [2, 3, not_fitted] {
    translation = translator.translate(source, fit)
    explanation = explain(source, translation)
    expect_frames_told(explanation, translation)
    expect_updates_told(text, fit)
    expect_temporaries_explained(text, fit)
    expect explanation.contains("prefix = ") or not explanation.contains("an integer from every")
  }
}

const punctuation = ascii_set_where(c => c is not 'a'..='z' | '0'..='9' | '_')

// The words such as t1, in order.
fn temporaries_in(line: Str) -> List<Text> {
  line.split_in(punctuation).filter_map(word => {
    _ = try (try word.strip_prefix("t")).to_int()
    Text(word)
  })
}

// This reads only the text, so the source mustn't have a name such as t1 of its own.
fn expect_temporaries_explained(text: Str, fit: Int? = none) {
  functions = checker.read_program(text).functions
  for section in explained(text, fit).split_text("\n\n") { expect_explained_in(section, functions) }
}

fn expect_explained_in(section: Str, functions: [Function]) {
  var explained_in = Map<Text, Set<Text>>()
  for call in section.split_text("\n  line ").list()[1..] {
    line_number = call.cut(':').0.to_int() else panic("a call starts with its line")
    caller = functions.last_where(function => function.line <= line_number) else panic("it has one")
    edit so_far = explained_in.get_or_insert(caller.name, Set())
    lines = call.lines().filter(line => line.starts_with("    "))

    // What a call saves or accumulates is explained each time, and any other name just once.
    held = lines.filter(line => line.contains("It saves ") or line.contains("Accumulator: "))
    var expected = Set.of(held.flat_map(line => temporaries_in(line))).keys()
    so_far.extend(expected)
    for name in lines.flat_map(line => temporaries_in(line)) {
      if so_far.add(name) { expected.push(name) }
    }

    told = lines.last_items(expected.size).map(line => Text(line.cut_text(" is ").0))
    expect (call, told) == (call, expected.map(name => "    Here {name}"))
    expect call.count("Here ") == expected.size
  }
}

test "each temporary that a function's explanation mentions is explained there, in order" (
  seed: Int,
) {
  for offset in 0..5 {
    expect_temporaries_explained(samples.program(seed +% offset).replace("t1", "own"))
  }
}

test "so are temporaries that are made from others, several deep" {
  forms = ["[A, B]", "A * 2 + B", "same(A) - B", "-A :: B", "(A and B)", "f(A + 1) * B"]
  (outer, middle) = (each(forms), each(forms))
  for inner in forms {
    operand = middle.replace("A", "({inner})").replace("A", "f(n)").replace("B", "f(1)")
    value = outer.replace("A", "({operand})").replace("B", "f(2)")
    expect_temporaries_explained("fn same(x) \{ x }\nfn f(n) \{ if n \{ {value} } }")
  }
}

test "the shared loop's section has its own frames, and one for each copy of a call" {
  source = """
    fn one(n) \{ n }
    fn two(n) \{ one(n) + 1 }
    fn size(n) \{ if n \{ size(n - 1) + 1 } }
    fn three(n) \{ two(size(n)) }
    fn walk(n) \{
      if n % 2 \{ r = walk(n - 1) } else \{ r = 0 }
      r + two(n) * three(0)
    }
    fn main() \{ if walk(3) \{ r = walk(1) } else \{ r = 0 }; three(r) }
    """

  expect explained(source, 3) == """
    size calls itself.
      line 3: size(n - 1)
        Accumulator: sum = sum + 1, and then a jump.
        Doing that before the call can't print anything or add a way to fail.

    To fit in 3 calls, two, three, walk and main share the loop in shared_loop.
      line 4: two(size(n))
        Jump: it's the last thing that three does.
      line 6: walk(n - 1)
        Frame: two(n) * three(0) may never end, so it has to wait for the call.
        It saves n, and resumes at step 4.
      line 7: two(n)
        Frame: a real call wouldn't fit.
        It saves r, and resumes at step 5.
        It saves r, and resumes at step 7.
      line 7: three(0)
        Frame: a real call wouldn't fit.
        It saves r and t1, and resumes at step 6.
        It saves r and t3, and resumes at step 8.
        Here t1 is two(n).
        Here t3 is two(n).
      line 9: walk(3)
        Frame: a real call wouldn't fit.
        It saves no variables, and resumes at step 9.
      line 9: walk(1)
        Frame: a real call wouldn't fit.
        It saves no variables, and resumes at step 11.
      line 9: three(r)
        Jump: it's the last thing that main does.

    Not recursive, and so not changed: one, two and three.

    """
}

test "a call in an accumulator's update gets a frame, and a temporary for its value" {
  source = """
    fn one(n) \{ n * n }
    fn two(n) \{ one(n) + 1 }
    fn total(n) \{ if n \{ total(n - 1) + two(n) } }
    """

  expect explained(source, 2) == """
    To fit in 2 calls, one, two and total share the loop in shared_loop.
      line 2: one(n)
        Frame: a real call wouldn't fit.
        It saves no variables, and resumes at step 3.
      line 3: total(n - 1)
        Accumulator: sum = sum + t2, and then a jump.
        That may fail sooner than it did, but the call prints nothing, so no line is lost.
        Here t2 is two(n).
      line 3: two(n)
        Frame: a real call wouldn't fit.
        It saves n and sum, and resumes at step 4.

    Not recursive, and so not changed: one and two.

    """
}

test "a conditional with one side that became a jump is explained by its other side" {
  source = `fn h(n) { n } fn g(n) { h(n) } fn f(n) { (n and f(n - 1)) + g(n) }`
  expect explained(source, 2).lines().filter(line => line.contains("Here "))
    == ["    Here t2 is g(n).", "    Here t1 is n."]
}

test "a name that's given to a second temporary is explained as that one" {
  source = `fn h(n) { n } fn g(n) { h(n) } fn f(n) { print [n + 1, g(n)]; if n { return if n > 1 { f(0) } else { f(1) } } }`
  expect explained(source, 2).lines().filter(line => line.contains("Here "))
    == ["    Here t1 is n + 1."]
}

test "the shared loop's section covers each call that's no longer real, as it's printed" (
  seed: Int,
) {
  text = layers.program(seed)
  source = checker.read_program(text)
  depths = translator.translate(source).depths
  for fit in 2..=4 {
    translation = translator.translate(source, fit)
    explanation = explain(source, translation)
    expect_frames_told(explanation, translation)
    expect_updates_told(text, fit)
    expect_temporaries_explained(text.replace("t1", "own").replace("t3", "mine"), fit)
    (_, some(section)) = explanation.cut_text("To fit in ") else continue
    in_loop = source.functions.filter(function => {
      translation.text
          .cut_text("fn shared_loop(").1
          ?.cut_text("\n\n").0
          .contains("# Start of {function.name}.")
        == true
    })

    expect section.starts_with(
      "{fit} calls, {listed(in_loop.map(function => function.name))} share "
    )
    expected = in_loop
      .flat_map(function => calls.in_block(function.body))
      .filter(call => depths[call.callee] > fit - 2)
      .map(call => "  line {call.site.line}: {printer.call_text(call)}")
    expect section.lines().filter(line => line.starts_with("  line ")).map(line => Text(line))
      == expected
  }
}
