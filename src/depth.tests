import ./checker
import ./comparison
import ./machine
import ./samples
import ./translator

fn reported(text: Str) -> Text {
  source = checker.read_program(text)
  translation = translator.translate(source)
  report(source, translation.program, translation.depths)
}

expect reported("# Nothing.") == ""

test "a call counts even if it can't run, and a built-in doesn't" {
  expect reported(`fn a(x) { head(tail(x)) } fn b() { if 0 { a(1) } }`)
    == "a: 1\nb: 2\nDeepest: b > a\n"
}

test "a group's loop is in the chain, but not in the list" {
  expect reported(`fn own() { own() } fn a() { b() } fn b() { own(); a() }`)
    == "own: 1\na: 3\nb: 3\nDeepest: a > a_group > own\n"
}

test "a tie goes to the callee that's named first in the printed text" {
  (body, chosen) = each(
    ("b(a(1))", "b"),
    ("a(b(1))", "a"),
    ("x = [1, b(1)]; a(x)", "b"),
    // The rewrite moves b ahead of the call.
    ("if n \{ f(a(n)) + b(n) }", "b"),
  )

  expect reported("fn a(x) \{ x } fn b(x) \{ x } fn f(n) \{ {body} }")
    .ends_with("Deepest: f > {chosen}\n")
}

// A depth is 1, plus the greatest among the callees. This works it out from the text alone.
fn depth_in(text: Str, name: Str) -> Int {
  functions = text.split_text("fn ").list()[1..].map(function => function.cut('('))
  body = functions.first_where(function => function.0 == name)?.1 else panic("it's printed")
  callees = functions.map(function => function.0).filter(callee => {
    [" ", "(", "[", "-"].any(before => body.contains("{before}{callee}("))
  })

  1 + (callees.map(callee => depth_in(text, callee)).max() else 0)
}

test "each depth is what the printed text gives, and no run goes deeper" (seed: Int) {
  translation = translator.translate(checker.read_program(samples.program(seed)))
  for function in translation.program.functions {
    expect translation.depths[function.name] == depth_in(translation.text, function.name)
    arguments = function.parameters.map(_ => "2").join(", ")
    start = checker.read_expression("{function.name}({arguments})", translation.program)
    run = comparison.record(translation.program, start, machine.Limits { steps: 2_000 })
    expect run.outcome.deepest <= translation.depths[function.name]
  }
}
