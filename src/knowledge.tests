import ./checker
import ./hoist
import ./machine
import ./parser
import ./runs
import ./samples
import ./syntax { Program }

fn knowledge_of(program: Program) -> Knowledge {
  var knowledge = Knowledge()
  for group in calls.groups(program) { knowledge.add(hoist.hoisted(group), group.is_recursive) }
  knowledge
}

fn summary_of_f(source: Str) -> Summary { knowledge_of(checker.read_program(source)).summary("f") }
fn result_of(body: Str) -> Kind? { summary_of_f("fn f(a, b) \{ {body} }").result }

test "a kind is learned from literals, operators, tests and recursive calls" {
  expect result_of("") == Kind.integer
  expect result_of(`if a < 2 { a } else { f(b, a) }`) == Kind.integer
  expect result_of(`if a == [] { a } else { b ++ f(b, a) }`) == Kind.list
  expect result_of(`if [] != a { [] } else { a }`) == Kind.list
  expect result_of(`if a { b = 1 } else { b = -b }; while a { a = b }; b`) == Kind.integer
}

test "a kind isn't claimed where some path may give another" {
  body = each(
    `a`,
    `head([1])`,
    `a ++ b`,
    `if a { [] }`,
    `if a == 0 { 0 } else { a }`,
    `if b { a = 1 }; a`,
    `b = b and a + 1; a`,
    `a = 1; a, b = b, a; a`,
    `a = 1; [a] = b; a`,
    `a = 1; loop { if b { return a }; a = [] }`,
    `while a > 0 { a = b; break }; a`,
    `while b { b = a + 1 }; a`,
  )

  expect result_of(body) is none
}

test "printing and looping are passed on to callers" {
  expect summary_of_f(`fn f() { g() } fn g() { print 1 }`)
    == Summary { result: :integer, may_print: true, may_not_end: false }
  expect summary_of_f(`fn f() { g() } fn g() { while 1 {} }`)
    == Summary { result: :integer, may_print: false, may_not_end: true }
  expect summary_of_f(`fn f() { [g()] } fn g() { g() }`).may_not_end

  // A later call that's harmless doesn't cancel an earlier one.
  expect summary_of_f(`fn f() { g(); h() } fn g() { while 1 { print } } fn h() {}`)
    == Summary { result: :integer, may_print: true, may_not_end: true }
  expect summary_of_f(`fn f() { h(); f() } fn h() {}`).may_not_end
}

test "what's said of each operator is true, for every kind of operand" {
  texts = ["0", "2", "[]", "[1]"]
  program = Program { functions: [] }
  for operator in Operator.all {
    count = match operator.form {
      :prefix => 1
      :builtin(n) => n
      :special => 3
      else => 2
    }

    for choice in 0..64 {
      operands =
        List.filled_by(count, at => parser.parse_expression(texts[(choice >> (2 * at)) % 4]))
      expr = syntax.applied(operator, operands)
      if machine.run(program, expr, machine.Limits {}, _ => {}).ending is :returned(value) {
        actual: Kind = if value is :number(_) { :integer } else { :list }
        expect (Knowledge().kind_of(expr, Facts()) else actual) == actual
        for at, operand in operands {
          if needed_kind(operator, at) is some(kind) {
            expect Knowledge().kind_of(operand, Facts()) == kind
          }
        }
      } else {
        expect Knowledge().may_fail(expr, Facts())
      }
    }
  }
}

// The claims take the facts and the summaries to be true. These tests look at them in real runs.

// Before each statement, prints "[[[]], 1]" for each fact that's true, and "[[[]], 0]" for any
// other. `facts` has an item for each statement, in the order of the text.
fn with_facts_shown(block: [Statement], edit facts: List<Facts>) -> List<Statement> {
  var out = List<Statement>()
  for statement in block {
    for name, kind in facts.remove(0) {
      shown =
        parser.parse_expression("[[[]], is_list({name}) == {if kind is :list { 1 } else { 0 }}]")
      out.push(Statement { action: :print([shown]) })
    }

    out.push(Statement {
      ..statement,
      action: match statement.action {
        :branch(condition, yes, no) =>
          :branch(condition, with_facts_shown(yes, edit facts), with_facts_shown(no, edit facts))
        :repeat(condition, body) => :repeat(condition, with_facts_shown(body, edit facts))
        else => statement.action
      },
    })
  }

  out
}

fn facts_shown_by(source: Str, start: Str) -> List<Text> {
  program = checker.read_program(source)
  known = knowledge_of(program)
  functions = calls.groups(program).flat_map(group => hoist.hoisted(group)).map(function => {
    var facts = List<Facts>()
    known.each_with_facts(function.body, (_, before) => facts.push(before))
    for edit each in facts { _ = each.swap_remove(syntax.discard) }
    Function { ..function, body: with_facts_shown(function.body, edit facts) }
  })

  (runs.observe(Program { functions }, start, steps: 2_000) else []).filter(
    line => line.starts_with("[[[]], ")
  )
}

test "each fact is true whenever a random program gets to its statement" (seed: Int) {
  source = samples.program(seed)
  expect (source, facts_shown_by(source, "main()").has("[[[]], 0]")) == (source, false)
}

test "each fact is true in every small arrangement of tests, assignments and loops" {
  set_time_limit(120s)
  steps = [
    "a = 1", "a = []", "a = b", "a, b = b, a", "[a] = [b]", "b = -a", "b = 0 :: a", "b = b and -a",
    "b = a or []", "b = b ++ a",
  ]
  first = each(steps)
  for second in steps {
    for shape in [
      `F; S`,
      `if b { F } else { S }`,
      `if a == 0 { F } else { print; S }`,
      `if a != [] { print; F } else { S }`,
      `if a == b { print; F }; S`,
      `F; if b { S; return 0 }`,
      `F; if b { print } else { S; return 0 }`,
      `F; i = 0; while i < 2 { i = i + 1; S }`,
      `i = 0; while i < 2 and a < 5 { i = i + 1; F; if b { continue }; S }`,
      `while a < 5 { F; if b { break }; S; break }`,
      `i = 0; loop { F; if i { break }; i = 1; S }`,
    ] {
      body = shape.replace("F", first).replace("S", second)
      source = "fn f(a, b) \{ {body}; return 0 }"
      for start in ["f(0, 0)", "f(0, [1])", "f(1, [])", "f([], 1)", "f([], [])", "f([1], 0)"] {
        expect (source, start, facts_shown_by(source, start).has("[[[]], 0]"))
          == (source, start, false)
      }
    }
  }
}

test "a false fact would be seen" {
  function = checker.read_program(`fn f(a) { return 0 }`).functions[0]
  var facts: List<Facts> = [Map.of_pairs([("a", Kind.list)])]
  functions: List<Function> = [
    Function { ..function, body: with_facts_shown(function.body, edit facts) },
  ]
  expect runs.observe(Program { functions }, "f(1)") == some(["[[[]], 0]", "=> 0"])
  expect facts_shown_by(`fn f(a) { a = -a; return 0 }`, "f(1)") == ["[[[]], 1]"]
}

test "each function of a random program keeps to its summary, whatever it's given" (seed: Int) {
  program = checker.read_program(samples.program(seed))
  known = knowledge_of(program)
  for function in program.functions {
    summary = known.summary(function.name)
    for other in ["1", "[2]"] {
      for n in ["0", "2"] {
        arguments = function.parameters.map(name => if name == "n" { n } else { other }).join(", ")
        run = runs.observe(program, "{function.name}({arguments})", steps: 2_000)
        expect run is not none or summary.may_not_end
        lines = run else continue
        expect lines.size == 1 or summary.may_print
        if summary.result is some(kind)
            and lines[lines.size - 1].strip_prefix("=> ") is some(value) {
          expect value.starts_with("[") == (kind is :list)
        }
      }
    }
  }
}
