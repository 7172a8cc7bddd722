import ./checker
import ./hoist
import ./machine
import ./parser
import ./syntax { Program }

fn knowledge_of(program: Program) -> Knowledge {
  var knowledge = Knowledge()
  for group in calls.groups(program) { knowledge.add(hoist.hoisted(group), group.is_recursive) }
  knowledge
}

fn summary_of_f(source: Str) -> Summary { knowledge_of(checker.read_program(source)).summary("f") }
fn result_of(body: Str) -> Kind? { summary_of_f("fn f(a, b) \{ {body} }").result }

test "a kind is learned from literals, operators, tests and recursive calls" {
  expect result_of("") == Kind.integer
  expect result_of(`if a < 2 { a } else { f(b, a) }`) == Kind.integer
  expect result_of(`if a == [] { a } else { b ++ f(b, a) }`) == Kind.list
  expect result_of(`if [] != a { [] } else { a }`) == Kind.list
  expect result_of(`if a { b = 1 } else { b = -b }; while a { a = b }; b`) == Kind.integer
}

test "a kind isn't claimed where some path may give another" {
  body = each(
    `a`,
    `head([1])`,
    `a ++ b`,
    `if a { [] }`,
    `if a == 0 { 0 } else { a }`,
    `if b { a = 1 }; a`,
    `b = b and a + 1; a`,
    `a = 1; a, b = b, a; a`,
    `a = 1; [a] = b; a`,
    `a = 1; loop { if b { return a }; a = [] }`,
    `while a > 0 { a = b; break }; a`,
    `while b { b = a + 1 }; a`,
  )

  expect result_of(body) is none
}

test "printing and looping are passed on to callers" {
  expect summary_of_f(`fn f() { g() } fn g() { print 1 }`)
    == Summary { result: :integer, may_print: true, may_not_end: false }
  expect summary_of_f(`fn f() { g() } fn g() { while 1 {} }`)
    == Summary { result: :integer, may_print: false, may_not_end: true }
  expect summary_of_f(`fn f() { [g()] } fn g() { g() }`).may_not_end
}

test "what's said of each operator is true, for every kind of operand" {
  samples = ["0", "2", "[]", "[1]"]
  program = Program { functions: [] }
  for operator in Operator.all {
    count = match operator.form {
      :prefix => 1
      :builtin(n) => n
      :special => 3
      else => 2
    }

    for choice in 0..64 {
      operands =
        List.filled_by(count, at => parser.parse_expression(samples[(choice >> (2 * at)) % 4]))
      expr = Expr.apply(operator, operands)
      if machine.run(program, expr, machine.Limits {}, _ => {}).ending is :returned(value) {
        actual: Kind = if value is :number(_) { :integer } else { :list }
        expect (Knowledge().kind_of(expr, Facts()) else actual) == actual
        for at, operand in operands {
          if needed_kind(operator, at) is some(kind) {
            expect Knowledge().kind_of(operand, Facts()) == kind
          }
        }
      } else {
        expect Knowledge().may_fail(expr, Facts())
      }
    }
  }
}
