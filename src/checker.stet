// Finds the mistakes that a parser can't. The other passes rely on there being none: above all, a
// variable always has a value when it's read, so a loop can't show it one from an earlier call.
import ./parser
import ./syntax { Expr, Function, Mistake, Program, Statement }

type Arities = Map<Text, Int>

// Parses and checks a program.
pub fn read_program(text: Str) -> Program {
  program = parser.parse(text)
  arities = arities_of(program)
  for function in program.functions { check_function(function, arities) }
  program
}

// Parses and checks an expression that may call the program's functions.
pub fn read_expression(text: Str, program: Program) -> Expr {
  expr = parser.parse_expression(text)
  check_expr(expr, 1, Set(), arities_of(program))
  expr
}

fn arities_of(program: Program) -> Arities {
  var arities = Arities()
  for function in program.functions {
    line = function.line
    if syntax.builtin_named(function.name) is not none {
      fail Mistake { line, message: "{function.name} is built in" }
    }

    if arities.has(function.name) {
      fail Mistake { line, message: "{function.name} is defined twice" }
    }

    arities[function.name] = function.parameters.size
  }

  arities
}

fn check_function(function: Function, arities: Arities) {
  if function.parameters.has(syntax.discard) {
    fail Mistake { line: function.line, message: "_ can't be a parameter" }
  }

  check_distinct(function.parameters, function.line)
  var assigned = Set.of(function.parameters), at_breaks: List<Set<Text>>? = none
  check_block(function.body, edit assigned, edit at_breaks, arities)
}

fn check_distinct(names: [Text], line: Int) {
  var seen = Set<Text>()
  for name in names {
    if not seen.add(name) { fail Mistake { line, message: "{name} is named twice" } }
  }
}

// `assigned` has the variables that have a value on every path. `at_breaks` collects them at each
// `break` of the nearest loop, and is none outside any loop.
fn check_block(
  block: [Statement],
  edit assigned: Set<Text>,
  edit at_breaks: List<Set<Text>>?,
  arities: Arities,
) {
  for index, statement in block {
    line = statement.line
    if not syntax.falls_through(block[..index]) {
      fail Mistake { line, message: "this statement can never run" }
    }

    for expr in statement.expressions() { check_expr(expr, line, assigned, arities) }
    check_distinct(statement.targets(), line)
    assigned.extend(statement.targets())
    match statement.action {
      :assign(targets, values) => if targets.size != values.size {
        fail Mistake {
          line,
          message: "expected {targets.size.with_noun("value", "values")}, but found {values.size}",
        }
      }
      :branch(_, yes, no) => {
        var after_yes = copy assigned
        check_block(yes, edit after_yes, edit at_breaks, arities)
        check_block(no, edit assigned, edit at_breaks, arities)
        if not syntax.falls_through(no) {
          assigned = after_yes
        } else if syntax.falls_through(yes) {
          assigned.retain_all(after_yes)
        }
      }
      :repeat(condition, body) => {
        var inside = copy assigned, inner_breaks: List<Set<Text>>? = some([])
        check_block(body, edit inside, edit inner_breaks, arities)
        if condition is none and inner_breaks is some(exits) and exits.first() is some(first) {
          assigned = first.filter(name => exits.all(exit => exit.has(name)))
        }
      }
      :leave | :again => {
        edit exits = at_breaks else fail Mistake { line, message: "this isn't inside a loop" }
        if statement.action is :leave { exits.push(assigned) }
      }
      :unpack(_, _) | :evaluate(_) | :print(_) | :finish(_) => {}
    }
  }
}

fn check_expr(expr: Expr, line: Int, assigned: Set<Text>, arities: Arities) {
  match expr {
    :number(_) => {}
    :variable(name) => if not assigned.has(name) {
      fail Mistake { line, message: "{name} may have no value here" }
    }
    :apply(operator, operands, _) => {
      if operator.form is :builtin(arity) {
        check_arity(operator.spelling, arity, operands.size, line)
      }

      for operand in operands { check_expr(operand, line, assigned, arities) }
    }
    :call(call) => {
      arity = arities.get(call.callee) else fail Mistake {
        line: call.site.line,
        message: "there's no function named {call.callee}",
      }

      check_arity(call.callee, arity, call.arguments.size, call.site.line)
      for argument in call.arguments { check_expr(argument, line, assigned, arities) }
    }
  }
}

fn check_arity(name: Str, arity: Int, given: Int, line: Int) {
  if given != arity {
    fail Mistake {
      line,
      message: "{name} takes {arity.with_noun("argument", "arguments")}, not {given}",
    }
  }
}
