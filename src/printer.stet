// Writes a tree as text that the parser reads back.
import ./syntax { Call, Expr, Function, Operator, Program, Statement }

pub fn program_text(program: Program) -> Text {
  program.functions.map(function => function_text(function)).join("\n")
}

fn function_text(function: Function) -> Text {
  var out = "fn {function.name}({function.parameters.join(", ")}) "
  add_block(edit out, function.body, "")
  out + "\n"
}

pub fn statement_text(statement: Statement) -> Text {
  var out = ""
  add_statement(edit out, statement, "")
  out
}

fn add_block(edit out: Text, block: [Statement], indent: Str) {
  out.add("\{\n")
  inner = "{indent}  "
  for statement in block {
    if not statement.note.is_empty() { out.add("{inner}# {statement.note}\n") }
    out.add(inner)
    add_statement(edit out, statement, inner)
    out.add("\n")
  }

  out.add("{indent}}")
}

fn add_statement(edit out: Text, statement: Statement, indent: Str) {
  match statement.action {
    :assign(targets, values) => out.add("{targets.join(", ")} = {list_text(values)}")
    :unpack(targets, value) => out.add("[{targets.join(", ")}] = {expr_text(value)}")
    // Without parentheses, a conditional expression would read back as a statement.
    :evaluate(value) => out.add(expr_text(value, Operator.choose.precedence + 1))
    :print(values) => out.add(if values.is_empty() { "print" } else { "print {list_text(values)}" })
    :finish(value) => out.add("return {expr_text(value)}")
    :branch(condition, yes, no) => {
      out.add("if {expr_text(condition)} ")
      add_block(edit out, yes, indent)
      if no.is_empty() { return }
      out.add(" else ")
      if no is [only] and only.action is :branch(_, _, _) {
        add_statement(edit out, only, indent)
      } else {
        add_block(edit out, no, indent)
      }
    }
    :repeat(condition, body) => {
      out.add(if condition is some(tested) { "while {expr_text(tested)} " } else { "loop " })
      add_block(edit out, body, indent)
    }
    :leave => out.add("break")
    :again => out.add("continue")
  }
}

fn list_text(values: [Expr]) -> Text { values.map(value => expr_text(value)).join(", ") }

pub fn call_text(call: Call) -> Text { "{call.callee}({list_text(call.arguments)})" }

// Adds parentheses if the outermost operator's precedence is below `loosest`.
pub fn expr_text(expr: Expr, loosest: Int = 0) -> Text {
  match expr {
    :number(number) => number.decimal()
    :variable(name) => name
    :call(call) => call_text(call)
    :apply(operator, operands, _) => {
      text = operation_text(operator, operands)
      if operator.precedence < loosest { "({text})" } else { text }
    }
  }
}

fn operation_text(operator: Operator, operands: [Expr]) -> Text {
  level = operator.precedence
  match operator.form {
    :left => infix_text(operator, operands, level, level + 1)
    :right => infix_text(operator, operands, level + 1, level)
    :comparison => infix_text(operator, operands, level + 1, level + 1)
    :prefix if operator is :invert => "not {expr_text(operands[0], level)}"
    :prefix => "{operator.spelling}{expr_text(operands[0], level)}"
    :builtin(_) => "{operator.spelling}({list_text(operands)})"
    :special if operator is :list => "[{list_text(operands)}]"
    :special => {
      no = expr_text(operands[2])
      otherwise = if operands[2] is :apply(:choose, _, _) { no } else { "\{ {no} }" }
      "if {expr_text(operands[0])} \{ {expr_text(operands[1])} } else {otherwise}"
    }
  }
}

fn infix_text(operator: Operator, operands: [Expr], left_level: Int, right_level: Int) -> Text {
  "{expr_text(operands[0], left_level)} {operator.spelling} {expr_text(operands[1], right_level)}"
}
