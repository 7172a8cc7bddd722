import ./parser

const every_statement = """
  fn f(a, b) \{
    a, b = b, -a
    [_, c] = g([a, b], [])
    (if a \{ 1 } else if b \{ 2 } else \{ 3 })
    while not a \{
      print a, head(c)
      continue
    }
    loop \{
      print
      break
    }
    if a \{
      return 1
    } else if b \{
    } else \{
      return 2
    }
  }

  fn g() \{
  }

  """

expect program_text(parser.parse(every_statement)) == every_statement
expect expr_text(parser.parse_expression("((a * b) + (c - (d - e)))")) == "a * b + (c - (d - e))"

fn applied(operator: Operator, operands: [Expr]) -> Expr {
  count = match operator.form {
    :prefix => 1
    :builtin(arguments) => arguments
    :special => 3
    else => 2
  }

  :apply(operator, copy operands[..count], 1)
}

test "any operator inside any other reads back as the same tree" {
  leaves: List<Expr> = [:variable("a"), :variable("b"), :variable("c")]
  for outer in Operator.all {
    for inner in Operator.all {
      for position in 0..3 {
        var operands = copy leaves
        operands[position] = applied(inner, leaves)
        expr = applied(outer, operands)
        expect parser.parse_expression(expr_text(expr)) == expr
      }
    }
  }
}
