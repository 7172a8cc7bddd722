import ./printer

fn mistake_in(text: Str) -> Text {
  _ = parse(text) catch mistake { return "{mistake.line}: {mistake.message}" }
  "none"
}

test "operators bind as usual" {
  (text, grouped) = each(
    ("a - b - c", "(a - b) - c"),
    ("a + b * -c % d", "a + ((b * (-c)) % d)"),
    ("a + 1 :: b ++ c", "(a + 1) :: (b ++ c)"),
    ("not a == b or c and d", "(not (a == b)) or (c and d)"),
    ("a +\n  b", "a + b"),
    (
      "if a \{ b } else if c \{ d } else \{ e } + 1",
      "(if a \{ b } else \{ (if c \{ d } else \{ e }) }) + 1",
    ),
  )

  expect parse_expression(text) == parse_expression(grouped)
}

test "an expression by itself may have a line end after it, but nothing more" {
  end = each("\n", "\r\n", "\r")
  expect parse_expression("f(1){end}") == parse_expression("f(1)")
  expect parse_expression("f(1){end}+ 2") fails Mistake { line: 2, .. }
}

test "an operation has the line of its operator" {
  expect parse_expression("[\na\nor\nif\nb \{ c } else \{ -\nd }]") is :apply(
    :list,
    [:apply(:either, [_, :apply(:choose, [_, _, :apply(:negate, _, 5)], 4)], 3)],
    1,
  )
}

test "a function returns the expression that it ends with" {
  expect parse(`fn f(n) { n; if n { 1 } else if 2 { 3 } }`)
    == parse(`fn f(n) { n; if n { return 1 } else { if 2 { return 3 } } }`)
}

// The program in its one layout, or none if it's refused.
fn read_as(text: Str) -> Text? {
  printer.program_text(parse(text) catch _ { return none })
}

// In these, E is the expression that's broken.
const places: List<Text> = [
  "E",
  "x = E; x",
  "x, y = 1, E",
  "[x] = E",
  "print E",
  "return E",
  "x = 1; E",
  "x = if a \{ 1 } else \{ 2 } * E",
  "x = if a \{ E } else \{ 2 }",
  "if E \{ 1 }",
  "if a \{ 1 } else \{ E }",
  "while a \{ E }",
  "loop \{ if a \{ x = E } }",
  "[1, E]",
  "f(E)",
]

test "a line that's broken beside any operator is refused, or means what it did" {
  place = each(places)
  for operator in Operator.all.filter(operator => operator.form is :left | :right | :comparison) {
    for right in [" b", "\tb", "  (b)", " -b", " f(b) + 1"] {
      whole = read_as("fn f(a) \{ {place.replace("E", "a {operator.spelling}{right}")} }")
      expect whole is not none
      for gap in ["\n", "\r\n  ", "\r\t", " # why\n\n"] {
        for broken in ["a{gap}{operator.spelling}{right}", "a {operator.spelling}{gap}{right}"] {
          text = "fn f(a) \{ {place.replace("E", broken)} }"
          expect (text, (read_as(text) else whole)) == (text, whole)
        }
      }
    }
  }
}

test "a minus sign and a blank can't start a line, unless they start a block too" {
  for body in ["a\n- b", "a;\n\t-\tb", "if a \{ 1 }\n- b", "loop \{ a\n- b }", "a\n- \nb"] {
    expect mistake_in("fn f() \{\n{body} }") == "3: {stray_minus}"
  }

  for body in ["- b", ";\n- b", "a; - b", "a\n-b", "a\n-\nb", "a\n-#\nb", "a; if a \{\n- b }"] {
    expect (body, mistake_in("fn f() \{\n{body} }")) == (body, "none")
  }
}

test "a list at the start of a statement may be a pattern or a value" {
  expect parse(`fn f(a) { [a, b] = a; [a, b] }`).functions[0].body
      .map(statement => statement.action)
    is [:unpack(_, _), :finish(:apply(:list, _, _))]
}

test "a mistake is reported with its line" {
  expect mistake_in("f") == "1: expected 'fn', but found 'f'"
  expect mistake_in("fn f() \{\n  x = 1 2\n}")
    == "2: expected the end of the statement, but found '2'"
  expect mistake_in("fn f() \{\n  1\nfn g() \{}") == "3: expected '}', but found 'fn'"
  expect mistake_in(`fn f(if) {}`) == "1: expected a name, but found 'if'"
  expect mistake_in(`fn f() { 12ab }`) == "1: expected a number, but found '12ab'"
  expect mistake_in(`fn f() { [1 2] }`) == "1: expected ',' or ']', but found '2'"
  expect mistake_in(`fn f() { 1 +`) == "1: expected an expression, but found the end of the text"
  expect mistake_in(`fn f() { x = if 1 { 2 } }`) == "1: expected 'else', but found '}'"
  expect mistake_in(`fn f() { 1 < 2 < 3 }`) == "1: comparisons don't chain, so join them with 'and'"
}

test "a tree that's too deep is refused, however it's written" {
  body = each(
    "(".repeat(5000),
    "1" + " + 1".repeat(5000),
    "1 :: ".repeat(5000),
    "loop \{".repeat(5000),
    "(".repeat(100) + "1" + (" + 1".repeat(100) + ")").repeat(100),
  )

  expect mistake_in("fn f() \{ {body} }") == "1: {too_deep}"
}
