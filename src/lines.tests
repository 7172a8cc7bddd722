// Follows each line number in an explanation or a comment back to the source.
import ./checker
import ./explanation
import ./layers
import ./lexer
import ./mazes
import ./runs { not_fitted }
import ./samples
import ./syntax { Operator, Program }
import ./tables
import ./translator

// The explanation, and then the rewrite with its comments.
fn told(source: Program, fit: Int?) -> Text {
  translation = translator.translate(source, fit)
  explanation.explain(source, translation) + translation.text
}

// Starts a new line almost wherever the language allows one, so that few things share a line.
fn spread(text: Str) -> Text {
  var out = "", open_brackets = 0
  for token in lexer.tokens(text) {
    if token.text == "}" { out.add("\n") }
    if token.text is "(" | "[" { open_brackets += 1 }
    if token.text is ")" | "]" { open_brackets -= 1 }
    is_infix = Operator.all.any(operator => {
      operator.form is :left | :right | :comparison and operator.spelling == token.text
    })

    breaks = open_brackets > 0 or is_infix or token.text is "=" | "\{" | ";" | "if" | "while"
    out.add(token.text + if breaks { "\n" } else { " " })
  }

  out
}

// Each `return`, each expression that a function ends with, and each function's closing brace.
fn return_lines(source: Program, lines: [Str]) -> Set<Int> {
  var found = Set<Int>()
  for at, function in source.functions {
    syntax.each_statement(function.body, statement => {
      if statement.action is :finish(_) { _ = found.add(statement.line) }
    })

    next = source.functions.get(at + 1)?.line else lines.size + 1
    brace = lines[..next - 1].find_last_where(line => line.contains("}")) else panic("it ends")
    _ = found.add(brace + 1)
  }

  found
}

fn expect_true_lines(text: Str, fit: Int?) {
  source = checker.read_program(text)
  lines = text.lines()
  returns = return_lines(source, lines)
  var wrong = List<Text>()
  for sentence in told(source, fit).lines() {
    (before, some(after)) = sentence.cut_text("line ") else continue
    if after == "is lost." { continue }
    number =
      after.words().first()?.trim_chars(ascii_set(".,:")).to_int() else panic("a number follows")
    there = lines[number - 1].words().list()
    is_true = if before.ends_with("a conditional at ") or before.ends_with("the if at ") {
      there.any(word => word is "if" | "and" | "or")
    } else if before.ends_with("the loop at ") {
      there.any(word => word is "while" | "loop")
    } else if before.ends_with("the list at ") {
      there.has("[")
    } else if before.ends_with("the one at ") {
      returns.has(number)
    } else if before.trim().strip_prefix("# Back from ") is some(callee) {
      there.has(callee.cut(',').0)
    } else {
      before.is_blank() and there.has(after.cut('(').0.cut_last(' ').1 else "")
    }

    if not is_true {
      wrong.push("{sentence.trim()} That line is: {there.join(" ")}")
    }
  }

  expect wrong == []
}

test "every line number points at the thing that it names" (seed: Int) {
  for text in [
    samples.program(seed),
    layers.program(seed),
    mazes.program(seed),
    tables.program(seed, 24),
  ] {
    for fit in [2, not_fitted] { expect_true_lines(spread(text), fit) }
  }
}

test "so does that of a return which is only implied" {
  expect_true_lines(spread(`fn f(n) { if n { return f(n - 1) ++ [n] } }`), not_fitted)
}

// In these, C is a call that's lifted. The conditional on the line that's marked has the others
// inside it, and gives the list its first item.
const nests: List<Text> = [
  "if # here\n (n\n and C) \{ 1 } else \{ C }",
  "if # here\n n \{ n\n or C } else\n \{ n\n and C }",
  "if # here\n n \{ 1 }\n else if n > 1 \{ C } else \{ 2 }",
  "n\n and C\n or # here\n C",
  "n\n or # here\n C\n or C",
  "(if n \{ C } else \{ 1 })\n and # here\n (if n \{ 1 } else \{ C })",
]

test "a conditional isn't given the line of one inside it" {
  (call, fit) = each(("f(n - 1)", not_fitted), ("f(n - 1)", 2), ("g(n)", 2))
  for nest in nests {
    text = """
      fn f(n) \{
        [
          {nest.replace("C", call)},
          f(0), g(0)
        ]
      }
      fn g(n) \{ h(n) } fn h(n) \{ n }
      """

    line =
      (text.lines().find_where(each_line => each_line.contains("# here")) else panic("marked")) + 1
    said = told(checker.read_program(text), fit)
    last_call = said.cut_text(": f(0)\n").1?.cut_text("\n  line ").0 else panic("it's explained")
    expect (nest, last_call.contains("conditional at line {line}.")) == (nest, true)
    expect (nest, said.contains("# After the if at line {line}.")) == (nest, true)
  }
}
