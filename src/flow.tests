import ./calls
import ./checker
import ./hoist
import ./printer
import ./samples

fn live_after_calls(source: Str) -> List<Text> {
  body = checker.read_program(source).functions[0].body
  live = live_variables(body)
  calls.in_block(body).map(call => live.after_call[call.site].join(" "))
}

expect live_after_calls(`fn f(a, b, c) { a = f(a, b, c); b = 1; [a, b, c] }`) == ["c"]

expect live_after_calls(`fn f(a, b) { while a { x = f(a, b); if x { break } }; x = f(a, b); x }`)
  == ["a b", ""]

expect live_after_calls(`fn f(a, b) { if a { x = f(a, b); return x }; b }`) == [""]

// What is read first on some path through a block: the textbook's equations, with no graph.
type Model { after_call: Map<Site, List<Text>> = Map() }
type Variables = Set<Text>

fn Model.before(
  edit self,
  block: [Statement],
  after: Variables,
  at_top: Variables,
  at_exit: Variables,
) -> Variables {
  [statement, ..] = block else return after
  rest = @before(block[1..], after, at_top, at_exit)
  reads = Set.of(statement.expressions().flat_map(expr => named_in(expr)))
  reads.union(match statement.action {
    :assign(targets, values) => {
      kept = rest.difference(Set.of(targets))
      if values is [:call(call)] { @after_call[call.site] = kept.keys().sorted() }
      kept
    }
    :unpack(targets, _) => rest.difference(Set.of(targets))
    :evaluate(_) | :print(_) => rest
    :finish(_) => Variables()
    :leave => at_exit
    :again => at_top
    :branch(_, yes, no) =>
      @before(yes, rest, at_top, at_exit).union(@before(no, rest, at_top, at_exit))
    :repeat(condition, body) => {
      var top = if condition is none { Variables() } else { reads.union(rest) }
      for _ in 0..2 { top = @before(body, top, top, rest).union(top) }
      top
    }
  })
}

// Reads the names from the expression's text. Those that no `(` follows are variables.
fn named_in(expr: Expr) -> List<Text> {
  var text = printer.expr_text(expr).replace("(", "( ")
  for mark in [")", "[", "]", ",", "-"] { text = text.replace(mark, " ") }
  text.words().list().map(word => Text(word)).filter(word => {
    word[0].is_letter()
      and not word.ends_with("(")
      and word is not "if" | "else" | "and" | "or" | "not"
  })
}

test "the graph gives the same answers as the equations" (seed: Int) {
  for group in calls.groups(checker.read_program(samples.program(seed))) {
    for function in hoist.hoisted(group) {
      var model = Model {}
      at_start = model.before(function.body, Variables(), Variables(), Variables()).keys().sorted()
      expect live_variables(function.body)
        == LiveVariables { at_start, after_call: model.after_call }
    }
  }
}
