import ./checker
import ./hoist
import ./printer
import ./samples
import ./syntax { Expr }

fn live_after_each_call(source: Str) -> List<Text> {
  functions = checker.read_program(source).functions
  live = live_after_calls(functions)
  calls.in_block(functions[0].body).map(call => live[call.site].join(" "))
}

expect live_after_each_call(`fn f(a, b, c) { a = f(a, b, c); b = 1; [a, b, c] }`) == ["c"]

expect live_after_each_call(
  `fn f(a, b) { while a { x = f(a, b); if x { break } }; x = f(a, -b); x }`
) == ["a b", ""]

// Here b is only ever passed on.
expect live_after_each_call(
  `fn f(a, b) { while a { x = f(a, b); if x { break } }; x = f(a, b); x }`
) == ["a", ""]

expect live_after_each_call(`fn f(a, b) { if a { x = f(a, b); return x }; b }`) == [""]

// Only a break leads out of a `loop`.
expect live_after_each_call(`fn f(a) { x = f(1); loop { a = 2; break }; a }`) == [""]

// What is read first on some path through a block: the textbook's equations, with no graph.
// `needs` has what's known so far to be live at the start of each member.
type Model {
  parameters: Map<Text, List<Text>> = Map(),
  needs: Map<Text, Variables> = Map(),
  after_call: Map<Site, List<Text>> = Map(),
}

type Variables = Set<Text>

fn Model.read_by(self, expr: Expr) -> List<Text> {
  if expr is :call(call) and @parameters.get(call.callee) is some(parameters) {
    var names = List<Text>()
    for at, argument in call.arguments {
      is_idle =
        argument == :variable(parameters[at]) and not @needs[call.callee].has(parameters[at])
      if not is_idle { names.append(named_in(argument)) }
    }

    return names
  }

  named_in(expr)
}

fn Model.before(
  edit self,
  block: [Statement],
  after: Variables,
  at_top: Variables,
  at_exit: Variables,
) -> Variables {
  [statement, ..] = block else return after
  rest = @before(block[1..], after, at_top, at_exit)
  reads = Set.of(statement.expressions().flat_map(expr => @read_by(expr)))
  reads.union(match statement.action {
    :assign(targets, values) => {
      kept = rest.difference(Set.of(targets))
      if values is [:call(call)] and @parameters.has(call.callee) {
        @after_call[call.site] = kept.keys().sorted()
      }

      kept
    }
    :unpack(targets, _) => rest.difference(Set.of(targets))
    :evaluate(_) | :print(_) => rest
    :finish(_) => Variables()
    :leave => at_exit
    :again => at_top
    :branch(_, yes, no) =>
      @before(yes, rest, at_top, at_exit).union(@before(no, rest, at_top, at_exit))
    :repeat(condition, body) => {
      var top = if condition is none { Variables() } else { reads.union(rest) }
      for _ in 0..2 { top = @before(body, top, top, rest).union(top) }
      top
    }
  })
}

fn Model.at_start(edit self, member: Function) -> Variables {
  @before(member.body, Variables(), Variables(), Variables())
}

// Reads the names from the expression's text. Those that no `(` follows are variables.
fn named_in(expr: Expr) -> List<Text> {
  var text = printer.expr_text(expr).replace("(", "( ")
  for mark in [")", "[", "]", ",", "-"] { text = text.replace(mark, " ") }
  text.words().list().map(word => Text(word)).filter(word => {
    word[0].is_letter()
      and not word.ends_with("(")
      and word is not "if" | "else" | "and" | "or" | "not"
  })
}

test "the graph gives the same answers as the equations" (seed: Int) {
  for group in calls.groups(checker.read_program(samples.program(seed))) {
    members = hoist.hoisted(group)
    for member in members {
      var alone = Model {}
      expect live_at_start(member.body) == alone.at_start(member).keys().sorted()
    }

    var model = Model {
      parameters: Map.of(members, member => (member.name, member.parameters)),
      needs: Map.of(members, member => (member.name, Variables())),
    }

    // Each round finds another parameter that's needed, until there are no more.
    for _ in 0..=members.sum(member => member.parameters.size) {
      for member in members { model.needs[member.name] = model.at_start(member) }
    }

    expect live_after_calls(members) == model.after_call
  }
}
