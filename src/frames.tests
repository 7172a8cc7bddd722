// Follows each saved variable through the printed program, to see that it's there for a reason.
// This knows only how a rewritten loop looks, and shares nothing with the analysis that fills
// frames.
import ./checker
import ./layers
import ./mazes
import ./parser
import ./printer
import ./runs { not_fitted }
import ./samples
import ./sums
import ./syntax { Expr, Function, Statement }
import ./translator

// `states` has the body of each `if step == N`, without the line that unpacks a frame.
type Loop { step: Text, stack: Text, states: List<List<Statement>>, unpacked: Map<Int, List<Text>> }

// The variable that's set to `[[N]]` just before the function's loop, or none if it saves no
// frames.
pub fn stack_variable(function: Function) -> Text? {
  [.., setup, last] = function.body else return none
  if last.action is not :repeat(none, _) { return none }
  :assign([stack], [:apply(:list, [:apply(:list, [:number(_)], _)], _)]) =
    setup.action else return none
  stack
}

fn loop_of(function: Function) -> Loop? {
  stack = try stack_variable(function)
  some(:repeat(_, turn)) = function.body.last()?.action else panic("a stack comes before a loop")
  states = states_in(turn)
  :branch(:apply(:equal, [:variable(step), _], _), _, _) =
    states[0].action else panic("it has states")
  var found = Loop { step, stack, states: [], unpacked: Map() }
  for number, state in states {
    :branch(_, body, []) = state.action else panic("a state is an if")
    if body.first()?.action is some(:unpack(names, top))
        and printer.expr_text(top) == "head({stack})" {
      found.unpacked[number] = copy names[1..]
      found.states.push(copy body[1..])
    } else {
      found.states.push(body)
    }
  }

  found
}

// A large loop has its states inside `if step < N` blocks.
fn states_in(block: [Statement]) -> List<Statement> {
  block.flat_map(statement => {
    if statement.action is :branch(:apply(:less, _, _), lower, []) {
      states_in(lower)
    } else {
      [statement]
    }
  })
}

data Frame { resume: Int, saved: List<Text> }

fn Loop.frame_pushed_by(self, statement: Statement) -> Frame? {
  :assign([target], [:apply(:cons, [:apply(:list, items, _), _], _)]) =
    statement.action else return none
  if target != @stack { return none }
  :number(:small(resume)) = items[0] else panic("a frame starts with a state")
  Frame { resume, saved: items[1..].map(item => printer.expr_text(item)) }
}

// How a path can leave a statement with the variable's value still in place.
type Exit = onward | broke | continued
type Search { name: Text, reached: List<Int>, is_read: Bool = false }

// Whether some path from the state reads the variable before it's overwritten or the call returns.
// Saving it again only counts if it's read once that frame is resumed.
fn Loop.may_read(self, name: Str, start: Int) -> Bool {
  var search = Search { name, reached: [start] }, done = 0
  while done < search.reached.size {
    // A path that runs off the end of a state, or continues, comes back to its start.
    _ = @follow(@states[search.reached[done]], edit search)
    done += 1
  }

  search.is_read
}

fn Loop.follow(self, block: [Statement], edit search: Search) -> List<Exit> {
  [statement, ..] = block else return [:onward]
  exits = @follow_one(statement, edit search)
  if not exits.has(:onward) { return exits }
  Set.of(exits.filter(exit => exit is not :onward) + @follow(block[1..], edit search)).keys()
}

fn Loop.follow_one(self, statement: Statement, edit search: Search) -> List<Exit> {
  if @frame_pushed_by(statement) is some(frame) {
    search.reached.push_unique(frame.resume)
    return [:onward]
  }

  if statement.expressions().any(expr => mentions(expr, search.name)) { search.is_read = true }
  match statement.action {
    :assign([target], [value]) if target == @step => {
      if value is :number(:small(state)) { search.reached.push_unique(state) }
      []
    }
    :assign(targets, _) | :unpack(targets, _) => if targets.has(search.name) {
      []
    } else {
      [:onward]
    }
    :evaluate(_) | :print(_) => [:onward]
    :finish(_) => []
    :leave => [:broke]
    :again => [:continued]
    :branch(_, yes, no) => @follow(yes, edit search) + @follow(no, edit search)
    :repeat(condition, body) => if @follow(body, edit search).has(:broke) or condition is not none {
      [:onward]
    } else {
      []
    }
  }
}

fn mentions(expr: Expr, name: Str) -> Bool {
  match expr {
    :number(_) => false
    :variable(other) => other == name
    :apply(_, operands, _) => operands.any(operand => mentions(operand, name))
    :call(call) => call.arguments.any(argument => mentions(argument, name))
  }
}

// Each frame in the printed rewrite, as in "n sum". A variable that's never read has a "?" after
// it.
fn frames_in(source: Str, fit: Int? = none) -> List<Text> {
  translation = translator.translate(checker.read_program(source), fit)
  loop_names = translation.groups.map(group => group.loop_name()) + ["shared_loop"]
  parser.parse(translation.text).functions
    .filter(function => loop_names.has(function.name))
    .flat_map(function => frames_of(function))
}

fn frames_of(function: Function) -> List<Text> {
  found = loop_of(function) else return []
  var frames = List<Text>()
  syntax.each_statement(function.body, statement => {
    if found.frame_pushed_by(statement) is some(frame) {
      expect (found.unpacked.get(frame.resume) else []) == frame.saved
      frames.push(
        frame.saved
          .map(name => if found.may_read(name, frame.resume) { name } else { "{name}?" })
          .join(" ")
      )
    }
  })

  frames
}

test "the search tells a read from a write, and from saving a variable again" {
  text = """
    fn f(a, b, c, d) \{
      stack = [[2]]
      loop \{
        if step == 0 \{ print d; stack = [1, a, b, c, d] :: stack; a, b, c = 1, 2, 3 }
        if step == 1 \{ [_, a, b, c, d] = head(stack); a = 0; while a \{ print b }; step = 0 }
        if step == 2 \{ return c }
      }
    }
    """

  expect frames_of(parser.parse(text).functions[0]) == ["a? b c? d"]
}

test "a variable that's only ever passed on isn't saved" {
  expect frames_in(`fn g(n, k) { if n <= 0 { return 0 }; print g(n - 1, 1); g(n - 1, k) }`) == ["n"]
  expect frames_in(`fn g(n, k) { if n <= 0 { return k }; print g(n - 1, 1); g(n - 1, k) }`)
    == ["k n"]

  // Here b overwrites k without reading it, and there it hands k to c, which does read it.
  expect frames_in(`fn a(k) { print a(1); b(k) } fn b(k) { a(2) }`) == [""]
  expect frames_in(`fn a(k) { print a(1); b(k) } fn b(k) { c(k) } fn c(k) { a(-k) }`) == ["k"]
}

test "the printed program may read each variable that a frame holds" (seed: Int) {
  for offset in 0..5 {
    for source in [samples.program(seed +% offset), mazes.program(seed +% offset)] {
      expect (source, frames_in(source).filter(frame => frame.contains("?"))) == (source, [])
    }
  }
}

test "a large group's frames hold only what the printed program may read" (seed: Int) {
  source = mazes.program(seed, max_functions: 20)
  expect (source, frames_in(source).filter(frame => frame.contains("?"))) == (source, [])
}

test "the shared loop's frames hold only what it may read" (seed: Int) {
  source = layers.program(seed)
  for fit in 2..=4 {
    expect (source, frames_in(source, fit).filter(frame => frame.contains("?"))) == (source, [])
  }
}

test "a frame holds a sum's flag only if it may be read" (seed: Int) {
  expect frames_in(`fn f(n, x) { if n { f(0, x) + f(n - 1, x) } else { x } }`) == ["n sum"]
  expect frames_in(`fn f(n, x) { if n == 1 { return -f(0, x) }; if n { f(0, x) }; x }`)
    == ["product waiting"]
  source = sums.program(seed)
  for fit in [2, not_fitted] {
    expect (source, frames_in(source, fit).filter(frame => frame.contains("?"))) == (source, [])
  }
}

test "the shared loop saves a parameter only if one of its functions changes it" {
  callers = `fn a(k, n, dead) { print b(k, 1), k, n } fn b(k, dead) { c(k, 2) }`
  expect frames_in("{callers} fn c(k, m) \{ m }", 2) == [""]
  expect frames_in("{callers} fn c(k, n) \{ n }", 2) == ["n"]
}

test "the random programs save many frames for that search to follow" {
  expect List
      .filled_by(40, seed => frames_in(samples.program(seed)).count(frame => frame != ""))
      .sum()
    > 50
}
