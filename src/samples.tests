// Writes random programs for the other tests. Each has a main, and ends: every function takes `n`,
// returns at once if it's 0, and passes on `n - 1`. Values mostly have the kind that their place
// needs, so most runs succeed. Some programs print and some fail, in all kinds of places.
import random { Rng }
import ./picking { pick }

type Sort = integer | list
type Signature { name: Text, parameters: List<Text>, result: Sort }

// Several of these are names that the translator would like for itself.
const integer_names: List<Text> = ["a", "b", "sum", "step", "t1", "result"]
const list_names: List<Text> = ["xs", "ys", "stack", "prefix"]

type Writer {
  rng: Rng,
  print_chance: F64,
  slip_chance: F64,  // of a value of the wrong kind, or an operation that may fail
  functions: List<Signature> = [],
  result: Sort = :integer,
  assigned: List<Text> = [],
  loop_depth: Int = 0,
}

pub fn program(seed: Int) -> Text {
  var rng = random.new(seed)
  print_chance = [0.0, 0.15][rng.below(2)]
  slip_chance = [0.0, 0.0, 0.03, 0.1][rng.below(4)]
  var writer = Writer { rng, print_chance, slip_chance }
  usual = writer.sort()
  for index in 0..=writer.rng.below(3) {
    var parameters = (integer_names + list_names).filter(_ => writer.rng.chance(0.2)) + ["n"]
    writer.rng.shuffle(edit parameters)
    result = if writer.rng.chance(0.85) { usual } else { writer.sort() }
    writer.functions.push(Signature { name: "f{index}", parameters, result })
  }

  var out = "fn say(x) \{ print x; x }\nfn same(x) \{ x }\n"
  for signature in copy writer.functions { out.add(writer.function(signature)) }
  writer.assigned = []
  calls = writer.functions.size
  out.add("fn main() \{\n")
  for n in 0..4 {
    out.add("  n = {n + 1}; print {writer.call(writer.functions[n % calls], 0)}\n")
  }

  out + "  {writer.call(writer.functions[0], 0)}\n}\n"
}

fn Writer.sort(edit self) -> Sort {
  if @rng.chance(0.6) { :integer } else { :list }
}

fn names_of(sort: Sort) -> List<Text> {
  if sort is :integer { integer_names } else { list_names }
}

fn Writer.function(edit self, signature: Signature) -> Text {
  @assigned = signature.parameters
  @result = signature.result
  guard = "if n <= 0 \{ return {@expr(@result, 0)} }"
  statements = @statements(2)
  last = if @rng.chance(0.95) { "return {@returned(3)}" } else { "" }
  "fn {signature.name}({signature.parameters.join(", ")}) \{\n{guard}\n{statements}{last}\n}\n"
}

fn Writer.statements(edit self, depth: Int) -> Text {
  var out = ""
  for _ in 0..@rng.below(4) { out.add("{@statement(depth)}\n") }
  out
}

fn Writer.block(edit self, depth: Int, may_jump: Bool) -> Text {
  outside = @assigned
  var out = @statements(depth)
  if may_jump and @rng.chance(0.5) {
    stays = @loop_depth > 0 and @rng.chance(0.6)
    out.add(if stays { pick(["break", "continue"], edit @rng) } else { "return {@returned(2)}" })
  }

  @assigned = outside
  "\{\n{out}\n}"
}

fn Writer.statement(edit self, depth: Int) -> Text {
  if @rng.chance(@print_chance) { return "print n, {@expr(@sort(), 1)}" }
  match @rng.below(if depth > 0 { 9 } else { 5 }) {
    0 => "({@expr(@sort(), 1)})"
    1 | 2 | 3 => {
      sort = @sort()
      value = @expr(sort, 2)
      "{@target(sort)} = {value}"
    }
    4 => {
      values = "{@expr(:integer, 1)}, {@expr(:list, 1)}"
      targets = "{@target(:integer)}, {@target(:list)}"
      if @rng.chance(0.5) { "{targets} = {values}" } else { "[{targets}] = [{values}]" }
    }
    5 | 6 => "if {@condition(1)} {@block(depth - 1, true)}"
    7 => {
      yes_may_jump = @rng.chance(0.5)
      "if {@condition(1)} {@block(depth - 1, yes_may_jump)} else {@block(depth - 1, not yes_may_jump)}"
    }
    else => {
      counter = "i{@loop_depth}"
      condition = "{counter} < 2 and {@condition(1)}"
      outside = @assigned
      @loop_depth += 1
      body =
        "{counter} = {counter} + 1; if {@condition(0)} {@block(depth - 1, true)}; {@statement(0)}"
      @loop_depth -= 1
      @assigned = outside
      if @rng.chance(0.5) { return "{counter} = 0; while {condition} \{ {body} }" }
      "{counter} = 0; loop \{ if not ({condition}) \{ break }; {body} }"
    }
  }
}

fn Writer.target(edit self, sort: Sort) -> Text {
  name = pick(names_of(sort), edit @rng)
  @assigned.push_unique(name)
  name
}

fn Writer.condition(edit self, depth: Int) -> Text {
  match @rng.below(4) {
    0 => "n % 2"
    1 => "{@expr(:list, depth)} {pick(["==", "!="], edit @rng)} []"
    else => "{@expr(:integer, depth)} {pick(["==", "!=", "<", "<=", ">", ">="], edit @rng)} {@rng.below(4)}"
  }
}

// Often a call with a few operations waiting for it, which is what an accumulator is for.
fn Writer.returned(edit self, depth: Int) -> Text {
  if depth == 0 or @rng.chance(0.3) { return @any_call(@result, 1) else @expr(@result, 0) }
  if @rng.chance(0.2) { return @expr(@result, depth) }
  @operation(@result, @returned(depth - 1), @rng.below(2))
}

// The other operand of `*` and `++` is small, so that no value explodes.
fn Writer.operation(edit self, sort: Sort, inner: Str, depth: Int) -> Text {
  choice = @rng.below(6)
  if sort is :list and choice < 3 { return "({@expr(:integer, depth)} :: {inner})" }
  if sort is :integer and choice == 0 { return "(-{inner})" }
  (operator, other) = if sort is :list {
    (
      "++",
      if @rng.chance(@slip_chance) {
        "n"
      } else {
        pick(["[]", "[n]", "same([n, 7])", "[{@expr(:integer, depth)}]"], edit @rng)
      },
    )
  } else if choice < 3 {
    (
      "*",
      if @rng.chance(@slip_chance) {
        "[]"
      } else {
        pick(["2", "n", "({@expr(:integer, depth)} % 5)"], edit @rng)
      },
    )
  } else {
    (if choice == 3 { "-" } else { "+" }, @expr(:integer, depth))
  }

  if @rng.chance(0.5) { "({inner} {operator} {other})" } else { "({other} {operator} {inner})" }
}

fn Writer.expr(edit self, wanted: Sort, depth: Int) -> Text {
  sort = if @rng.chance(@slip_chance) { @sort() } else { wanted }
  if depth == 0 { return @leaf(sort) }
  if @rng.chance(@print_chance) { return "say({@expr(sort, depth - 1)})" }
  if @rng.chance(@slip_chance) {
    if sort is :list { return "tail({@expr(:list, depth - 1)})" }
    return pick(
      ["head({@expr(:list, depth - 1)})", "(9 / {@expr(:integer, depth - 1)})"],
      edit @rng,
    )
  }

  match @rng.below(10) {
    0 | 1 => @any_call(sort, depth - 1) else @leaf(sort)
    2 => "(if {@condition(depth - 1)} \{ {@expr(sort, depth - 1)} } else \{ {@expr(sort, depth - 1)} })"
    3 => "({@expr(sort, depth - 1)} {pick(["and", "or"], edit @rng)} {@expr(sort, depth - 1)})"
    4 => if sort is :integer {
      "is_list({@expr(@sort(), depth - 1)})"
    } else {
      "reverse_onto({@expr(sort, depth - 1)}, [])"
    }
    5 | 6 => @operation(sort, @expr(sort, depth - 1), depth - 1)
    7 => "same({@leaf(sort)})"
    else => @leaf(sort)
  }
}

fn Writer.leaf(edit self, sort: Sort) -> Text {
  variables = names_of(sort).filter(name => @assigned.has(name))
  if not variables.is_empty() and @rng.chance(0.6) { return pick(variables, edit @rng) }
  if sort is :integer {
    pick(["0", "1", "3", "n"], edit @rng)
  } else {
    pick(["[]", "[n]", "[1, 2]"], edit @rng)
  }
}

fn Writer.any_call(edit self, sort: Sort, depth: Int) -> Text? {
  callee = try @rng.choice(@functions.filter(signature => signature.result == sort))
  @call(callee, depth)
}

fn Writer.call(edit self, callee: Signature, depth: Int) -> Text {
  arguments = callee.parameters.map(name => {
    if name == "n" { return "n - 1" }
    if @assigned.has(name) and @rng.chance(0.3) { return name }
    @expr(if list_names.has(name) { :list } else { :integer }, depth)
  })

  "{callee.name}({arguments.join(", ")})"
}

// Each way that an accumulator can take. R stands for what's waited for, and E for the other
// operand.
pub const pending_forms = [
  "R + E", "E + R", "R - E", "E - R", "R * E", "E * R", "-R", "E :: R", "E ++ R", "R ++ E",
]
