// A slow and obvious interpreter, which says what a program means. It shares only the tree with
// the real machine.
import big { Integer }
import ./syntax { Expr, Operator, Program, Statement }

type Thing = integer(Integer) | list(List<Thing>)
type Variables = Map<Text, Thing>
type Control = onward | broke | continued | returned(Thing)
type Stuck {}

// The list items that a run writes out or puts in front, and those that it copies from other lists.
// As in Lisp, `++` and `reverse_onto` copy the left operand and share the right one.
// A search is the reads of `step` from one assignment or call to the next, so in a rewritten loop
// it's the tests that are made to reach a state, however those are laid out.
// The machine only estimates an integer's digits, to within 1%, so a run's steps are a range.
pub data Work {
  made: Int = 0,
  copied: Int = 0,
  longest_search: Int = 0,
  fewest_steps: Int = 0,
  most_steps: Int = 0,
}

fn Work.add_steps(edit self, count: Int) {
  @fewest_steps += count
  @most_steps += count
}

// A step for each digit that's read from a large integer, or item that's copied into a long list.
fn Work.add_steps_for(edit self, operator: Operator, things: [Thing]) {
  if operator is :append | :reverse_onto {
    if things is [:list(left), :list(right)] and left.size + right.size >= 10_000 {
      @add_steps(left.size)
    }
  } else if operator is not :list | :cons | :invert | :is_list {
    for thing in things {
      :integer(n) = thing else continue
      digits = n.abs().decimal().size
      if digits >= 10_000 { @most_steps += digits }
      if digits >= 10_100 { @fewest_steps += digits - digits / 100 }
    }
  }
}

type Model { program: Program, lines: List<Text> = [], work: Work = Work {}, search: Int = 0 }

// The lines that main prints, and then "=> " and its value, or "error".
pub fn transcript(program: Program) -> List<Text> {
  var model = Model { program }
  ending = ("=> " + model.call("main", []).text()) catch Stuck(_) { "error" }
  model.lines + [ending]
}

// Returns none if main fails.
pub fn work_of(program: Program) -> Work? {
  var model = Model { program }
  _ = model.call("main", []) catch Stuck(_) { return none }
  model.work
}

fn Thing.text(self) -> Text {
  match self {
    :integer(n) => n.decimal()
    :list(items) => "[{items.map(item => item.text()).join(", ")}]"
  }
}

fn bit(holds: Bool) -> Thing {
  :integer(Integer.from_int(if holds { 1 } else { 0 }))
}

fn Thing.holds(self) -> Bool { self != bit(false) and self != :list([]) }

fn Thing.number(self) -> Integer {
  if self is :integer(n) { n } else { fail Stuck {} }
}

fn Thing.items(self) -> List<Thing> {
  if self is :list(items) { items } else { fail Stuck {} }
}

fn Model.call(edit self, name: Str, arguments: [Thing]) -> Thing {
  function = @program.functions.first_where(each_function => each_function.name == name)
    else panic("checked")
  var variables = Variables()
  bind(edit variables, function.parameters, arguments)
  @search = 0
  @work.add_steps(1)
  if @block(function.body, edit variables) is :returned(thing) { thing } else { bit(false) }
}

fn bind(edit variables: Variables, names: [Text], things: [Thing]) {
  if names.size != things.size { fail Stuck {} }
  for index, name in names { variables[name] = things[index] }
}

fn Model.block(edit self, block: [Statement], edit variables: Variables) -> Control {
  for statement in block {
    match statement.action {
      :assign(targets, values) => {
        bind(edit variables, targets, @all(values, variables))
        @search = 0
      }
      :unpack(targets, value) => bind(edit variables, targets, @eval(value, variables).items())
      :evaluate(value) => _ = @eval(value, variables)
      :print(values) => @lines.push(@all(values, variables).map(thing => thing.text()).join(" "))
      :finish(value) => return :returned(@eval(value, variables))
      :leave => return :broke
      :again => return :continued
      :branch(condition, yes, no) => {
        control = @block(if @eval(condition, variables).holds() { yes } else { no }, edit variables)
        if control is not :onward { return control }
      }
      :repeat(condition, body) => loop {
        if condition is some(tested) and not @eval(tested, variables).holds() { break }
        @work.add_steps(1)
        control = @block(body, edit variables)
        if control is :broke { break }
        if control is :returned(_) { return control }
      }
    }
  }

  :onward
}

fn Model.all(edit self, values: [Expr], variables: Variables) -> List<Thing> {
  values.map(value => @eval(value, variables))
}

fn Model.eval(edit self, expr: Expr, variables: Variables) -> Thing {
  match expr {
    :number(n) => :integer(Integer.parse_decimal(n.decimal()) else panic("it has digits"))
    :variable(name) => {
      if name == "step" { @search += 1 }
      @work.longest_search = max(@work.longest_search, @search)
      variables[name]
    }
    :call(call) => @call(call.callee, @all(call.arguments, variables))
    :apply(:choose, [condition, yes, no], _) =>
      @eval(if @eval(condition, variables).holds() { yes } else { no }, variables)
    :apply(operator, [left, right], _) if operator is :either | :both => {
      first = @eval(left, variables)
      if first.holds() == (operator is :either) { first } else { @eval(right, variables) }
    }
    :apply(operator, operands, _) => {
      things = @all(operands, variables)
      @work.add_steps_for(operator, things)
      match operator {
        :list => @work.made += things.size
        :cons => @work.made += 1
        :append | :reverse_onto => @work.copied += things[0].items().size
        else => {}
      }

      operate(operator, things)
    }
  }
}

fn operate(operator: Operator, things: [Thing]) -> Thing {
  match (operator, things) {
    (:list, _) => :list(things)
    (:invert, [a]) => bit(not a.holds())
    (:is_list, [a]) => bit(a is :list(_))
    (:negate, [a]) => :integer(a.number().neg())
    (:head, [:list([first, ..])]) => first
    (:tail, [:list(items)]) if items.size > 0 => :list(items[1..])
    (:equal, [a, b]) => bit(a == b)
    (:unequal, [a, b]) => bit(a != b)
    (:less, [a, b]) => bit(a.number().compare(b.number()) < 0)
    (:at_most, [a, b]) => bit(a.number().compare(b.number()) <= 0)
    (:greater, [a, b]) => bit(a.number().compare(b.number()) > 0)
    (:at_least, [a, b]) => bit(a.number().compare(b.number()) >= 0)
    (:cons, [a, :list(items)]) => :list([a] + items)
    (:append | :reverse_onto, [:list([]), b]) => b
    (:append, [a, b]) => :list(a.items() + b.items())
    (:reverse_onto, [a, b]) => :list(a.items().reversed() + b.items())
    (:add, [a, b]) => :integer(a.number().add(b.number()))
    (:subtract, [a, b]) => :integer(a.number().sub(b.number()))
    (:multiply, [a, b]) => :integer(a.number().mul(b.number()))
    (:divide | :remainder, [a, b]) => {
      division = a.number().div_rem_truncated(b.number()) else fail Stuck {}
      :integer(if operator is :divide { division.quotient } else { division.remainder })
    }
    else => fail Stuck {}
  }
}
