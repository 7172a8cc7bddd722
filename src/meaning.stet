// What the language means, in plain mathematics. Only claims use this.
import ./syntax { Expr, Operator, applied }

// A value, whatever its layout in memory.
pub spec type Thing = integer(Int) | list(List<Thing>)

pub spec fn Thing.items(self) -> [Thing] {
  if self is :list(items) { items } else { [] }
}

pub spec fn Thing.holds(self) -> Bool { self != :integer(0) and self != :list([]) }

spec fn bit(holds: Bool) -> Thing {
  :integer(if holds { 1 } else { 0 })
}

// What an operator gives for one operand, or none if it fails.
pub spec fn unary(operator: Operator, operand: Thing) -> Thing? {
  match (operator, operand) {
    (:invert, _) => bit(not operand.holds())
    (:is_list, _) => bit(operand is :list(_))
    (:negate, :integer(n)) => Thing.integer(-n)
    (:head, :list(items)) => items.first()
    (:tail, :list(items)) if items.size > 0 => Thing.list(items[1..])
    else => none
  }
}

// What an operator gives for two operands, or none if it fails.
pub spec fn binary(operator: Operator, left: Thing, right: Thing) -> Thing? {
  match (operator, left, right) {
    (:equal, _, _) => bit(left == right)
    (:unequal, _, _) => bit(left != right)
    (:cons, _, _) => onto([left], right)
    (:append, :list(items), _) => onto(items, right)
    (:reverse_onto, :list(items), _) => onto(items.reversed(), right)
    (:add, :integer(a), :integer(b)) => Thing.integer(a + b)
    (:subtract, :integer(a), :integer(b)) => Thing.integer(a - b)
    (:multiply, :integer(a), :integer(b)) => Thing.integer(a * b)
    (:divide, :integer(a), :integer(b)) if b != 0 => Thing.integer(a / b)
    (:remainder, :integer(a), :integer(b)) if b != 0 => Thing.integer(a % b)
    (:less, :integer(a), :integer(b)) => bit(a < b)
    (:at_most, :integer(a), :integer(b)) => bit(a <= b)
    (:greater, :integer(a), :integer(b)) => bit(a > b)
    (:at_least, :integer(a), :integer(b)) => bit(a >= b)
    else => none
  }
}

// Puts the items in front of `rest`, which has to be a list unless there are none.
pub spec fn onto(items: [Thing], rest: Thing) -> Thing? {
  if rest is :list(others) { return Thing.list(items + others) }
  if items.is_empty() { rest } else { none }
}

pub spec fn operate(operator: Operator, things: [Thing]) -> Thing? {
  if operator is :list { return Thing.list(things) }
  match things {
    [operand] => unary(operator, operand)
    [left, right] => binary(operator, left, right)
    else => none
  }
}

// The lines that were printed, each as a list of values, and how the evaluation ended.
pub spec data Outcome { lines: List<Thing> = [], ending: Ending }
pub spec type Ending = gives(Thing) | error | runs_on

pub spec fn Outcome.value(self) -> Thing? {
  if @ending is :gives(thing) { thing } else { none }
}

pub spec fn Outcome.is_quiet(self) -> Bool { @lines.is_empty() and @ending is not :runs_on }

spec fn silently(thing: Thing?) -> Outcome {
  Outcome { ending: if thing is some(given) { :gives(given) } else { :error } }
}

pub spec fn Outcome.then(self, next: Outcome) -> Outcome {
  Outcome { lines: @lines + next.lines, ending: next.ending }
}

// All that an expression depends on: the variables, and what each call would do. A function can
// only see its arguments, so a claim about every world holds whatever the functions' bodies are.
pub spec data World { variables: Variables, calls: Calls }
pub spec type Variables = unset | bound(name: Text, thing: Thing, earlier: Variables)
pub spec type Calls = no_more | entry(callee: Text, arguments: [Thing], Outcome, others: Calls)

// A checked program never reads a variable that has no value.
spec fn Variables.get(self, wanted: Text) -> Thing {
  :bound(name, thing, earlier) = self else return :integer(0)
  if name == wanted { thing } else { earlier.get(wanted) }
}

pub spec fn Calls.outcome(self, wanted: Text, given: [Thing]) -> Outcome {
  :entry(callee, arguments, outcome, others) = self else return silently(none)
  if callee == wanted and arguments == given { outcome } else { others.outcome(wanted, given) }
}

pub spec fn World.get(self, name: Text) -> Thing { @variables.get(name) }

pub spec fn World.set(self, name: Text, thing: Thing) -> World {
  World { ..self, variables: :bound(name, thing, @variables) }
}

pub spec fn evaluate(expr: Expr, world: World) -> Outcome {
  match expr {
    :number(number) => silently(Thing.integer(number.exact()))
    :variable(name) => silently(world.get(name))
    :call(call) => {
      arguments = evaluate_all(call.arguments, world)
      things = arguments.value() else return arguments
      arguments.then(world.calls.outcome(call.callee, things.items()))
    }
    :apply(:choose, [condition, yes, no], _) => {
      first = evaluate(condition, world)
      thing = first.value() else return first
      first.then(if thing.holds() { evaluate(yes, world) } else { evaluate(no, world) })
    }
    :apply(operator, [left, right], _) if operator is :either | :both => {
      first = evaluate(left, world)
      thing = first.value() else return first
      if thing.holds() == (operator is :either) {
        first
      } else {
        first.then(evaluate(right, world))
      }
    }
    :apply(operator, operands, _) => {
      all = evaluate_all(operands, world)
      things = all.value() else return all
      all.then(silently(operate(operator, things.items())))
    }
  }
}

// Goes from left to right, and gives a list of the values.
pub spec fn evaluate_all(exprs: [Expr], world: World) -> Outcome {
  claim if result.value() is some(things) {
    things is :list(items)
      and items.size == exprs.size
      and every at, expr in exprs { evaluate(expr, world).value() == some(items[at]) }
  } else {
    any expr in exprs { evaluate(expr, world).ending == result.ending }
  }

  claim result.lines.is_empty() or any expr in exprs { not evaluate(expr, world).lines.is_empty() }

  if exprs.is_empty() { return silently(Thing.list([])) }
  earlier = evaluate_all(exprs[..exprs.size - 1], world)
  things = earlier.value() else return earlier
  last = earlier.then(evaluate(exprs[exprs.size - 1], world))
  thing = last.value() else return last
  last.then(silently(Thing.list(things.items() + [thing])))
}

pub spec fn value_of(expr: Expr, world: World) -> Thing? { evaluate(expr, world).value() }

// The value of an operator that skips no operand follows from its operands' values.
pub proof fn value_of_operation(operator: Operator, operands: [Expr], world: World) {
  require operator is not :choose | :either | :both | :list

  spec whole = value_of(applied(operator, operands), world)
  claim if operands is [operand] {
    whole == if value_of(operand, world) is some(a) { unary(operator, a) } else { none }
  }

  claim if operands is [left, right] {
    whole
      == if value_of(left, world) is some(a) and value_of(right, world) is some(b) {
        binary(operator, a, b)
      } else {
        none
      }
  }
}

pub proof fn unread_variable_is_ignored(expr: Expr, world: World, name: Text, thing: Thing) {
  claim if syntax.times_read(expr, name) == 0 {
    evaluate(expr, world.set(name, thing)) == evaluate(expr, world)
  }

  if expr is :apply(_, operands, _) {
    prove every operand in operands {
      if syntax.times_read(operand, name) == 0 {
        evaluate(operand, world.set(name, thing)) == evaluate(operand, world)
      }
    } by {
      unread_variable_is_ignored(operand, world, name, thing)
    }

    evaluate_alike(operands, world.set(name, thing), world)
  }

  if expr is :call(call) {
    prove every operand in call.arguments {
      if syntax.times_read(operand, name) == 0 {
        evaluate(operand, world.set(name, thing)) == evaluate(operand, world)
      }
    } by {
      unread_variable_is_ignored(operand, world, name, thing)
    }

    evaluate_alike(call.arguments, world.set(name, thing), world)
  }
}

pub proof fn failure_ends_all(exprs: [Expr], count: Int, world: World) {
  require 0 <= count <= exprs.size
  decreases exprs.size
  claim if evaluate_all(exprs[..count], world).value() is none {
    evaluate_all(exprs, world) == evaluate_all(exprs[..count], world)
  }

  if count < exprs.size { failure_ends_all(exprs[..exprs.size - 1], count, world) }
}

pub proof fn evaluate_alike(exprs: [Expr], a: World, b: World) {
  claim if every expr in exprs { evaluate(expr, a) == evaluate(expr, b) } {
    evaluate_all(exprs, a) == evaluate_all(exprs, b)
  }
}

// Whether each operator has as many operands as it takes, as it does in a checked program.
pub spec fn is_well_formed(expr: Expr) -> Bool {
  match expr {
    :number(_) | :variable(_) => true
    :call(call) => every argument in call.arguments { is_well_formed(argument) }
    :apply(operator, operands, _) => (every operand in operands { is_well_formed(operand) })
      and match operator.form {
        :left | :right | :comparison => operands.size == 2
        :prefix => operands.size == 1
        :builtin(count) => operands.size == count
        :special => operator is :list or operands.size == 3
      }
  }
}
