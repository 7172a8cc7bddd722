// Why the operations that are found stand for the expression that they came from.
part of pending

// Whether the operations do what the operator does to its operand at `at`.
spec fn is_layer(outer: [Operation], operator: Operator, operands: [Expr], at: Int) -> Bool {
  match (operator, operands, outer) {
    (:negate, [_], [:negate]) => true
    (:add, [_, _], [:add(e)]) | (:multiply, [_, _], [:multiply(e)]) =>
      0 <= at <= 1 and e == operands[1 - at]
    (:subtract, [_, right], [:subtract(e)]) | (:append, [_, right], [:append(e)]) =>
      at == 0 and e == right
    (:subtract, [left, _], [:add(e), :negate])
      | (:cons, [left, _], [:cons(e)])
      | (:append, [left, _], [:prepend(e)]) => at == 1 and e == left
    else => false
  }
}

proof fn layers_add_up(
  outer: [Operation],
  inner: [Operation],
  operator: Operator,
  operands: List<Expr>,
  at: Int,
  target: Text,
  world: World,
  r: Thing,
) {
  require 0 <= at < operands.size, is_layer(outer, operator, operands, at)
  require syntax.times_read(applied(operator, operands), target) == 1,
    syntax.times_read(operands[at], target) == 1
  require stand_for(inner, evaluate(operands[at], world.set(target, r)), world, r)
  claim stand_for(
    outer + inner,
    evaluate(applied(operator, operands), world.set(target, r)),
    world,
    r,
  )

  spec later = world.set(target, r)
  meaning.value_of_operation(operator, operands, later)
  if operands.size == 2 {
    prove syntax.times_read(operands[1 - at], target) == 0
    meaning.unread_variable_is_ignored(operands[1 - at], world, target, r)
  }

  prove (outer + inner)[1..] == outer[1..] + inner
  if outer.size == 2 {
    prove (outer + inner)[1..][1..] == inner
  } else {
    prove (outer + inner)[1..] == inner
  }

  prove value_of(applied(operator, operands), later) == all_done_to(outer + inner, r, world) by {
    cases operator
  }
}

spec fn ignore(operations: [Operation], name: Text) -> Bool {
  every operation in operations {
    if operation.operand() is some(e) { syntax.times_read(e, name) == 0 }
  }
}

// `inner` stands for the leg that's taken first, and `outer` for the rest.
proof fn legs_add_up(outer: [Operation], inner: [Operation], route: [Leg], world: World, r: Thing) {
  require route.size > 0

  spec leg = route[route.size - 1]
  spec later = world.set(leg.variable, r)
  spec outcome = evaluate(leg.next, later)

  require ignore(outer, leg.variable), stand_for(inner, outcome, world, r)
  require if outcome.value() is some(thing) {
    stand_for(outer, routes.followed(route[..route.size - 1], thing, later), later, thing)
  }

  claim stand_for(outer + inner, routes.followed(route, r, world), world, r)

  prove every operation in outer {
    if operation.operand() is some(e) { evaluate(e, later) == evaluate(e, world) }
  } by {
    if operation.operand() is some(e) {
      meaning.unread_variable_is_ignored(e, world, leg.variable, r)
    }
  }

  same_work(outer, later, world, outcome.value() else r)
  done_in_turn(outer, inner, world, r)
}

proof fn done_in_turn(outer: [Operation], inner: [Operation], world: World, r: Thing) {
  decreases outer.size
  claim all_done_to(outer + inner, r, world)
    == if all_done_to(inner, r, world) is some(thing) {
      all_done_to(outer, thing, world)
    } else {
      none
    }

  if outer.size > 0 { done_in_turn(outer[1..], inner, world, r) }
}

pub proof fn same_work(operations: [Operation], a: World, b: World, r: Thing) {
  require every operation in operations {
    if operation.operand() is some(e) { evaluate(e, a) == evaluate(e, b) }
  }

  claim all_done_to(operations, r, a) == all_done_to(operations, r, b)
  claim every operation in operations {
    operation.is_quiet(a) == operation.is_quiet(b)
      and operation.cannot_fail(a) == operation.cannot_fail(b)
  }
}

pub proof fn keeps_kind(operations: [Operation], r: Thing, world: World) {
  require every operation in operations { not operation.appends_integer(world) }
  decreases operations.size
  claim if all_done_to(operations, r, world) is some(thing) {
    (thing is :integer(_)) == (r is :integer(_))
      and if has_arithmetic(operations) { r is :integer(_) }
  }

  if operations.size > 0 { keeps_kind(operations[1..], r, world) }
}

spec fn give_quietly(arguments: [Expr], world: World) -> Bool {
  spec outcome = meaning.evaluate_all(arguments, world)
  outcome.lines.is_empty() and outcome.value() is not none
}
