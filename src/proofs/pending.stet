// Why the operations that are found stand for the expression that they came from.
part of pending

// Whether the operations do what the operator does to its operand at `at`.
spec fn is_layer(outer: [Operation], operator: Operator, operands: [Expr], at: Int) -> Bool {
  match (operator, operands, outer) {
    (:negate, [_], [:negate]) => true
    (:add, [_, _], [:add(e)]) | (:multiply, [_, _], [:multiply(e)]) =>
      0 <= at <= 1 and e == operands[1 - at]
    (:subtract, [_, right], [:subtract(e)]) | (:append, [_, right], [:append(e)]) =>
      at == 0 and e == right
    (:subtract, [left, _], [:add(e), :negate])
      | (:cons, [left, _], [:cons(e)])
      | (:append, [left, _], [:prepend(e)]) => at == 1 and e == left
    else => false
  }
}

proof fn layers_add_up(
  outer: [Operation],
  inner: [Operation],
  operator: Operator,
  operands: List<Expr>,
  at: Int,
  target: Text,
  world: World,
  r: Thing,
) {
  require 0 <= at < operands.size, is_layer(outer, operator, operands, at)
  require syntax.times_read(:apply(operator, operands), target) == 1,
    syntax.times_read(operands[at], target) == 1
  require stand_for(inner, operands[at], target, world, r)
  claim stand_for(outer + inner, :apply(operator, operands), target, world, r)

  spec later = world.set(target, r)
  meaning.value_of_operation(operator, operands, later)
  if operands.size == 2 {
    prove syntax.times_read(operands[1 - at], target) == 0
    meaning.unread_variable_is_ignored(operands[1 - at], world, target, r)
  }

  prove (outer + inner)[1..] == outer[1..] + inner
  if outer.size == 2 {
    prove (outer + inner)[1..][1..] == inner
  } else {
    prove (outer + inner)[1..] == inner
  }

  prove value_of(:apply(operator, operands), later) == all_done_to(outer + inner, r, world) by {
    cases operator
  }
}

spec fn give_quietly(arguments: [Expr], world: World) -> Bool {
  spec outcome = meaning.evaluate_all(arguments, world)
  outcome.lines.is_empty() and outcome.value() is not none
}
