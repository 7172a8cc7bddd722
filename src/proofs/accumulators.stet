// Why work may be done on an accumulator before a call, in place of on the call's value after it.
part of accumulators

// What the operation's accumulator holds once it has taken the operation on, or none if that fails.
spec fn updated(variables: Map<Role, Text>, operation: Operation, world: World) -> Thing? {
  held = world.get(try variables.get(role_of(operation)))
  match operation {
    :add(e) => meaning.binary(:add, held, try times_product(variables, e, world))
    :subtract(e) => meaning.binary(:subtract, held, try times_product(variables, e, world))
    :multiply(e) => meaning.binary(:multiply, held, try value_of(e, world))
    :negate => meaning.unary(:negate, held)
    :cons(e) => meaning.binary(:cons, try value_of(e, world), held)
    :prepend(e) => meaning.binary(:reverse_onto, try value_of(e, world), held)
    :append(e) => meaning.binary(:append, try value_of(e, world), held)
  }
}

spec fn times_product(variables: Map<Role, Text>, e: Expr, world: World) -> Thing? {
  name = variables.get(:product) else return value_of(e, world)
  meaning.binary(:multiply, world.get(name), try value_of(e, world))
}

spec fn is_update(variables: Map<Role, Text>, operation: Operation, statement: Statement) -> Bool {
  statement.action is :assign([name], [value])
    and variables.get(role_of(operation)) == some(name)
    and every world: World {
      if are_ready(variables, world) and operation.is_quiet(world) {
        evaluate(value, world).lines.is_empty()
          and value_of(value, world)
            == if operation is :append(e)
                and integer_meets_empty_suffix(variables, value_of(e, world), world) {
                  value_of(e, world)
                } else {
                  updated(variables, operation, world)
                }
      }
    }
}

// The regrouping itself, for one operation.
proof fn regroups(variables: Map<Role, Text>, operation: Operation, world: World, r: Thing) {
  require are_distinct(variables), are_ready(variables, world), variables.has(role_of(operation))

  spec before = completed(variables, operation.done_to(r, world), world)
  claim if updated(variables, operation, world) is some(thing) {
    spec later = world.set(variables[role_of(operation)], thing)
    are_ready(variables, later) and completed(variables, r, later) == before
  } else {
    before is none and not operation.cannot_fail(world)
  } by {
    cases operation
  }
}

proof fn updates_add_up(
  variables: Map<Role, Text>,
  operations: [Operation],
  updates: [Statement],
  world: World,
  r: Thing,
) {
  require are_distinct(variables), are_ready(variables, world), updates.size == operations.size
  require every at, operation in operations {
    may_go_first(operation, variables, world) and is_update(variables, operation, updates[at])
  }

  decreases operations.size
  claim stand_in(variables, operations, updates, world, r)

  if operations.first() is some(outer) {
    spec inner = operations[1..]
    regroups(variables, outer, world, pending.all_done_to(inner, r, world) else r)
    if updated(variables, outer, world) is some(thing) {
      spec name = variables[role_of(outer)]
      spec next = world.set(name, thing)
      prove after(updates, world) == after(updates[1..], next)
      prove every expr: Expr {
        if ignores(expr, variables) { evaluate(expr, world) == evaluate(expr, next) }
      } by {
        meaning.unread_variable_is_ignored(expr, world, name, thing)
      }

      pending.same_work(inner, world, next, r)
      updates_add_up(variables, inner, updates[1..], next, r)
    }
  }
}

proof fn after_one_more(assignments: [Statement], last: Statement, world: World) {
  decreases assignments.size
  claim after(assignments + [last], world)
    == if after(assignments, world) is some(later) { after([last], later) } else { none }

  if assignments.first() is some(first)
      and first.action is :assign([name], [value])
      and value_of(value, world) is some(thing) {
    after_one_more(assignments[1..], last, world.set(name, thing))
  }
}

// Arithmetic gives an integer or fails, so it doesn't matter whether the flag was set before.
proof fn flag_follows(
  variables: Map<Role, Text>,
  operations: [Operation],
  updates: [Statement],
  world: World,
  r: Thing,
) {
  require are_distinct(variables), is_ready_to_set_flag(variables, operations, world, r)
  require variables.has(:waiting)
  require every operation in operations { may_go_first(operation, variables, world) }
  require stand_in(variables, operations, updates, world, r)

  spec flag = variables[:waiting]
  spec last = assignment(flag, integer(1))
  claim stand_in_and_set_flag(variables, operations, updates + [last], world, r)

  after_one_more(updates, last, world)
  pending.keeps_kind(operations, r, world)
  spec done = pending.all_done_to(operations, r, world)
  prove completed_if_flag_set(variables, done, world) == completed(variables, done, world)
  if after(updates, world) is some(later) {
    spec flagged = later.set(flag, :integer(1))
    prove completed(variables, r, flagged) == completed(variables, r, later)
    prove every expr: Expr {
      if ignores(expr, variables) { evaluate(expr, later) == evaluate(expr, flagged) }
    } by {
      meaning.unread_variable_is_ignored(expr, later, flag, :integer(1))
    }
  }
}
