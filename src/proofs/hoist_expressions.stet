// Why lifting calls out of an expression changes nothing that a run can show. The statements that
// have been written so far are `before` or `after`, and `scope` has the names that were in use.
part of hoist

spec fn grows(scope: Scope, larger: Scope) -> Bool {
  every name in scope { larger.has(name) }
}

spec fn fits(scope: Scope, expr: Expr) -> Bool {
  meaning.is_well_formed(expr) and stays_in(scope, expr)
}

spec fn is_settled(scope: Scope, expr: Expr) -> Bool {
  expr is :number(_) | :variable(_) and stays_in(scope, expr)
}

// Whether going on from run `a` to run `b`, and then to the outcome `rest`, is the same as going
// from `a` straight to the outcome `whole`.
spec fn splits(scope: Scope, a: Run, whole: Outcome, b: Run, rest: Outcome) -> Bool {
  if a.control is not :onward { return b == a }
  if b.control is :onward {
    agree(scope, a.world, b.world)
      and b.lines + rest.lines == a.lines + whole.lines
      and rest.ending == whole.ending
  } else {
    b.control == :ended(whole.ending) and whole.value() is none and b.lines == a.lines + whole.lines
  }
}

// Whether `after` and then `rest` do what `before` and then `expr` do.
spec fn lifts(
  scope: Scope,
  before: [Statement],
  expr: Expr,
  after: [Statement],
  rest: Expr,
) -> Bool {
  every start: Run, turns: Int {
    spec a = execute_all(before, start, turns)
    spec b = execute_all(after, start, turns)
    splits(scope, a, evaluate(expr, a.world), b, evaluate(rest, b.world))
  }
}

spec fn lifts_all(
  scope: Scope,
  before: [Statement],
  exprs: [Expr],
  after: [Statement],
  rests: [Expr],
) -> Bool {
  every start: Run, turns: Int {
    spec a = execute_all(before, start, turns)
    spec b = execute_all(after, start, turns)
    splits(scope, a, evaluate_all(exprs, a.world), b, evaluate_all(rests, b.world))
  }
}

spec fn after_assigning(run: Run, target: Text, value: Expr) -> Run {
  if run.control is not :onward { return run }
  outcome = evaluate(value, run.world)
  thing = outcome.value() else return run.after(outcome)
  Run { ..run.after(outcome), world: run.world.set(target, thing) }
}

// Whether `after` does what `before` and then `target = value` do.
spec fn assigns(
  scope: Scope,
  before: [Statement],
  target: Text,
  value: Expr,
  after: [Statement],
) -> Bool {
  every start: Run, turns: Int {
    spec a = execute_all(before, start, turns)
    spec b = execute_all(after, start, turns)
    are_alike(scope, b, after_assigning(a, target, value))
      and if a.control is not :onward { b == a }
  }
}

proof fn executes_last(block: [Statement], last: Statement, run: Run, turns: Int) {
  claim execute_all(block + [last], run, turns)
    == execute(last, execute_all(block, run, turns), turns)
}

proof fn executes_assignment(
  statement: Statement,
  target: Text,
  value: Expr,
  run: Run,
  turns: Int,
) {
  require statement.action == :assign([target], [value])
  claim execute(statement, run, turns) == after_assigning(run, target, value)
}

proof fn assignment_follows(
  scope: Scope,
  before: [Statement],
  value: Expr,
  after: [Statement],
  rest: Expr,
  target: Text,
  line: Int,
) {
  spec last = Statement { line, action: :assign([target], [rest]) }
  claim if lifts(scope, before, value, after, rest) {
    assigns(scope, before, target, value, after + [last])
  }

  prove every start: Run, turns: Int {
    execute_all(after + [last], start, turns)
      == after_assigning(execute_all(after, start, turns), target, rest)
  } by {
    executes_assignment(last, target, rest, execute_all(after, start, turns), turns)
  }
}

proof fn keeping_lifts(scope: Scope, before: [Statement], value: Expr, name: Text) {
  require not scope.has(name)

  spec last = syntax.assignment(name, value)
  claim lifts(scope, before, value, before + [last], :variable(name))

  prove every start: Run, turns: Int {
    execute_all(before + [last], start, turns)
      == after_assigning(execute_all(before, start, turns), name, value)
  } by {
    executes_assignment(last, name, value, execute_all(before, start, turns), turns)
  }
}

proof fn assigns_in_less(
  scope: Scope,
  larger: Scope,
  before: [Statement],
  target: Text,
  value: Expr,
  after: [Statement],
) {
  about grows(scope, larger), assigns(larger, before, target, value, after)
  claim if grows(scope, larger) and assigns(larger, before, target, value, after) {
    assigns(scope, before, target, value, after)
  }
}

proof fn lifts_twice(
  scope: Scope,
  larger: Scope,
  before: [Statement],
  expr: Expr,
  middle: [Statement],
  inner: Expr,
  after: [Statement],
  rest: Expr,
) {
  about lifts(scope, before, expr, middle, inner), lifts(larger, middle, inner, after, rest)
  claim if grows(scope, larger)
      and lifts(scope, before, expr, middle, inner)
      and lifts(larger, middle, inner, after, rest) {
    lifts(scope, before, expr, after, rest)
  }
}

proof fn operation_lifts(
  scope: Scope,
  before: [Statement],
  operator: Operator,
  operands: List<Expr>,
  after: [Statement],
  rests: List<Expr>,
) {
  require operator is not :choose | :either | :both
  claim if lifts_all(scope, before, operands, after, rests) {
    lifts(scope, before, applied(operator, operands), after, applied(operator, rests))
  }
}

proof fn unaffected(scope: Scope, expr: Expr) {
  claim every a: World, b: World {
    if stays_in(scope, expr) and agree(scope, a, b) { evaluate(expr, a) == evaluate(expr, b) }
  } by {
    running.evaluates_alike(scope, expr, a, b)
  }
}

proof fn first_operand_lifts(
  scope: Scope,
  before: [Statement],
  operator: Operator,
  operands: List<Expr>,
  after: [Statement],
  first: Expr,
) {
  require operator is :choose | :either | :both, operands.size > 0
  claim if fits(scope, applied(operator, operands))
      and lifts(scope, before, operands[0], after, first) {
    lifts(
      scope,
      before,
      applied(operator, operands),
      after,
      applied(operator, operands.with_item_at(0, first)),
    )
  }

  if operands.size > 1 { unaffected(scope, operands[1]) }
  if operands.size > 2 { unaffected(scope, operands[2]) }
}

proof fn evaluates_last(exprs: [Expr], last: Expr) {
  claim every world: World {
    spec earlier = evaluate_all(exprs, world)
    spec outcome = evaluate(last, world)
    evaluate_all(exprs + [last], world)
      == if earlier.value() is some(things) {
        Outcome {
          lines: earlier.lines + outcome.lines,
          ending: if outcome.value() is some(thing) {
            :gives(:list(things.items() + [thing]))
          } else {
            outcome.ending
          },
        }
      } else {
        earlier
      }
  }
}

proof fn one_more_lifts(
  scope: Scope,
  larger: Scope,
  before: [Statement],
  done: [Expr],
  middle: [Statement],
  left: [Expr],
  operand: Expr,
  after: [Statement],
  rest: Expr,
) {
  about lifts_all(scope, before, done, middle, left), lifts(larger, middle, operand, after, rest)
  spec are_settled = every each in left { is_settled(larger, each) }
  claim if grows(scope, larger)
      and are_settled
      and stays_in(scope, operand)
      and lifts_all(scope, before, done, middle, left)
      and lifts(larger, middle, operand, after, rest) {
    lifts_all(scope, before, done + [operand], after, left + [rest])
  }

  prove every start: Run, turns: Int {
    spec a = execute_all(before, start, turns)
    spec b = execute_all(middle, start, turns)
    spec c = execute_all(after, start, turns)
    if grows(scope, larger)
        and are_settled
        and stays_in(scope, operand)
        and splits(scope, a, evaluate_all(done, a.world), b, evaluate_all(left, b.world))
        and splits(larger, b, evaluate(operand, b.world), c, evaluate(rest, c.world)) {
      splits(
        scope,
        a,
        evaluate_all(done + [operand], a.world),
        c,
        evaluate_all(left + [rest], c.world),
      )
    }
  } by {
    spec a = execute_all(before, start, turns)
    spec b = execute_all(middle, start, turns)
    spec c = execute_all(after, start, turns)
    evaluates_last(done, operand)
    evaluates_last(left, rest)
    running.evaluates_alike(scope, operand, a.world, b.world)
    meaning.evaluate_alike(left, b.world, c.world)
    prove if are_settled {
      evaluate_all(left, b.world).lines.is_empty()
        and evaluate_all(left, b.world).value() is not none
    }
  }
}

proof fn others_wait(
  scope: Scope,
  before: [Statement],
  done: [Expr],
  after: [Statement],
  left: [Expr],
  others: [Expr],
) {
  decreases others.size
  claim if lifts_all(scope, before, done, after, left)
      and every other in others { stays_in(scope, other) } {
    lifts_all(scope, before, done + others, after, left + others)
  }

  if others.last() is some(last) {
    spec earlier = others[..others.size - 1]
    others_wait(scope, before, done, after, left, earlier)
    evaluates_last(done + earlier, last)
    evaluates_last(left + earlier, last)
    unaffected(scope, last)
    prove done + others == (done + earlier) + [last]
    prove left + others == (left + earlier) + [last]
  }
}

// Whether going on from run `a` to run `b` has evaluated the items whose outcome is `whole`, and
// left them in `name`, last first.
spec fn has_gathered(scope: Scope, a: Run, whole: Outcome, b: Run, name: Text) -> Bool {
  if a.control is not :onward { return b == a }
  b.lines == a.lines + whole.lines
    and if whole.value() is some(things) {
      b.control is :onward
        and agree(scope, a.world, b.world)
        and b.world.get(name) == :list(things.items().reversed())
    } else {
      b.control == :ended(whole.ending)
    }
}

spec fn gathers(
  scope: Scope,
  before: [Statement],
  items: [Expr],
  after: [Statement],
  name: Text,
) -> Bool {
  every start: Run, turns: Int {
    spec a = execute_all(before, start, turns)
    has_gathered(scope, a, evaluate_all(items, a.world), execute_all(after, start, turns), name)
  }
}

proof fn gathering_starts(scope: Scope, before: [Statement], name: Text, line: Int) {
  require not scope.has(name)

  spec last = Statement { line, action: :assign([name], [applied(:list, [])]) }
  claim gathers(scope, before, [], before + [last], name)

  prove every start: Run, turns: Int {
    execute_all(before + [last], start, turns)
      == after_assigning(execute_all(before, start, turns), name, applied(:list, []))
  } by {
    executes_assignment(last, name, applied(:list, []), execute_all(before, start, turns), turns)
  }
}

proof fn one_more_is_gathered(
  scope: Scope,
  larger: Scope,
  before: [Statement],
  done: [Expr],
  middle: [Statement],
  item: Expr,
  after: [Statement],
  rest: Expr,
  name: Text,
  line: Int,
) {
  require grows(scope, larger), is_in(larger, name), not scope.has(name)

  spec longer = applied(:cons, [rest, :variable(name)])
  spec last = Statement { line, action: :assign([name], [longer]) }
  spec applies = stays_in(scope, item)
    and gathers(scope, before, done, middle, name)
    and lifts(larger, middle, item, after, rest)
  claim if applies { gathers(scope, before, done + [item], after + [last], name) }

  if applies {
    prove every start: Run, turns: Int {
      spec a = execute_all(before, start, turns)
      spec end = execute_all(after + [last], start, turns)
      has_gathered(scope, a, evaluate_all(done + [item], a.world), end, name)
    } by {
      spec c = execute_all(after, start, turns)
      executes_assignment(last, name, longer, c, turns)
      item_is_gathered(
        scope,
        larger,
        done,
        item,
        rest,
        name,
        execute_all(before, start, turns),
        execute_all(middle, start, turns),
        c,
      )
    }
  }
}

proof fn item_is_gathered(
  scope: Scope,
  larger: Scope,
  done: [Expr],
  item: Expr,
  rest: Expr,
  name: Text,
  a: Run,
  b: Run,
  c: Run,
) {
  require grows(scope, larger), is_in(larger, name), not scope.has(name), stays_in(scope, item)
  require has_gathered(scope, a, evaluate_all(done, a.world), b, name)
  require splits(larger, b, evaluate(item, b.world), c, evaluate(rest, c.world))

  spec longer = applied(:cons, [rest, :variable(name)])
  spec end = after_assigning(c, name, longer)
  claim has_gathered(scope, a, evaluate_all(done + [item], a.world), end, name)

  evaluates_last(done, item)
  running.evaluates_alike(scope, item, a.world, b.world)
  evaluates_last([rest], :variable(name))
  evaluates_last([], rest)
  meaning.value_of_operation(:cons, [rest, :variable(name)], c.world)
  prove evaluate(longer, c.world).lines == evaluate(rest, c.world).lines
  if evaluate_all(done, a.world).value() is some(things)
      and evaluate(item, a.world).value() is some(thing) {
    prove (things.items() + [thing]).reversed() == [thing] + things.items().reversed()
  }
}

proof fn gathering_lifts(
  scope: Scope,
  before: [Statement],
  items: [Expr],
  after: [Statement],
  name: Text,
) {
  spec turned = applied(:reverse_onto, [:variable(name), applied(:list, [])])
  claim if gathers(scope, before, items, after, name) {
    lifts(scope, before, applied(:list, items), after, turned)
  }
}

// A block that assigns the operand to the temporary leaves its value there.
proof fn block_gives(
  scope: Scope,
  larger: Scope,
  name: Text,
  operand: Expr,
  block: [Statement],
  earlier: World,
  run: Run,
  turns: Int,
) {
  require grows(scope, larger), is_in(larger, name), not scope.has(name), stays_in(scope, operand)
  require assigns(larger, [], name, operand, block),
    run.control is :onward,
    agree(scope, earlier, run.world)

  spec end = execute_all(block, run, turns)
  claim splits(
    scope,
    Run { ..run, world: earlier },
    evaluate(operand, earlier),
    end,
    evaluate(:variable(name), end.world),
  )

  running.evaluates_alike(scope, operand, earlier, run.world)
  prove are_alike(larger, end, after_assigning(run, name, operand))
}

proof fn choice_lifts(
  scope: Scope,
  larger: Scope,
  before: [Statement],
  operands: List<Expr>,
  name: Text,
  after: [Statement],
  last: Statement,
) {
  require grows(scope, larger), is_in(larger, name), not scope.has(name)
  claim if operands is [tested, first, second]
      and stays_in(scope, first)
      and stays_in(scope, second)
      and last.action is :branch(condition, yes, no)
      and lifts(larger, before, tested, after, condition)
      and assigns(larger, [], name, first, yes)
      and assigns(larger, [], name, second, no) {
    lifts(scope, before, applied(:choose, operands), after + [last], :variable(name))
  }

  if operands is [tested, first, second]
      and stays_in(scope, first)
      and stays_in(scope, second)
      and last.action is :branch(condition, yes, no)
      and lifts(larger, before, tested, after, condition)
      and assigns(larger, [], name, first, yes)
      and assigns(larger, [], name, second, no) {
    prove every start: Run, turns: Int {
      spec a = execute_all(before, start, turns)
      spec end = execute_all(after + [last], start, turns)
      splits(
        scope,
        a,
        evaluate(applied(:choose, operands), a.world),
        end,
        evaluate(:variable(name), end.world),
      )
    } by {
      executes_last(after, last, start, turns)
      spec a = execute_all(before, start, turns)
      spec b = execute_all(after, start, turns)
      spec outcome = evaluate(condition, b.world)
      prove splits(larger, a, evaluate(tested, a.world), b, outcome)
      if b.control is :onward and outcome.value() is some(thing) {
        if thing.holds() {
          block_gives(scope, larger, name, first, yes, a.world, b.after(outcome), turns)
        } else {
          block_gives(scope, larger, name, second, no, a.world, b.after(outcome), turns)
        }
      }
    }
  }
}

proof fn shortcut_lifts(
  scope: Scope,
  larger: Scope,
  before: [Statement],
  operator: Operator,
  operands: List<Expr>,
  name: Text,
  after: [Statement],
  last: Statement,
) {
  require grows(scope, larger), is_in(larger, name), not scope.has(name)

  spec wanted = if operator is :either {
    applied(:invert, [:variable(name)])
  } else {
    Expr.variable(name)
  }

  claim if operator is :either | :both
      and operands is [first, second]
      and stays_in(scope, second)
      and last.action is :branch(condition, yes, [])
      and condition == wanted
      and assigns(larger, before, name, first, after)
      and assigns(larger, [], name, second, yes) {
    lifts(scope, before, applied(operator, operands), after + [last], :variable(name))
  }

  if operator is :either | :both
      and operands is [first, second]
      and stays_in(scope, second)
      and last.action is :branch(condition, yes, [])
      and condition == wanted
      and assigns(larger, before, name, first, after)
      and assigns(larger, [], name, second, yes) {
    prove every start: Run, turns: Int {
      spec a = execute_all(before, start, turns)
      spec end = execute_all(after + [last], start, turns)
      splits(
        scope,
        a,
        evaluate(applied(operator, operands), a.world),
        end,
        evaluate(:variable(name), end.world),
      )
    } by {
      executes_last(after, last, start, turns)
      spec a = execute_all(before, start, turns)
      spec b = execute_all(after, start, turns)
      prove splits(scope, a, evaluate(first, a.world), b, evaluate(:variable(name), b.world))
      if b.control is :onward {
        spec outcome = evaluate(condition, b.world)
        meaning.value_of_operation(:invert, [:variable(name)], b.world)
        prove b.after(outcome) == b
        prove outcome.value() is some(thing)
          and thing.holds() == (b.world.get(name).holds() != (operator is :either))
        block_gives(scope, larger, name, second, yes, a.world, b, turns)
      }
    }
  }
}
