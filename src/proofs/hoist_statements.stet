// Why a hoisted block does what its source does.
part of hoist

spec fn after_returning(run: Run, value: Expr) -> Run {
  if run.control is not :onward { return run }
  outcome = evaluate(value, run.world)
  Run { ..run, lines: run.lines + outcome.lines, control: :ended(outcome.ending) }
}

// Whether `after` does what `before` and then `return value` do.
spec fn returns_after(before: [Statement], value: Expr, after: [Statement]) -> Bool {
  every start: Run, turns: Int {
    spec a = after_returning(execute_all(before, start, turns), value)
    spec b = execute_all(after, start, turns)
    a.lines == b.lines and a.control == b.control and (a.control is :ended(_) or a.world == b.world)
  }
}

// Whether the second statement does what the first and then `return value` do.
spec fn absorbs(first: Action, value: Expr, second: Action) -> Bool {
  match (first, second) {
    (:assign([target], [assigned]), :finish(returned)) =>
      value == :variable(target) and returned == assigned
    (:branch(condition, yes, no), :branch(same, new_yes, new_no)) =>
      same == condition and returns_after(yes, value, new_yes) and returns_after(no, value, new_no)
    else => false
  }
}

// Each of the ways to end a block with a return.
spec fn has_return_added(before: [Statement], value: Expr, after: [Statement]) -> Bool {
  last = after.last() else return false
  earlier = after[..after.size - 1]
  (after == before and not running.may_fall_through(before))
    or (earlier == before and last.action == :finish(value))
    or (after.size == before.size
      and earlier == before[..before.size - 1]
      and absorbs(before[before.size - 1].action, value, last.action))
}

proof fn return_is_added(before: [Statement], value: Expr, after: [Statement]) {
  require has_return_added(before, value, after)
  claim returns_after(before, value, after)

  prove every start: Run, turns: Int {
    spec a = after_returning(execute_all(before, start, turns), value)
    spec b = execute_all(after, start, turns)
    a.lines == b.lines and a.control == b.control and (a.control is :ended(_) or a.world == b.world)
  } by {
    running.end_is_not_reached(before, start, turns)
    spec run = execute_all(after[..after.size - 1], start, turns)
    spec last = after[after.size - 1]
    prove execute_all(after, start, turns) == execute(last, run, turns)
    if last.action is :finish(returned) {
      prove execute(last, run, turns) == after_returning(run, returned)
    }

    if after.size == before.size and after[..after.size - 1] == before[..before.size - 1] {
      spec replaced = before[before.size - 1]
      prove execute_all(before, start, turns) == execute(replaced, run, turns)
      if replaced.action is :assign([target], [assigned]) {
        executes_assignment(replaced, target, assigned, run, turns)
      }
    }
  }
}

spec fn statement_fits(scope: Scope, statement: Statement) -> Bool {
  running.is_well_formed(statement) and running.statement_stays_in(scope, statement)
}

spec fn block_fits(scope: Scope, block: [Statement]) -> Bool {
  every statement in block { statement_fits(scope, statement) }
}

spec fn imitates(scope: Scope, block: [Statement], source: [Statement]) -> Bool {
  every start: Run, turns: Int {
    are_alike(scope, execute_all(block, start, turns), execute_all(source, start, turns))
  }
}

// Whether `after` does what `before` and then the statement do.
spec fn adds(scope: Scope, before: [Statement], statement: Statement, after: [Statement]) -> Bool {
  every start: Run, turns: Int {
    are_alike(
      scope,
      execute_all(after, start, turns),
      execute(statement, execute_all(before, start, turns), turns),
    )
  }
}

proof fn imitates_in_less(scope: Scope, larger: Scope, block: [Statement], source: [Statement]) {
  about grows(scope, larger), imitates(larger, block, source)
  claim if grows(scope, larger) and imitates(larger, block, source) {
    imitates(scope, block, source)
  }
}

proof fn one_more_is_imitated(
  scope: Scope,
  larger: Scope,
  done: [Statement],
  before: [Statement],
  statement: Statement,
  after: [Statement],
) {
  about imitates(scope, before, done), adds(larger, before, statement, after)
  spec applies = grows(scope, larger)
    and statement_fits(scope, statement)
    and imitates(scope, before, done)
    and adds(larger, before, statement, after)
  claim if applies { imitates(scope, after, done + [statement]) }

  if applies {
    prove every start: Run, turns: Int {
      are_alike(
        scope,
        execute_all(after, start, turns),
        execute_all(done + [statement], start, turns),
      )
    } by {
      executes_last(done, statement, start, turns)
      running.executes_alike(
        scope,
        statement,
        execute_all(before, start, turns),
        execute_all(done, start, turns),
        turns,
      )
    }
  }
}

proof fn assignment_is_added(
  scope: Scope,
  before: [Statement],
  statement: Statement,
  after: [Statement],
) {
  claim if statement.action is :assign([target], [value])
      and assigns(scope, before, target, value, after) {
    adds(scope, before, statement, after)
  }

  claim if statement.action is :evaluate(value)
      and assigns(scope, before, syntax.discard, value, after) {
    adds(scope, before, statement, after)
  }

  if statement.action is :assign([target], [value]) {
    prove every run: Run, turns: Int {
      execute(statement, run, turns) == after_assigning(run, target, value)
    } by {
      executes_assignment(statement, target, value, run, turns)
    }
  }
}

proof fn finish_is_added(
  scope: Scope,
  before: [Statement],
  statement: Statement,
  lifted: [Statement],
  returned: Expr,
  after: [Statement],
) {
  require returns_after(lifted, returned, after)
  claim if statement.action is :finish(value) and lifts(scope, before, value, lifted, returned) {
    adds(scope, before, statement, after)
  }
}

// Whether each turn of one loop is like a turn of the other.
spec fn turns_alike(
  scope: Scope,
  condition: Expr?,
  body: [Statement],
  source_condition: Expr?,
  source_body: [Statement],
) -> Bool {
  every run: Run, turns: Int {
    if run.control is :onward {
      are_alike(
        scope,
        execute_all(body, running.tested(condition, run), turns),
        execute_all(source_body, running.tested(source_condition, run), turns),
      )
    }
  }
}

proof fn test_moves_in(test: Statement, condition: Expr, body: [Statement]) {
  require test.action is :branch(:apply(:invert, [tested], _), [only], [])
    and tested == condition
    and only.action is :leave
  claim every run: Run, turns: Int {
    if run.control is :onward {
      execute_all([test] + body, run, turns)
        == execute_all(body, running.tested(condition, run), turns)
    }
  } by {
    executes_first(test, body, run, turns)
    meaning.value_of_operation(:invert, [condition], run.world)
    prove if run.control is :onward { execute(test, run, turns) == running.tested(condition, run) }
  }
}

proof fn executes_first(first: Statement, block: [Statement], run: Run, turns: Int) {
  decreases block.size
  claim execute_all([first] + block, run, turns)
    == execute_all(block, execute(first, run, turns), turns)

  if block.size > 0 { executes_first(first, block[..block.size - 1], run, turns) }
}

// Whether `action`, after `after`, stands for `source`, after `before`.
spec fn is_counterpart(
  scope: Scope,
  before: [Statement],
  source: Action,
  after: [Statement],
  action: Action,
) -> Bool {
  match (source, action) {
    (:assign(targets, values), :assign(same, rests)) =>
      same == targets and lifts_all(scope, before, values, after, rests)
    (:print(values), :print(rests)) => lifts_all(scope, before, values, after, rests)
    (:unpack(targets, value), :unpack(same, rest)) =>
      same == targets and lifts(scope, before, value, after, rest)
    (:branch(condition, yes, no), :branch(rest, new_yes, new_no)) => lifts(
      scope, before, condition, after, rest,
    )
      and imitates(scope, new_yes, yes)
      and imitates(scope, new_no, no)
    (:repeat(condition, body), :repeat(new_condition, new_body)) =>
      after == before and turns_alike(scope, new_condition, new_body, condition, body)
    else => after == before and action == source
  }
}

proof fn loops_alike(scope: Scope, source: Statement, last: Statement, a: Run, b: Run, turns: Int) {
  require statement_fits(scope, source), are_alike(scope, b, a)
  require source.action is :repeat(condition, body)
    and last.action is :repeat(new_condition, new_body)
    and turns_alike(scope, new_condition, new_body, condition, body)
  decreases turns
  claim are_alike(scope, execute(last, b, turns), execute(source, a, turns))

  if a.control is :onward
      and turns > 0
      and source.action is :repeat(condition, body)
      and last.action is :repeat(new_condition, new_body) {
    running.evaluates_alike(scope, running.input_of(source.action), b.world, a.world)
    running.all_execute_alike(
      scope,
      body,
      running.tested(condition, b),
      running.tested(condition, a),
      turns - 1,
    )
    spec next_a = execute_all(body, running.tested(condition, a), turns - 1)
    spec next_b = execute_all(new_body, running.tested(new_condition, b), turns - 1)
    prove are_alike(scope, next_b, next_a)
    if next_a.control is not :ended(_) {
      loops_alike(
        scope,
        source,
        last,
        Run { ..next_a, control: :onward },
        Run { ..next_b, control: :onward },
        turns - 1,
      )
    }
  }
}

proof fn counterpart_is_added(
  scope: Scope,
  before: [Statement],
  source: Statement,
  after: [Statement],
  last: Statement,
) {
  spec applies = statement_fits(scope, source)
    and is_counterpart(scope, before, source.action, after, last.action)
  claim if applies { adds(scope, before, source, after + [last]) }

  if applies {
    prove every start: Run, turns: Int {
      are_alike(
        scope,
        execute_all(after + [last], start, turns),
        execute(source, execute_all(before, start, turns), turns),
      )
    } by {
      spec a = execute_all(before, start, turns)
      spec b = execute_all(after, start, turns)
      if source.action is :repeat(_, _) {
        loops_alike(scope, source, last, a, b, turns)
      } else {
        acts_alike(scope, source, last, a, b, turns)
      }
    }
  }
}

proof fn acts_alike(scope: Scope, source: Statement, last: Statement, a: Run, b: Run, turns: Int) {
  spec whole = evaluate(running.input_of(source.action), a.world)
  spec rest = evaluate(running.input_of(last.action), b.world)

  require statement_fits(scope, source), splits(scope, a, whole, b, rest)
  require match (source.action, last.action) {
    (:assign(targets, _), :assign(same, _)) | (:unpack(targets, _), :unpack(same, _)) =>
      same == targets
    (:print(_), :print(_)) => true
    (:branch(_, yes, no), :branch(_, new_yes, new_no)) =>
      imitates(scope, new_yes, yes) and imitates(scope, new_no, no)
    (:repeat(_, _), _) => false
    else => last.action == source.action
  }

  claim are_alike(scope, execute(last, b, turns), execute(source, a, turns))

  if b.control is :onward {
    if source.action is :branch(_, yes, no) {
      running.all_execute_alike(scope, yes, b.after(rest), a.after(whole), turns)
      running.all_execute_alike(scope, no, b.after(rest), a.after(whole), turns)
    }

    if source.action is :assign(targets, _) | :unpack(targets, _)
        and whole.value() is some(:list(items)) {
      running.assigns_alike(scope, targets, items, b.world, a.world)
    }
  }
}
