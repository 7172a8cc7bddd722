// What statements mean, in plain mathematics. Only claims use this.
import ./meaning { Ending, Outcome, Thing, World, evaluate }
import ./syntax { Action, Expr, Statement, applied }

// A function's run so far. It has `ended` once it returns, fails or is found to run on.
pub spec data Run { lines: List<Thing>, control: Control, world: World }
pub spec type Control = onward | broke | continued | ended(Ending)

pub spec fn Run.after(self, outcome: Outcome) -> Run {
  control: Control = if outcome.ending is :gives(_) { :onward } else { :ended(outcome.ending) }
  Run { ..self, lines: @lines + outcome.lines, control }
}

// A loop that needs more than `turns` counts as running on, so claims are made for every number.
pub spec fn execute(statement: Statement, run: Run, turns: Int) -> Run {
  decreases (max(turns, 0), size_of(statement), 0)

  if run.control is not :onward { return run }
  if statement.action is :repeat(condition, body) {
    if turns <= 0 { return Run { ..run, control: :ended(:runs_on) } }
    turn = execute_all(body, tested(condition, run), turns - 1)
    return match turn.control {
      :onward | :continued => execute(statement, Run { ..turn, control: :onward }, turns - 1)
      :broke => Run { ..turn, control: :onward }
      :ended(_) => turn
    }
  }

  outcome = evaluate(input_of(statement.action), run.world)
  next = run.after(outcome)
  thing = outcome.value() else return next
  if statement.action is :branch(_, yes, no) {
    if thing.holds() { execute_all(yes, next, turns) } else { execute_all(no, next, turns) }
  } else {
    acted(statement.action, thing, next)
  }
}

pub spec fn execute_all(block: [Statement], run: Run, turns: Int) -> Run {
  decreases (max(turns, 0), block.sum(statement => size_of(statement)), block.size)
  claim run.control is :onward or result == run

  last = block.last() else return run
  execute(last, execute_all(block[..block.size - 1], run, turns), turns)
}

pub spec fn size_of(statement: Statement) -> Int {
  claim result >= 1

  match statement.action {
    :branch(_, yes, no) => 1 + yes.sum(inner => size_of(inner)) + no.sum(inner => size_of(inner))
    else => 1
  }
}

// The start of a loop's turn.
pub spec fn tested(condition: Expr?, run: Run) -> Run {
  expr = condition else return run
  outcome = evaluate(expr, run.world)
  next = run.after(outcome)
  if outcome.value() is some(thing) and not thing.holds() {
    Run { ..next, control: :broke }
  } else {
    next
  }
}

// What a statement evaluates before it acts.
pub spec fn input_of(action: Action) -> Expr {
  match action {
    :assign(_, values) | :print(values) => applied(:list, values)
    :unpack(_, value)
      | :evaluate(value)
      | :finish(value)
      | :branch(value, _, _)
      | :repeat(some(value), _) => value
    :repeat(none, _) | :leave | :again => applied(:list, [])
  }
}

// What a statement with no blocks does with the value of its input.
pub spec fn acted(action: Action, thing: Thing, run: Run) -> Run {
  match action {
    :assign(targets, _) | :unpack(targets, _) => if thing is :list(items)
        and items.size == targets.size {
      Run { ..run, world: assigned(run.world, targets, items) }
    } else {
      Run { ..run, control: :ended(:error) }
    }
    :print(_) => Run { ..run, lines: run.lines + [thing] }
    :finish(_) => Run { ..run, control: :ended(:gives(thing)) }
    :leave => Run { ..run, control: :broke }
    :again => Run { ..run, control: :continued }
    :evaluate(_) | :branch(_, _, _) | :repeat(_, _) => run
  }
}

pub spec fn assigned(world: World, targets: [Text], things: [Thing]) -> World {
  if targets.is_empty() or things.is_empty() { return world }
  assigned(world.set(targets[0], things[0]), targets[1..], things[1..])
}

pub spec fn reads(expr: Expr, name: Text) -> Bool {
  match expr {
    :number(_) => false
    :variable(other) => other == name
    :apply(_, operands, _) => any operand in operands { reads(operand, name) }
    :call(call) => any argument in call.arguments { reads(argument, name) }
  }
}

pub spec fn statement_reads(statement: Statement, name: Text) -> Bool {
  reads(input_of(statement.action), name) or match statement.action {
    :branch(_, yes, no) => (any inner in yes { statement_reads(inner, name) })
      or any inner in no { statement_reads(inner, name) }
    :repeat(_, body) => any inner in body { statement_reads(inner, name) }
    else => false
  }
}

pub spec fn is_well_formed(statement: Statement) -> Bool {
  meaning.is_well_formed(input_of(statement.action)) and match statement.action {
    :branch(_, yes, no) => (every inner in yes { is_well_formed(inner) })
      and every inner in no { is_well_formed(inner) }
    :repeat(_, body) => every inner in body { is_well_formed(inner) }
    else => true
  }
}

// The variables that matter. Nothing may read the target that throws its value away.
pub type Scope = Set<Text>

pub spec fn is_in(scope: Scope, name: Text) -> Bool { scope.has(name) and name != syntax.discard }

pub spec fn stays_in(scope: Scope, expr: Expr) -> Bool {
  every name: Text {
    if reads(expr, name) { is_in(scope, name) }
  }
}

pub spec fn statement_stays_in(scope: Scope, statement: Statement) -> Bool {
  every name: Text {
    if statement_reads(statement, name) { is_in(scope, name) }
  }
}

pub spec fn agree(scope: Scope, a: World, b: World) -> Bool {
  a.calls == b.calls and every name: Text {
    if is_in(scope, name) { a.get(name) == b.get(name) }
  }
}

// Whether only variables outside the scope could tell the two runs apart.
pub spec fn are_alike(scope: Scope, a: Run, b: Run) -> Bool {
  a.lines == b.lines
    and a.control == b.control
    and (a.control is :ended(_) or agree(scope, a.world, b.world))
}

pub proof fn evaluates_alike(scope: Scope, expr: Expr, a: World, b: World) {
  claim if stays_in(scope, expr) and agree(scope, a, b) { evaluate(expr, a) == evaluate(expr, b) }

  if stays_in(scope, expr) and agree(scope, a, b) {
    if expr is :apply(_, operands, _) {
      prove every operand in operands { evaluate(operand, a) == evaluate(operand, b) } by {
        evaluates_alike(scope, operand, a, b)
      }
    }

    if expr is :call(call) {
      prove every argument in call.arguments { evaluate(argument, a) == evaluate(argument, b) } by {
        evaluates_alike(scope, argument, a, b)
      }
    }
  }
}

pub proof fn assigns_alike(scope: Scope, targets: [Text], things: [Thing], a: World, b: World) {
  decreases targets.size
  claim if agree(scope, a, b) {
    agree(scope, assigned(a, targets, things), assigned(b, targets, things))
  }

  if targets.size > 0 and things.size > 0 {
    assigns_alike(
      scope,
      targets[1..],
      things[1..],
      a.set(targets[0], things[0]),
      b.set(targets[0], things[0]),
    )
  }
}

pub proof fn executes_alike(scope: Scope, statement: Statement, a: Run, b: Run, turns: Int) {
  require statement_stays_in(scope, statement), are_alike(scope, a, b)
  decreases (max(turns, 0), size_of(statement), 0)
  claim are_alike(scope, execute(statement, a, turns), execute(statement, b, turns))

  if a.control is :onward {
    evaluates_alike(scope, input_of(statement.action), a.world, b.world)
    spec outcome = evaluate(input_of(statement.action), a.world)
    if statement.action is :repeat(condition, body) and turns > 0 {
      all_execute_alike(scope, body, tested(condition, a), tested(condition, b), turns - 1)
      spec next_a = execute_all(body, tested(condition, a), turns - 1)
      spec next_b = execute_all(body, tested(condition, b), turns - 1)
      if next_a.control is not :ended(_) {
        executes_alike(
          scope,
          statement,
          Run { ..next_a, control: :onward },
          Run { ..next_b, control: :onward },
          turns - 1,
        )
      }
    }

    if statement.action is :branch(_, yes, no) {
      all_execute_alike(scope, yes, a.after(outcome), b.after(outcome), turns)
      all_execute_alike(scope, no, a.after(outcome), b.after(outcome), turns)
    }

    if statement.action is :assign(targets, _) | :unpack(targets, _)
        and outcome.value() is some(:list(items)) {
      assigns_alike(scope, targets, items, a.world, b.world)
    }
  }
}

pub proof fn all_execute_alike(scope: Scope, block: [Statement], a: Run, b: Run, turns: Int) {
  require every statement in block { statement_stays_in(scope, statement) }
  require are_alike(scope, a, b)
  decreases (max(turns, 0), block.sum(statement => size_of(statement)), block.size)
  claim are_alike(scope, execute_all(block, a, turns), execute_all(block, b, turns))

  if block.last() is some(last) {
    spec earlier = block[..block.size - 1]
    all_execute_alike(scope, earlier, a, b, turns)
    executes_alike(
      scope,
      last,
      execute_all(earlier, a, turns),
      execute_all(earlier, b, turns),
      turns,
    )
  }
}

pub spec fn may_fall_through(block: [Statement]) -> Bool {
  last = block.last() else return true
  match last.action {
    :finish(_) | :leave | :again => false
    :branch(_, yes, no) => may_fall_through(yes) or may_fall_through(no)
    :repeat(none, body) => any statement in body { may_break(statement) }
    else => true
  }
}

pub spec fn may_break(statement: Statement) -> Bool {
  match statement.action {
    :leave => true
    :branch(_, yes, no) => (any inner in yes { may_break(inner) })
      or any inner in no { may_break(inner) }
    else => false
  }
}

// No run gets to the end of a block that doesn't fall through.
pub proof fn end_is_not_reached(block: [Statement], run: Run, turns: Int) {
  claim may_fall_through(block) or execute_all(block, run, turns).control is not :onward

  if block.last() is some(last) {
    spec before = execute_all(block[..block.size - 1], run, turns)
    if last.action is :branch(condition, yes, no) {
      end_is_not_reached(yes, before.after(evaluate(condition, before.world)), turns)
      end_is_not_reached(no, before.after(evaluate(condition, before.world)), turns)
    }

    if last.action is :repeat(none, _) and before.control is :onward {
      loop_ends(last, before, turns)
    }
  }
}

// A loop passes on no break, and one with no way out only ends with the function.
proof fn loop_ends(statement: Statement, run: Run, turns: Int) {
  require run.control is :onward
  decreases (max(turns, 0), size_of(statement), 0)
  claim may_break(statement) or execute(statement, run, turns).control is not :broke
  claim if statement.action is :repeat(none, body)
      and every inner in body { not may_break(inner) } {
    execute(statement, run, turns).control is :ended(_)
  }

  if statement.action is :repeat(condition, body) and turns > 0 {
    spec turn = execute_all(body, tested(condition, run), turns - 1)
    none_breaks(body, tested(condition, run), turns - 1)
    loop_ends(statement, Run { ..turn, control: :onward }, turns - 1)
  }
}

proof fn none_breaks(block: [Statement], run: Run, turns: Int) {
  decreases (max(turns, 0), block.sum(statement => size_of(statement)), block.size)
  claim if run.control is not :broke and every statement in block { not may_break(statement) } {
    execute_all(block, run, turns).control is not :broke
  }

  if block.last() is some(last) {
    spec before = execute_all(block[..block.size - 1], run, turns)
    none_breaks(block[..block.size - 1], run, turns)
    if before.control is :onward { loop_ends(last, before, turns) }
  }
}

// What a call of a function with this body does, if its parameters are set in `world`.
pub spec fn outcome_of(body: [Statement], world: World, turns: Int) -> Outcome {
  end = execute_all(body, Run { lines: [], control: :onward, world }, turns)
  Outcome {
    lines: end.lines,
    ending: if end.control is :ended(ending) { ending } else { :gives(:integer(0)) },
  }
}

pub spec fn assigns_to(statement: Statement, name: Text) -> Bool {
  match statement.action {
    :assign(targets, _) | :unpack(targets, _) => targets.has(name)
    :branch(_, yes, no) => (any inner in yes { assigns_to(inner, name) })
      or any inner in no { assigns_to(inner, name) }
    :repeat(_, body) => any inner in body { assigns_to(inner, name) }
    else => false
  }
}

pub spec fn has_variable(function: syntax.Function, name: Text) -> Bool {
  name != syntax.discard
    and (function.parameters.has(name)
      or any statement in function.body { assigns_to(statement, name) })
}

// The part of the checker's rules that the claims need.
pub spec fn is_checked(function: syntax.Function) -> Bool {
  every statement in function.body {
    is_well_formed(statement) and every name: Text {
      if statement_reads(statement, name) { has_variable(function, name) }
    }
  }
}
