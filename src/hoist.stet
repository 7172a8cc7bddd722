// The first pass over a group. It lifts each recursive call out of its expression, so that it's
// either `x = f(…)` or `return f(…)`, with no recursive call among its arguments. Everything is
// still evaluated in the same order, and every path through a function ends with a `return`.
// For the shared loop, it lifts the other calls that won't stay real in the same way.
part proofs/hoist_expressions, proofs/hoist_statements

import ./calls { Group }
import ./meaning { Outcome, World, evaluate, evaluate_all }
import ./names { Names, Reserved }
import ./running { Run, Scope, agree, are_alike, execute, execute_all, is_in, stays_in }
import ./syntax { Action, Call, Expr, Function, Operator, Statement, Temporaries, applied }

// A list that would need more temporaries than this is gathered in just one.
const max_list_temporaries = 16

type Hoister {
  callees: Set<Text>,
  copies_returns: Bool,
  names: Names,
  temporaries: Temporaries = Map(),  // of the function that's being hoisted
}
  claim every method { grows(old @names.taken, @names.taken) }

pub fn hoisted(group: Group, reserved: Reserved? = none) -> List<Function> {
  claim result.size == group.members.size
  claim every at, member in group.members {
    if running.is_checked(member) { does_the_same(result[at], member) }
  }

  with_calls_lifted(group.members, Set.of(group.names()), copies_returns: true, reserved)
}

// Lifts the calls of `callees`, which needn't be members.
pub fn with_calls_lifted(
  members: [Function],
  take callees: Set<Text>,
  copies_returns: Bool,
  reserved: Reserved?,
) -> List<Function> {
  claim result.size == members.size
  claim every at, member in members {
    if running.is_checked(member) { does_the_same(result[at], member) }
  }

  var hoister = Hoister {
    callees,
    copies_returns,
    names: names.avoiding_variables_of(members, reserved),
  }

  spec scope = hoister.names.taken
  var functions = List<Function>()
  for at, member in members {
    invariant grows(scope, hoister.names.taken) and functions.size == at

    // The names that are taken only grow, so each member is hoisted with all of its own among them.
    invariant every done in 0..at {
      if running.is_checked(members[done]) { does_the_same(functions[done], members[done]) }
    }

    functions.push(hoister.function(member))
  }

  functions
}

// Whatever its arguments are, and whatever the calls in it do, it prints the same lines and ends in
// the same way.
pub spec fn does_the_same(function: Function, source: Function) -> Bool {
  function.name == source.name
    and function.parameters == source.parameters
    and every world: World, turns: Int {
      running.outcome_of(function.body, world, turns)
        == running.outcome_of(source.body, world, turns)
    }
}

fn Hoister.function(edit self, member: Function) -> Function {
  claim if block_fits(old @names.taken, member.body) { does_the_same(result, member) }

  @temporaries = member.temporaries
  var body = @block(member.body)
  @add_return(edit body, syntax.integer(0), member.last_line)
  Function { ..member, body, temporaries: replace(edit @temporaries, Map()) }
}

fn Hoister.must_lift(self, expr: Expr) -> Bool {
  calls.has_callee(expr, callee => @callees.has(callee))
}

fn Hoister.block(edit self, block: [Statement]) -> List<Statement> {
  claim if block_fits(old @names.taken, block) { imitates(old @names.taken, result, block) }

  var out = List<Statement>()
  for at, statement in block {
    invariant grows(old @names.taken, @names.taken)
    invariant if block_fits(old @names.taken, block) {
      imitates(old @names.taken, out, block[..at])
    }

    @statement(statement, edit out)
    prove block[..at + 1] == block[..at] + [statement]
  }

  out
}

fn Hoister.statement(edit self, statement: Statement, edit out: List<Statement>) {
  claim if statement_fits(old @names.taken, statement) {
    adds(old @names.taken, old out, statement, out)
  }

  line = statement.line
  action: Action = match statement.action {
    :assign([target], [value]) => {
      @assign(target, value, line, edit out)
      proof assignment_is_added(old @names.taken, old out, statement, out)
      return
    }
    :evaluate(value) if @must_lift(value) => {
      @assign(syntax.discard, value, line, edit out)
      proof assignment_is_added(old @names.taken, old out, statement, out)
      return
    }
    :finish(value) => {
      returned = @expr(value, edit out)
      spec lifted = out
      @add_return(edit out, returned, line)
      proof finish_is_added(old @names.taken, old out, statement, lifted, returned, out)
      return
    }
    :assign(targets, values) => :assign(targets, @operands(values, edit out))
    :unpack(targets, value) => :unpack(targets, @expr(value, edit out))
    :print(values) => :print(@operands(values, edit out))
    :branch(condition, yes, no) => :branch(@expr(condition, edit out), @block(yes), @block(no))
    :repeat(some(condition), body) if @must_lift(condition) => {
      test = Statement {
        line,
        action: :branch(applied(:invert, [condition]), [Statement { line, action: :leave }], []),
      }

      proof test_moves_in(test, condition, body)
      :repeat(none, @block([test] + body))
    }
    :repeat(condition, body) => :repeat(condition, @block(body))
    :evaluate(_) | :leave | :again => statement.action
  }

  prove if statement_fits(old @names.taken, statement) {
    is_counterpart(old @names.taken, old out, statement.action, out, action)
  }

  proof counterpart_is_added(old @names.taken, old out, statement, out, Statement { line, action })
  out.push(Statement { line, action })
}

// Ends each path that reaches the end of `out` with a return. It may copy the return into the
// branches of an `if` with lifted calls, so that they needn't meet again in a state of their own.
fn Hoister.add_return(self, edit out: List<Statement>, value: Expr, line: Int) {
  claim returns_after(old out, value, out) by { return_is_added(old out, value, out) }

  if not syntax.falls_through(out) { return }
  has_lifted = calls.in_block(out.last_items(1)).any(call => @callees.has(call.callee))
  if has_lifted {
    edit action = out[out.size - 1].action
    if action is :assign([target], [call]) and value is :variable(name) and name == target {
      action = :finish(copy call)
      return
    }

    if @copies_returns and edit action is :branch(_, yes, no) {
      @add_return(edit yes, value, line)
      @add_return(edit no, value, line)
      return
    }
  }

  out.push(Statement { line, action: :finish(copy value) })
}

fn Hoister.assign(edit self, target: Str, value: Expr, line: Int, edit out: List<Statement>) {
  claim if fits(old @names.taken, value) { assigns(old @names.taken, old out, target, value, out) }

  assigned = if value is :call(call) { @call(call, edit out) } else { @expr(value, edit out) }
  proof assignment_follows(old @names.taken, old out, value, out, assigned, target, line)
  out.push(Statement { line, action: :assign([target], [assigned]) })
}

// Adds the lifted calls to `out`, and returns what's left to evaluate after them.
fn Hoister.expr(edit self, expr: Expr, edit out: List<Statement>) -> Expr {
  claim if fits(old @names.taken, expr) {
    lifts(old @names.taken, old out, expr, out, result) and stays_in(@names.taken, result)
  }

  if not @must_lift(expr) { return expr }
  match expr {
    :number(_) | :variable(_) => expr
    :call(call) => {
      made = @call(call, edit out)
      if @callees.has(call.callee) { @kept(made, edit out) } else { made }
    }
    :apply(operator, operands, line) if operator is :choose | :either | :both => {
      if operands[1..].any(operand => @must_lift(operand)) {
        return @conditional(operator, operands, line, edit out)
      }

      first = @expr(operands[0], edit out)
      proof first_operand_lifts(old @names.taken, old out, operator, operands, out, first)
      :apply(operator, [first] + operands[1..], line)
    }
    :apply(:list, items, line) if @temporaries_for(items) > max_list_temporaries =>
      @gathered(items, line, edit out)
    :apply(operator, operands, line) => {
      left = @operands(operands, edit out)
      proof operation_lifts(old @names.taken, old out, operator, operands, out, left)
      :apply(operator, left, line)
    }
  }
}

fn Hoister.call(edit self, call: Call, edit out: List<Statement>) -> Expr {
  claim if fits(old @names.taken, :call(call)) {
    lifts(old @names.taken, old out, :call(call), out, result) and stays_in(@names.taken, result)
  }

  arguments = @operands(call.arguments, edit out)
  :call(Call { callee: call.callee, arguments, site: call.site })
}

// An operand that comes before a lifted call has to be evaluated before it too.
fn Hoister.operands(edit self, operands: [Expr], edit out: List<Statement>) -> List<Expr> {
  claim if every operand in operands { fits(old @names.taken, operand) } {
    lifts_all(old @names.taken, old out, operands, out, result)
      and every operand in result { stays_in(@names.taken, operand) }
  }

  last_lifted = operands.find_last_where(operand => @must_lift(operand)) else return copy operands
  var left = List<Expr>()
  for index, operand in operands[..last_lifted] {
    invariant grows(old @names.taken, @names.taken)
    invariant if every each in operands { fits(old @names.taken, each) } {
      lifts_all(old @names.taken, old out, operands[..index], out, left)
        and every each in left { is_settled(@names.taken, each) }
    }

    left.push(@settled(operand, edit out))
    prove operands[..index + 1] == operands[..index] + [operand]
  }

  left.push(@expr(operands[last_lifted], edit out))
  others = operands[last_lifted + 1..]
  prove operands == operands[..last_lifted] + [operands[last_lifted]] + others
  proof others_wait(
    old @names.taken,
    old out,
    operands[..last_lifted] + [operands[last_lifted]],
    out,
    left,
    others,
  )
  left + others
}

// How many of the operands would each wait in a temporary of its own.
fn Hoister.temporaries_for(self, operands: [Expr]) -> Int {
  last_lifted = operands.find_last_where(operand => @must_lift(operand)) else return 0
  operands[..last_lifted + 1].count(operand => operand is not :number(_) | :variable(_))
}

// Puts each item in front of those before it, so a later call's frame saves one variable for them
// all. What's left is to turn them round.
fn Hoister.gathered(edit self, items: [Expr], line: Int, edit out: List<Statement>) -> Expr {
  claim if every item in items { fits(old @names.taken, item) } {
    lifts(old @names.taken, old out, applied(:list, items), out, result)
      and stays_in(@names.taken, result)
  }

  name = @names.temporary()
  @temporaries[name] = :gathered_list(line)
  proof gathering_starts(old @names.taken, out, name, line)
  out.push(Statement { line, action: :assign([name], [applied(:list, [])]) })
  for at, item in items {
    invariant if every each in items { fits(old @names.taken, each) } {
      gathers(old @names.taken, old out, items[..at], out, name)
    }

    spec scope = @names.taken
    spec before = out
    rest = @expr(item, edit out)
    proof one_more_is_gathered(
      old @names.taken,
      scope,
      old out,
      items[..at],
      before,
      item,
      out,
      rest,
      name,
      line,
    )
    out.push(Statement { line, action: :assign([name], [applied(:cons, [rest, :variable(name)])]) })
    prove items[..at + 1] == items[..at] + [item]
  }

  proof gathering_lifts(old @names.taken, old out, items, out, name)
  applied(:reverse_onto, [:variable(name), applied(:list, [])])
}

// Leaves only a number or a variable, which can't print or fail, to evaluate later.
fn Hoister.settled(edit self, operand: Expr, edit out: List<Statement>) -> Expr {
  claim if fits(old @names.taken, operand) {
    lifts(old @names.taken, old out, operand, out, result) and is_settled(@names.taken, result)
  }

  rest = @expr(operand, edit out)
  if rest is :number(_) | :variable(_) { rest } else { @kept(rest, edit out) }
}

fn Hoister.kept(edit self, take value: Expr, edit out: List<Statement>) -> Expr {
  claim lifts(old @names.taken, old out, value, out, result)
  claim is_settled(@names.taken, result)

  name = @names.temporary()
  @temporaries[name] = :value
  proof keeping_lifts(old @names.taken, out, value, name)
  out.push(syntax.assignment(name, value))
  :variable(name)
}

// Turns an operator that may skip a lifted call into an `if`. That gets the operator's line, for
// the loop's comments.
fn Hoister.conditional(
  edit self,
  operator: Operator,
  operands: [Expr],
  line: Int,
  edit out: List<Statement>,
) -> Expr {
  claim if operator is :choose | :either | :both
      and fits(old @names.taken, applied(operator, operands)) {
    lifts(old @names.taken, old out, applied(operator, operands), out, result)
      and stays_in(@names.taken, result)
  }

  name = @names.temporary()
  @temporaries[name] = :conditional(line)
  spec scope = @names.taken
  var yes = List<Statement>(), no = List<Statement>(), condition = Expr.variable(name)
  if operator is :choose {
    condition = @expr(operands[0], edit out)
    @assign(name, operands[1], line, edit yes)
    @assign(name, operands[2], line, edit no)
    proof choice_lifts(old @names.taken, scope, old out, operands, name, out, Statement {
      line,
      action: :branch(condition, yes, no),
    })
  } else {
    @assign(name, operands[0], line, edit out)
    if operator is :either { condition = applied(:invert, [condition]) }
    @assign(name, operands[1], line, edit yes)
    proof shortcut_lifts(
      old @names.taken,
      scope,
      old out,
      operator,
      operands,
      name,
      out,
      Statement { line, action: :branch(condition, yes, no) },
    )
  }

  out.push(Statement { line, action: :branch(condition, yes, no) })
  :variable(name)
}
