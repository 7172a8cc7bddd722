// The first pass over a group. It lifts each recursive call out of its expression, so that it's
// either `x = f(…)` or `return f(…)`, with no recursive call among its arguments. Everything is
// still evaluated in the same order, and every path through a function ends with a `return`.
import ./calls { Group }
import ./names { Names }
import ./syntax { Call, Expr, Function, Operator, Statement }

type Hoister { members: Set<Text>, names: Names, line: Int = 0 }

pub fn hoisted(group: Group) -> List<Function> {
  var hoister = Hoister {
    members: Set.of(group.names()),
    names: names.avoiding_variables_of(group.members),
  }

  group.members.map(member => {
    var body = hoister.block(member.body)
    hoister.add_return(edit body, syntax.integer(0), member.line)
    Function { ..member, body }
  })
}

fn Hoister.recurses(self, expr: Expr) -> Bool {
  calls.has_callee(expr, callee => @members.has(callee))
}

fn Hoister.block(edit self, block: [Statement]) -> List<Statement> {
  var out = List<Statement>()
  for statement in block { @statement(statement, edit out) }
  out
}

fn Hoister.statement(edit self, statement: Statement, edit out: List<Statement>) {
  line = statement.line
  @line = line
  action: syntax.Action = match statement.action {
    :assign([target], [value]) => return @assign(target, value, edit out)
    :evaluate(value) if @recurses(value) => return @assign(syntax.discard, value, edit out)
    :finish(value) => {
      returned = @expr(value, edit out)
      return @add_return(edit out, returned, line)
    }
    :assign(targets, values) => :assign(targets, @operands(values, edit out))
    :unpack(targets, value) => :unpack(targets, @expr(value, edit out))
    :print(values) => :print(@operands(values, edit out))
    :branch(condition, yes, no) => :branch(@expr(condition, edit out), @block(yes), @block(no))
    :repeat(some(condition), body) if @recurses(condition) => {
      test = Statement {
        line,
        action: :branch(:apply(:invert, [condition]), [Statement { line, action: :leave }], []),
      }

      :repeat(none, @block([test] + body))
    }
    :repeat(condition, body) => :repeat(condition, @block(body))
    :evaluate(_) | :leave | :again => statement.action
  }

  out.push(Statement { line, action })
}

// Ends each path that reaches the end of `out` with a return. It moves the return into the branches
// of an `if` that recurses, where it may show that a call is final, or can use an accumulator.
fn Hoister.add_return(self, edit out: List<Statement>, value: Expr, line: Int) {
  if not syntax.falls_through(out) { return }
  recurses = calls.in_block(out.last_items(1)).any(call => @members.has(call.callee))
  if recurses {
    edit action = out[out.size - 1].action
    if action is :assign([target], [call]) and value is :variable(name) and name == target {
      action = :finish(copy call)
      return
    }

    if edit action is :branch(_, yes, no) {
      @add_return(edit yes, value, line)
      @add_return(edit no, value, line)
      return
    }
  }

  out.push(Statement { line, action: :finish(copy value) })
}

fn Hoister.assign(edit self, target: Str, value: Expr, edit out: List<Statement>) {
  assigned = if value is :call(call) { @call(call, edit out) } else { @expr(value, edit out) }
  out.push(Statement { line: @line, action: :assign([target], [assigned]) })
}

// Adds the recursive calls to `out`, and returns what's left to evaluate after them.
fn Hoister.expr(edit self, expr: Expr, edit out: List<Statement>) -> Expr {
  if not @recurses(expr) { return expr }
  match expr {
    :number(_) | :variable(_) => expr
    :call(call) => {
      made = @call(call, edit out)
      if @members.has(call.callee) { @kept(made, edit out) } else { made }
    }
    :apply(operator, operands) => {
      if operator is :choose | :either | :both
          and operands[1..].any(operand => @recurses(operand)) {
        return @conditional(operator, operands, edit out)
      }

      :apply(operator, @operands(operands, edit out))
    }
  }
}

fn Hoister.call(edit self, call: Call, edit out: List<Statement>) -> Expr {
  :call(Call {
    callee: call.callee,
    arguments: @operands(call.arguments, edit out),
    site: call.site,
  })
}

// An operand that comes before a recursive call has to be evaluated before it too.
fn Hoister.operands(edit self, operands: [Expr], edit out: List<Statement>) -> List<Expr> {
  last_recursive = operands.find_last_where(operand => @recurses(operand)) else return copy operands
  var left = List<Expr>()
  for index, operand in operands {
    rest = @expr(operand, edit out)
    can_wait = index >= last_recursive or rest is :number(_) | :variable(_)
    left.push(if can_wait { rest } else { @kept(rest, edit out) })
  }

  left
}

fn Hoister.kept(edit self, take value: Expr, edit out: List<Statement>) -> Expr {
  name = @names.temporary()
  out.push(Statement { line: @line, action: :assign([name], [value]) })
  :variable(name)
}

// Turns an operator that may skip a recursive call into an `if`.
fn Hoister.conditional(
  edit self,
  operator: Operator,
  operands: [Expr],
  edit out: List<Statement>,
) -> Expr {
  name = @names.temporary()
  var yes = List<Statement>(), no = List<Statement>(), condition = Expr.variable(name)
  if operator is :choose {
    condition = @expr(operands[0], edit out)
    @assign(name, operands[1], edit yes)
    @assign(name, operands[2], edit no)
  } else {
    @assign(name, operands[0], edit out)
    if operator is :either { condition = :apply(:invert, [condition]) }
    @assign(name, operands[1], edit yes)
  }

  out.push(Statement { line: @line, action: :branch(condition, yes, no) })
  :variable(name)
}
