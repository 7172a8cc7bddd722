// The middle pass over a group. It gives every member the same extra parameters, which stand for
// the work that's waiting for it. Where a member returned r, it now returns one of these:
//
//   sum + product * r
//   reverse_onto(prefix, r ++ suffix)
//
// A call whose pending work goes into those parameters becomes a final call. Any other starts its
// callee with empty ones. A group gets only the accumulators that it uses.
import ./names
import ./pending { Decision, Operation }
import ./syntax { Call, Expr, Function, Site, Statement, assignment, integer }

type Role = sum | product | prefix | suffix

// `starts` has each new parameter and its empty value, and `updates` what replaced pending work.
pub data Accumulated {
  members: List<Function>,
  starts: Map<Text, Expr>,
  updates: Map<Site, List<Statement>>,
}

type Rewriter {
  members: Set<Text>,
  decisions: read Map<Site, Decision>,
  variables: Map<Role, Text>,
  updates: Map<Site, List<Statement>> = Map(),
}

pub fn introduced(members: [Function], decisions: Map<Site, Decision>) -> Accumulated {
  var used = Set<Role>()
  for _, decision in decisions {
    if decision is :accumulate(plan) {
      used.extend(plan.operations.map(operation => role_of(operation)))
    }
  }

  var free = names.avoiding_variables_of(members)
  var variables = Map<Role, Text>()
  var starts = Map<Text, Expr>()
  for role in Role.all {
    if not used.has(role) { continue }
    variables[role] = free.fresh(role.name)
    starts[variables[role]] = role.empty()
  }

  var rewriter = Rewriter {
    members: Set.of(members.map(member => member.name)),
    decisions,
    variables,
  }

  rewritten = members.map(member => Function {
    ..member,
    parameters: member.parameters + starts.keys(),
    body: rewriter.block(member.body),
  })

  Accumulated { members: rewritten, starts, updates: rewriter.updates }
}

fn role_of(operation: Operation) -> Role {
  match operation {
    :add(_) | :subtract(_) => :sum
    :multiply(_) | :negate => :product
    :cons(_) | :prepend(_) => :prefix
    :append(_) => :suffix
  }
}

fn Role.empty(self) -> Expr {
  match self {
    :sum => integer(0)
    :product => integer(1)
    :prefix | :suffix => :apply(:list, [])
  }
}

fn Rewriter.block(edit self, block: [Statement]) -> List<Statement> {
  var out = List<Statement>()
  for statement in block {
    action: syntax.Action = match statement.action {
      :assign([target], [:call(call)]) if @members.has(call.callee) => {
        if @decisions[call.site] is :accumulate(plan) {
          // All that follows is the return that did the pending work.
          @updates[call.site] = plan.operations.map(operation => @update(operation))
          return out + @updates[call.site] + [Statement { ..statement, action: @final_call(call) }]
        }

        :assign([target], [with_arguments(call, @variables.map((role, _) => role.empty()))])
      }
      :finish(:call(call)) if @members.has(call.callee) => @final_call(call)
      :finish(value) => :finish(@answer(value))
      :branch(condition, yes, no) => :branch(condition, @block(yes), @block(no))
      :repeat(condition, body) => :repeat(condition, @block(body))
      else => statement.action
    }

    out.push(Statement { action, line: statement.line })
  }

  out
}

fn Rewriter.final_call(self, call: Call) -> syntax.Action {
  :finish(with_arguments(call, @variables.map((_, name) => Expr.variable(name))))
}

fn with_arguments(call: Call, extra: List<Expr>) -> Expr {
  :call(Call { ..call, arguments: call.arguments + extra })
}

fn Rewriter.update(self, operation: Operation) -> Statement {
  name = @variables[role_of(operation)]
  before = Expr.variable(name)
  assignment(name, match operation {
    :add(operand) => :apply(:add, [before, @scaled(operand)])
    :subtract(operand) => :apply(:subtract, [before, @scaled(operand)])
    :multiply(operand) => :apply(:multiply, [before, operand])
    :negate => :apply(:negate, [before])
    :cons(operand) => :apply(:cons, [operand, before])
    :prepend(operand) => :apply(:reverse_onto, [operand, before])
    :append(operand) => :apply(:append, [operand, before])
  })
}

// What a member returns in place of `value`.
fn Rewriter.answer(self, value: Expr) -> Expr {
  var answer = @scaled(value)
  if @variables.get(:sum) is some(sum) {
    answer = if answer == integer(0) {
      :variable(sum)
    } else {
      :apply(:add, [:variable(sum), answer])
    }
  }

  if @variables.get(:suffix) is some(suffix) {
    answer = if answer is :apply(:list, []) {
      :variable(suffix)
    } else {
      :apply(:append, [answer, :variable(suffix)])
    }
  }

  if @variables.get(:prefix) is some(prefix) {
    answer = :apply(:reverse_onto, [:variable(prefix), answer])
  }

  answer
}

fn Rewriter.scaled(self, value: Expr) -> Expr {
  product = @variables.get(:product) else return value
  if value == integer(0) { return value }
  if value == integer(1) {
    :variable(product)
  } else {
    :apply(:multiply, [:variable(product), value])
  }
}
