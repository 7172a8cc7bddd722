// The middle pass over a group. It gives every member the same extra parameters, which stand for
// the work that's waiting for it. Where a member returned r, it now returns one of these:
//
//   sum + product * r
//   reverse_onto(prefix, r ++ suffix)
//
// A call whose pending work goes into those parameters becomes a final call. Any other starts its
// callee with empty ones. A group gets only the accumulators that it uses.
//
// Where arithmetic may meet a list, a flag says whether any is waiting. The sum can't say that,
// since `0 + r` has to fail on a list, and a plain r mustn't:
//
//   if waiting { sum + product * r } else { r }
part proofs/accumulators

import ./choices { Choice }
import ./meaning { Thing, World, evaluate, value_of }
import ./names
import ./pending { Decision, Operation, Plan }
import ./syntax { Call, Expr, Function, Site, Statement, applied, assignment, integer }

type Role = sum | product | prefix | suffix | waiting

// `starts` has each new parameter and its empty value, and `choices` each call of a member.
pub data Accumulated {
  members: List<Function>,
  starts: Map<Text, Expr>,
  choices: Map<Site, Choice>,
}

type Rewriter {
  members: Set<Text>,
  decisions: read Map<Site, Decision>,
  variables: Map<Role, Text>,
  value_name: Text,  // holds what's returned, while the flag is tested
  choices: Map<Site, Choice> = Map(),
}
  claim are_distinct(@variables)

pub fn introduced(
  members: [Function],
  decisions: Map<Site, Decision>,
  reserved: names.Reserved? = none,
) -> Accumulated {
  var used = Set<Role>()
  for _, decision in decisions {
    if decision is :accumulate(plan) {
      used.extend(plan.operations.map(operation => role_of(operation)))
      if plan.sets_flag { used.add(:waiting) }
    }
  }

  var free = names.avoiding_variables_of(members, reserved)
  var variables = Map<Role, Text>()
  var starts = Map<Text, Expr>()
  for role in Role.all {
    invariant are_distinct(variables) and every _, name in variables { free.taken.has(name) }

    if not used.has(role) { continue }
    variables[role] = free.fresh(role.name)
    starts[variables[role]] = role.empty()
  }

  var rewriter = Rewriter {
    members: Set.of(members.map(member => member.name)),
    decisions,
    variables,
    value_name: free.fresh("value"),
  }

  rewritten = members.map(member => Function {
    ..member,
    parameters: member.parameters + starts.keys(),
    body: rewriter.block(member.body),
  })

  Accumulated { members: rewritten, starts, choices: rewriter.choices }
}

fn role_of(operation: Operation) -> Role {
  match operation {
    :add(_) | :subtract(_) => :sum
    :multiply(_) | :negate => :product
    :cons(_) | :prepend(_) => :prefix
    :append(_) => :suffix
  }
}

fn Role.empty(self) -> Expr {
  match self {
    :sum | :waiting => integer(0)
    :product => integer(1)
    :prefix | :suffix => applied(:list, [])
  }
}

fn Rewriter.block(edit self, block: [Statement]) -> List<Statement> {
  var out = List<Statement>()
  for statement in block {
    action: syntax.Action = match statement.action {
      :assign([target], [:call(call)]) if @members.has(call.callee) => match @decisions[call.site] {
        :accumulate(plan) => {
          updates = @updates_before_jump(plan)
          @choices[call.site] = if updates.is_empty() {
            :jump
          } else {
            :accumulator(updates, plan.may_fail_sooner)
          }

          // All that follows is the pending work, and its return.
          return out + updates + [Statement { ..statement, action: @final_call(call) }]
        }
        :keep_frame(obstacle) => {
          @choices[call.site] = :frame(obstacle)
          :assign([target], [with_arguments(call, @variables.map((role, _) => role.empty()))])
        }
      }
      :finish(:call(call)) if @members.has(call.callee) => {
        @choices[call.site] = :jump
        @final_call(call)
      }
      :finish(value) if @variables.has(:waiting) and value is :apply(_, _, _) | :call(_) => {
        // The test of the flag names it twice.
        out.push(Statement { ..statement, action: :assign([@value_name], [value]) })
        :finish(@return_value(:variable(@value_name)))
      }
      :finish(value) => :finish(@return_value(value))
      :branch(condition, yes, no) => :branch(condition, @block(yes), @block(no))
      :repeat(condition, body) => :repeat(condition, @block(body))
      else => statement.action
    }

    out.push(Statement { action, line: statement.line })

    // What follows an `if` or a loop may have been only for calls that are now final.
    if not syntax.falls_through(out) { break }
  }

  out
}

fn Rewriter.final_call(self, call: Call) -> syntax.Action {
  :finish(with_arguments(call, @variables.map((_, name) => Expr.variable(name))))
}

fn with_arguments(call: Call, extra: List<Expr>) -> Expr {
  :call(Call { ..call, arguments: call.arguments + extra })
}

// All that a call does before it jumps: its updates, and then setting the flag if the plan says to.
fn Rewriter.updates_before_jump(self, plan: Plan) -> List<Statement> {
  claim every world: World, r: Thing {
    if plan.sets_flag
        and is_ready_to_set_flag(@variables, plan.operations, world, r)
        and every operation in plan.operations { may_go_first(operation, @variables, world) } {
      stand_in_and_set_flag(@variables, plan.operations, result, world, r)
    }
  } by {
    flag_follows(@variables, plan.operations, result[..result.size - 1], world, r)
  }

  claim if not plan.sets_flag { result == @updates_for(plan.operations) }

  updates = @updates_for(plan.operations)
  if plan.sets_flag { updates + [assignment(@variables[:waiting], integer(1))] } else { updates }
}

// What a member returns in place of `value`. If the group has a flag, the accumulators apply only
// when it's set. A number needs no test, since they're empty until then.
fn Rewriter.return_value(self, value: Expr) -> Expr {
  claim every world: World {
    if @variables.has(:waiting)
        and are_empty_unless_flag_set(@variables, world)
        and are_ready(@variables, world) {
      spec r = value_of(value, world)
      if not (r is some(:integer(_)) and @variables.has(:suffix)) {
        value_of(result, world) == completed_if_flag_set(@variables, r, world)
          and evaluate(result, world).lines == evaluate(value, world).lines
          and (evaluate(result, world).ending is :runs_on)
            == (evaluate(value, world).ending is :runs_on)
      }
    }
  }

  claim if not @variables.has(:waiting) { result == @with_accumulators(value) }

  answer = @with_accumulators(value)
  flag = @variables.get(:waiting) else return answer
  if value is :number(_) { answer } else { applied(:choose, [:variable(flag), answer, copy value]) }
}

// The statements that do the work before the call.
fn Rewriter.updates_for(self, operations: [Operation]) -> List<Statement> {
  claim every world: World, r: Thing {
    if are_ready(@variables, world)
        and every operation in operations { may_go_first(operation, @variables, world) } {
      stand_in(@variables, operations, result, world, r)
    }
  } by {
    updates_add_up(@variables, operations, result, world, r)
  }

  operations.map(operation => @update(operation))
}

fn Rewriter.update(self, operation: Operation) -> Statement {
  claim is_update(@variables, operation, result)

  name = @variables[role_of(operation)]
  before = Expr.variable(name)
  assignment(name, match operation {
    :add(operand) => applied(:add, [before, @scaled(operand)])
    :subtract(operand) => applied(:subtract, [before, @scaled(operand)])
    :multiply(operand) => applied(:multiply, [before, operand])
    :negate => applied(:negate, [before])
    :cons(operand) => applied(:cons, [operand, before])
    :prepend(operand) => applied(:reverse_onto, [operand, before])
    :append(operand) => joined(operand, name)
  })
}

// Applies the accumulators to `value`, whatever the flag says.
fn Rewriter.with_accumulators(self, value: Expr) -> Expr {
  claim every world: World {
    if are_ready(@variables, world) {
      spec r = value_of(value, world)
      spec expected = if integer_meets_empty_suffix(@variables, r, world) {
        with_prefix(@variables, with_arithmetic(@variables, r, world), world)
      } else {
        completed(@variables, r, world)
      }

      value_of(result, world) == expected
        and evaluate(result, world).lines == evaluate(value, world).lines
        and (evaluate(result, world).ending is :runs_on)
          == (evaluate(value, world).ending is :runs_on)
    }
  }

  var answer = @scaled(value)
  if @variables.get(:sum) is some(sum) {
    answer = if answer == integer(0) {
      :variable(sum)
    } else {
      applied(:add, [:variable(sum), answer])
    }
  }

  if @variables.get(:suffix) is some(suffix) { answer = joined(answer, suffix) }
  if @variables.get(:prefix) is some(prefix) {
    answer = applied(:reverse_onto, [:variable(prefix), answer])
  }

  answer
}

// Stands for `list ++ suffix`. That copies the list, which the original only did if there's a
// suffix. One that's written out is short enough to copy anyway.
fn joined(list: Expr, suffix: Str) -> Expr {
  claim every world: World {
    if world.get(suffix) == :list([]) and value_of(list, world) is some(:integer(_)) {
      evaluate(result, world) == evaluate(list, world)
    } else if world.get(suffix) is :list(_) {
      evaluate(result, world) == evaluate(applied(:append, [list, :variable(suffix)]), world)
    }
  }

  both = applied(:append, [copy list, :variable(suffix)])
  match list {
    :apply(:list, [], _) => :variable(suffix)
    :apply(:list, _, _) => both
    else => applied(:choose, [:variable(suffix), both, copy list])
  }
}

fn Rewriter.scaled(self, value: Expr) -> Expr {
  claim every world: World {
    if @variables.get(:product) is some(name) {
      if world.get(name) is :integer(_) {
        evaluate(result, world) == evaluate(applied(:multiply, [:variable(name), value]), world)
      }
    } else {
      result == value
    }
  }

  product = @variables.get(:product) else return value
  if value == integer(0) { return value }
  if value == integer(1) {
    :variable(product)
  } else {
    applied(:multiply, [:variable(product), value])
  }
}

// The rest defines the words that the claims above use.

spec fn are_distinct(variables: Map<Role, Text>) -> Bool {
  every role, name in variables {
    every other_role, other_name in variables { (name == other_name) == (role == other_role) }
  }
}

// What a member has to return in place of r, once the work that waits for it is in accumulators.
spec fn completed(variables: Map<Role, Text>, r: Thing?, world: World) -> Thing? {
  var thing = try with_arithmetic(variables, r, world)
  if variables.get(:suffix) is some(name) {
    thing = try meaning.binary(:append, thing, world.get(name))
  }

  with_prefix(variables, thing, world)
}

spec fn with_arithmetic(variables: Map<Role, Text>, r: Thing?, world: World) -> Thing? {
  var thing = try r
  if variables.get(:product) is some(name) {
    thing = try meaning.binary(:multiply, world.get(name), thing)
  }

  if variables.get(:sum) is some(name) { thing = try meaning.binary(:add, world.get(name), thing) }
  thing
}

spec fn with_prefix(variables: Map<Role, Text>, r: Thing?, world: World) -> Thing? {
  name = variables.get(:prefix) else return r
  meaning.binary(:reverse_onto, world.get(name), try r)
}

// An empty suffix is never appended, so an integer passes it unchanged, where `++` would fail. On
// any other suffix, an integer does fail.
spec fn integer_meets_empty_suffix(
  variables: Map<Role, Text>,
  thing: Thing?,
  world: World,
) -> Bool {
  thing is some(:integer(_))
    and variables.get(:suffix) is some(name)
    and world.get(name) == :list([])
}

// Whether each accumulator holds a value of its kind.
spec fn are_ready(variables: Map<Role, Text>, world: World) -> Bool {
  every role, name in variables {
    (world.get(name) is :integer(_)) == (role is :sum | :product | :waiting)
  }
}

// The world after some assignments, or none unless each of them succeeds and prints nothing.
spec fn after(assignments: [Statement], world: World) -> World? {
  first = assignments.first() else return world
  :assign([name], [value]) = first.action else return none
  outcome = evaluate(value, world)
  if not outcome.lines.is_empty() { return none }
  after(assignments[1..], world.set(name, try outcome.value()))
}

spec fn ignores(expr: Expr, variables: Map<Role, Text>) -> Bool {
  every _, name in variables { syntax.times_read(expr, name) == 0 }
}

// The planner sees to it that the work is quiet and appends only lists, and accumulators have names
// that it doesn't use.
spec fn may_go_first(operation: Operation, variables: Map<Role, Text>, world: World) -> Bool {
  operation.is_quiet(world)
    and not operation.appends_integer(world)
    and if operation.operand() is some(e) { ignores(e, variables) }
}

spec fn only_accumulators_differ(variables: Map<Role, Text>, a: World, b: World) -> Bool {
  every expr: Expr {
    if ignores(expr, variables) { evaluate(expr, a) == evaluate(expr, b) }
  }
}

// Whether doing the updates before a call is as good as doing the operations to its value r.
spec fn stand_in(
  variables: Map<Role, Text>,
  operations: [Operation],
  updates: [Statement],
  world: World,
  r: Thing,
) -> Bool {
  spec expected = completed(variables, pending.all_done_to(operations, r, world), world)
  if after(updates, world) is some(later) {
    completed(variables, r, later) == expected
      and are_ready(variables, later)
      and only_accumulators_differ(variables, world, later)
  } else {
    expected is none and any operation in operations { not operation.cannot_fail(world) }
  }
}

spec fn is_flag_set(variables: Map<Role, Text>, world: World) -> Bool {
  variables.get(:waiting) is some(name) and world.get(name).holds()
}

// What a member has to return in place of r, in a group that has a flag.
spec fn completed_if_flag_set(variables: Map<Role, Text>, r: Thing?, world: World) -> Thing? {
  if is_flag_set(variables, world) { completed(variables, r, world) } else { r }
}

spec fn are_empty(variables: Map<Role, Text>, world: World) -> Bool {
  every role, name in variables { value_of(role.empty(), world) == some(world.get(name)) }
}

spec fn are_empty_unless_flag_set(variables: Map<Role, Text>, world: World) -> Bool {
  is_flag_set(variables, world) or are_empty(variables, world)
}

// The planner asks for a flag only if there's arithmetic, and for a suffix only if r is a list.
spec fn is_ready_to_set_flag(
  variables: Map<Role, Text>,
  operations: [Operation],
  world: World,
  r: Thing,
) -> Bool {
  are_ready(variables, world)
    and are_empty_unless_flag_set(variables, world)
    and pending.has_arithmetic(operations)
    and (r is :list(_) or not variables.has(:suffix))
}

// Like `stand_in`, for updates that set the flag. Here r may be a list.
spec fn stand_in_and_set_flag(
  variables: Map<Role, Text>,
  operations: [Operation],
  updates: [Statement],
  world: World,
  r: Thing,
) -> Bool {
  spec expected = completed_if_flag_set(variables, pending.all_done_to(operations, r, world), world)
  if after(updates, world) is some(later) {
    completed_if_flag_set(variables, r, later) == expected
      and are_ready(variables, later)
      and is_flag_set(variables, later)
      and only_accumulators_differ(variables, world, later)
  } else {
    expected is none and any operation in operations { not operation.cannot_fail(world) }
  }
}

// Empty accumulators are ready, and leave alone any value of the kind that the planner asked for.
pub proof fn empty_ones_change_nothing(variables: Map<Role, Text>, r: Thing, world: World) {
  require are_empty(variables, world)
  require r is :integer(_) or not (variables.has(:sum) or variables.has(:product))
  require r is :list(_) or not variables.has(:suffix)
  claim are_ready(variables, world) and completed(variables, r, world) == some(r)
}

// With a flag, they leave any value alone. So a call that nothing waits for may return a list.
pub proof fn empty_ones_leave_flag_unset(variables: Map<Role, Text>, r: Thing, world: World) {
  require are_empty(variables, world)
  claim are_ready(variables, world) and completed_if_flag_set(variables, r, world) == some(r)
}
