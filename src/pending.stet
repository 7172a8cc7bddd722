// Decides, for each recursive `x = f(…)`, whether the work that waits for it may be done first, on
// an accumulator.
//
// That moves the work ahead of everything that the call does. So the work mustn't print or loop,
// and if it may fail, the call mustn't print. Then a run that fails still fails after the same
// lines.
part proofs/pending

import ./knowledge { Facts, Kind, Knowledge }
import ./meaning { Outcome, Thing, World, evaluate, value_of }
import ./routes { Leg, Route }
import ./syntax { Call, Expr, Function, Operator, Site, Temporaries, applied }

// One thing that's done to the call's value r.
pub type Operation =
  | add(Expr)       // e + r, or r + e
  | subtract(Expr)  // r - e
  | multiply(Expr)  // e * r, or r * e
  | negate          // -r
  | cons(Expr)      // e :: r
  | prepend(Expr)   // e ++ r
  | append(Expr)    // r ++ e

// What the operation makes of r, or none if it fails.
pub spec fn Operation.done_to(self, r: Thing, world: World) -> Thing? {
  match self {
    :add(e) => meaning.binary(:add, try value_of(e, world), r)
    :subtract(e) => meaning.binary(:subtract, r, try value_of(e, world))
    :multiply(e) => meaning.binary(:multiply, try value_of(e, world), r)
    :negate => meaning.unary(:negate, r)
    :cons(e) => meaning.binary(:cons, try value_of(e, world), r)
    :prepend(e) => meaning.binary(:append, try value_of(e, world), r)
    :append(e) => meaning.binary(:append, r, try value_of(e, world))
  }
}

// The outermost operation is first, so it's done last.
pub spec fn all_done_to(operations: [Operation], r: Thing, world: World) -> Thing? {
  outer = operations.first() else return r
  outer.done_to(try all_done_to(operations[1..], r, world), world)
}

// Whether its operand prints nothing, and ends.
pub spec fn Operation.is_quiet(self, world: World) -> Bool {
  if @operand() is some(e) { evaluate(e, world).is_quiet() } else { true }
}

// Whether its operand has a value, of the kind that it needs.
pub spec fn Operation.cannot_fail(self, world: World) -> Bool {
  match self {
    :add(e) | :subtract(e) | :multiply(e) => value_of(e, world) is some(:integer(_))
    :prepend(e) | :append(e) => value_of(e, world) is some(:list(_))
    :cons(e) => value_of(e, world) is not none
    :negate => true
  }
}

pub spec fn Operation.appends_integer(self, world: World) -> Bool {
  self is :append(e) and value_of(e, world) is some(:integer(_))
}

pub spec fn has_arithmetic(operations: [Operation]) -> Bool {
  any operation in operations { operation is :add(_) | :subtract(_) | :multiply(_) | :negate }
}

// Whether `outcome` comes of doing just these operations to r.
spec fn stand_for(operations: [Operation], outcome: Outcome, world: World, r: Thing) -> Bool {
  outcome.value() == all_done_to(operations, r, world)
    and if operations.all(operation => operation.is_quiet(world)) { outcome.is_quiet() }
}

pub type Obstacle =
  | more_work
  | value_unused
  | value_reused
  | operator(Operator)
  | passed_to(function: Text)
  | may_print(Expr)
  | may_not_end(Expr)
  | may_fail_before_printing(Expr)
  | may_not_be_list(Expr)
  | doubtful_return(line: Int, Kind)

// The outermost operation is first. If there are none, the call is final. A call sets a flag if
// arithmetic waits for it, and the group may return a list.
pub data Plan { operations: List<Operation>, may_fail_sooner: Bool, sets_flag: Bool = false }

pub type Decision = accumulate(Plan) | keep_frame(Obstacle)

type Planner { knowledge: read Knowledge, doubtful_lines: Map<Kind, Int> }

// Whether the summaries and the facts are true of the world.
spec fn Planner.trusts(self, world: World, facts: Facts) -> Bool {
  @knowledge.describes(world) and knowledge.are_true(facts, world)
}

spec fn fail_at_once(arguments: [Expr], world: World) -> Bool {
  meaning.evaluate_all(arguments, world) == Outcome { lines: [], ending: :error }
}

// The members have to be hoisted, and known to `knowledge`.
//
// If the group may return a list, arithmetic can have an accumulator only with the flag. But a
// group gets no flag if any of its calls can have an accumulator for lists without one. That isn't
// known until every call is planned, so a call that needs the flag is planned both ways.
pub fn decisions(members: [Function], edit known: Knowledge) -> Map<Site, Decision> {
  var doubtful_lines = Map<Kind, Int>()
  for kind in Kind.all {
    if known.doubtful_return(members, kind) is some(line) { doubtful_lines[kind] = line }
  }

  planner = Planner { knowledge: known, doubtful_lines }
  names = Set.of(members.map(member => member.name))
  routes_after = routes.after_calls(members)
  var decided = Map<Site, Decision>(), with_flag = Map<Site, Decision>()
  for member in members {
    known.each_with_facts(member.body, (statement, facts) => {
      :assign([_], [:call(call)]) = statement.action else return
      if not names.has(call.callee) { return }
      route = routes_after.get(call.site)
      decided[call.site] =
        planner.decide(call, route, facts, member.temporaries, may_set_flag: false)
      if decided[call.site].needs_flag() {
        with_flag[call.site] =
          planner.decide(call, route, facts, member.temporaries, may_set_flag: true)
      }
    })
  }

  if not decided.any((_, decision) => decision.builds_list()) {
    for site, decision in take with_flag { decided[site] = decision }
  }

  decided
}

fn Decision.needs_flag(self) -> Bool { self is :keep_frame(:doubtful_return(_, :integer)) }

fn Decision.builds_list(self) -> Bool {
  self is :accumulate(plan) and plan.operations.any(operation => operation.kind() is :list)
}

fn Planner.decide(
  self,
  call: Call,
  route: read Route?,
  before: Facts,
  temporaries: Temporaries,
  may_set_flag: Bool,
) -> Decision {
  legs = route else return :keep_frame(:more_work)
  Decision.accumulate(@plan(call, legs, before, temporaries, may_set_flag)) catch obstacle {
    Decision.keep_frame(obstacle)
  }
}

fn Planner.plan(
  self,
  call: Call,
  route: [Leg],
  before: Facts,
  temporaries: Temporaries,
  may_set_flag: Bool,
) -> Plan {
  // The operations are all that waits for the call.
  claim every world: World, r: Thing {
    if succeeds and is_well_formed(route) {
      stand_for(result.operations, routes.followed(route, r, world), world, r)
    }
  }

  // Doing them first prints no line early, and can't loop.
  claim every world: World {
    if succeeds and @trusts(world, before) {
      every operation in result.operations { operation.is_quiet(world) }
    }
  }

  // What the explanation promises. Either the call prints nothing, so no line is lost, or the
  // operations fail only where the original would have failed before it got to the call.
  claim every world: World {
    if succeeds and @trusts(world, before) and is_well_formed(route) {
      if result.may_fail_sooner {
        evaluate(:call(call), world).lines.is_empty()
      } else {
        fail_at_once(call.arguments, world)
          or every operation in result.operations { operation.cannot_fail(world) }
      }
    }
  }

  // A suffix stays a list, in any run that gets to the call.
  claim every world: World {
    if succeeds and @trusts(world, before) and not fail_at_once(call.arguments, world) {
      every operation in result.operations { not operation.appends_integer(world) }
    }
  }

  // No return is in doubt if it has to be of some kind, to pass through an empty accumulator. With
  // a flag, it goes around those.
  claim if succeeds {
    every operation in result.operations {
      match operation {
        :add(_) | :subtract(_) | :multiply(_) | :negate =>
          result.sets_flag or not @doubtful_lines.has(:integer)
        :append(_) => not @doubtful_lines.has(:list)
        :cons(_) | :prepend(_) => true
      }
    }
  }

  // Only arithmetic sets a flag, and only in a group that may return a list.
  claim if succeeds and result.sets_flag {
    has_arithmetic(result.operations) and @doubtful_lines.has(:integer)
  }

  operations = operations_along(route, temporaries)

  // Without a flag, the loop applies the accumulator even to the value of a call that had nothing
  // waiting for it, as in `0 + x`, and that mustn't fail.
  var sets_flag = false
  for operation in operations {
    if operation.kind_of_returns() is some(kind) and @doubtful_lines.get(kind) is some(line) {
      if kind is :list or not may_set_flag { fail Obstacle.doubtful_return(line, kind) }
      sets_flag = true
    }
  }

  facts = @with_facts_from(call.arguments, before)
  call_may_print = @knowledge.may_print(:call(call))
  var may_fail_sooner = false
  for operation in operations {
    operand = operation.operand() else continue
    if @knowledge.may_print(operand) { fail Obstacle.may_print(operand) }
    if @knowledge.may_not_end(operand) { fail Obstacle.may_not_end(operand) }
    kind = @knowledge.kind_of(operand, facts)

    // `[] ++ 5` is 5, but the suffix would be `5 ++ []`, which fails.
    if operation is :append(_) and kind != Kind.list { fail Obstacle.may_not_be_list(operand) }
    fits = operation is :cons(_) or kind == operation.kind()
    if not fits or @knowledge.may_fail(operand, facts) {
      if call_may_print { fail Obstacle.may_fail_before_printing(operand) }
      may_fail_sooner = true
    }
  }

  Plan { operations, may_fail_sooner, sets_flag }
}

// Where an argument shows a variable's kind, any other kind would have failed there anyway. That
// doesn't hold from the first argument on that may print or never end.
fn Planner.with_facts_from(self, arguments: [Expr], before: Facts) -> Facts {
  claim every world: World {
    if @trusts(world, before) {
      knowledge.are_true(result, world) or fail_at_once(arguments, world)
    }
  }

  var facts = copy before
  for at, argument in arguments {
    invariant every world: World {
      if @trusts(world, before) {
        fail_at_once(arguments, world)
          or (knowledge.are_true(facts, world) and give_quietly(arguments[..at], world))
      }
    }

    if @knowledge.may_print(argument) or @knowledge.may_not_end(argument) { break }
    knowledge.learn(argument, edit facts)
    prove every world: World {
      if @trusts(world, before) and give_quietly(arguments[..at], world) {
        fail_at_once(arguments, world)
          or (value_of(argument, world) is not none and give_quietly(arguments[..at + 1], world))
      }
    } by {
      meaning.failure_ends_all(arguments, at + 1, world)
    }
  }

  facts
}

spec fn is_well_formed(route: [Leg]) -> Bool {
  every leg in route { meaning.is_well_formed(leg.next) }
}

// Each leg has to read its own variable once, and none that an earlier leg has set, since the
// operands will be evaluated before any of those is.
fn operations_along(route: [Leg], temporaries: Temporaries) -> List<Operation> {
  claim if succeeds and is_well_formed(route) {
    every operation in result {
      if operation.operand() is some(e) { meaning.is_well_formed(e) }
    }
  }

  claim every world: World, r: Thing {
    if succeeds and is_well_formed(route) {
      stand_for(result, routes.followed(route, r, world), world, r)
    }
  }

  if route.any(leg => not syntax.variables_in(leg.next).has(leg.variable)) {
    fail if route.size == 1 { Obstacle.value_unused } else { Obstacle.more_work }
  }

  var operations = List<Operation>(), read_later = Set<Text>()
  for at, leg in route {
    invariant if is_well_formed(route) {
      every operation in operations {
        if operation.operand() is some(e) { meaning.is_well_formed(e) }
      }
    }

    invariant every name: Text {
      if is_well_formed(route) and not read_later.has(name) { ignore(operations, name) }
    }

    invariant every world: World, r: Thing {
      if is_well_formed(route) {
        stand_for(operations, routes.followed(route[..at], r, world), world, r)
      }
    }

    names = syntax.variables_in(leg.next)
    if names.count(name => name == leg.variable) != 1 or read_later.has(leg.variable) {
      fail Obstacle.value_reused
    }

    inner = operations_on(leg.variable, leg.next, temporaries)
    prove every world: World, r: Thing {
      if is_well_formed(route) {
        stand_for(operations + inner, routes.followed(route[..at + 1], r, world), world, r)
      }
    } by {
      legs_add_up(operations, inner, route[..at + 1], world, r)
    }

    operations.append(inner)
    read_later.extend(names.filter(name => name != leg.variable))
  }

  operations
}

// Follows `returned` down to the one place where it reads `target`.
fn operations_on(target: Str, returned: Expr, temporaries: Temporaries) -> List<Operation> {
  claim if succeeds and meaning.is_well_formed(returned) {
    every operation in result {
      if operation.operand() is some(e) { meaning.is_well_formed(e) }
    }
  }

  claim every world: World, r: Thing {
    if succeeds and meaning.is_well_formed(returned) and syntax.times_read(returned, target) == 1 {
      stand_for(result, evaluate(returned, world.set(target, r)), world, r)
    }
  }

  claim every name: Text {
    if succeeds and meaning.is_well_formed(returned) and syntax.times_read(returned, target) == 1 {
      if name == target or syntax.times_read(returned, name) == 0 { ignore(result, name) }
    }
  }

  if returned is :call(call) { fail Obstacle.passed_to(call.callee) }
  :apply(operator, operands, _) = returned else return []
  at = operands.find_where(operand => syntax.variables_in(operand).has(target))
    else panic("it's read")

  // The programmer wrote a list here, and not the operator that hoisting builds it with.
  if operands[at] is :variable(name) and temporaries.get(name) is some(:gathered_list(_)) {
    fail Obstacle.operator(:list)
  }

  prove if syntax.times_read(returned, target) == 1 { syntax.times_read(operands[at], target) == 1 }
  outer = outermost(operator, operands, at)
  inner = operations_on(target, operands[at], temporaries)
  if inner.any(operation => operation.kind() != outer[0].kind()) {
    fail Obstacle.operator(operator)
  }

  prove every world: World, r: Thing {
    if meaning.is_well_formed(returned) and syntax.times_read(returned, target) == 1 {
      stand_for(outer + inner, evaluate(returned, world.set(target, r)), world, r)
    }
  } by {
    layers_add_up(outer, inner, operator, operands, at, target, world, r)
  }

  outer + inner
}

// What the operator does to its operand at `at`.
fn outermost(operator: Operator, operands: [Expr], at: Size) -> List<Operation> {
  claim if succeeds and at < operands.size and meaning.is_well_formed(applied(operator, operands)) {
    is_layer(result, operator, operands, at)
  }

  match (operator, at) {
    (:add, _) => [:add(operands[1 - at])]
    (:multiply, _) => [:multiply(operands[1 - at])]
    (:subtract, 0) => [:subtract(operands[1])]
    (:subtract, _) => [:add(operands[0]), :negate]
    (:negate, _) => [:negate]
    (:cons, 1) => [:cons(operands[0])]
    (:append, 0) => [:append(operands[1])]
    (:append, _) => [:prepend(operands[0])]
    else => fail Obstacle.operator(operator)
  }
}

pub fn Operation.operand(self) -> Expr? {
  match self {
    :add(e) | :subtract(e) | :multiply(e) | :cons(e) | :prepend(e) | :append(e) => e
    :negate => none
  }
}

pub fn Operation.with_operand(self, take operand: Expr) -> Operation {
  match self {
    :add(_) => :add(operand)
    :subtract(_) => :subtract(operand)
    :multiply(_) => :multiply(operand)
    :cons(_) => :cons(operand)
    :prepend(_) => :prepend(operand)
    :append(_) => :append(operand)
    :negate => :negate
  }
}

fn Operation.kind(self) -> Kind {
  if self is :cons(_) | :prepend(_) | :append(_) { :list } else { :integer }
}

// What all the group's returns have to give. An empty prefix leaves any value alone.
fn Operation.kind_of_returns(self) -> Kind? {
  if self is :cons(_) | :prepend(_) { none } else { @kind() }
}
