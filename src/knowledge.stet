// What can be known of hoisted functions without running them: which values are integers or lists,
// and what may print, fail or never end. Every answer errs toward not knowing.
import ./calls
import ./meaning { Thing, World, evaluate, value_of }
import ./syntax { Expr, Function, Operator, Statement }

pub table Kind | noun: Str {
  integer      | "an integer"
  list         | "a list"
}

// The variables whose kinds are known, at some point in a function.
pub type Facts = Map<Text, Kind>

// `result` is the kind of everything that the function returns.
pub data Summary { result: Kind?, may_print: Bool, may_not_end: Bool }

pub type Knowledge { summaries: Map<Text, Summary> = Map() }

pub spec fn Kind.fits(self, thing: Thing) -> Bool { (self is :list) == (thing is :list(_)) }

pub spec fn are_true(facts: Facts, world: World) -> Bool {
  every name, kind in facts { kind.fits(world.get(name)) }
}

pub spec fn Summary.allows(self, outcome: meaning.Outcome) -> Bool {
  (@may_print or outcome.lines.is_empty())
    and (@may_not_end or outcome.ending is not :runs_on)
    and if @result is some(kind) and outcome.value() is some(thing) { kind.fits(thing) }
}

// Whether every call keeps to its function's summary.
pub spec fn Knowledge.describes(self, world: World) -> Bool {
  every callee: Text, arguments: [Thing] {
    if @summaries.get(callee) is some(summary) {
      summary.allows(world.calls.outcome(callee, arguments))
    }
  }
}

pub fn Knowledge.new() -> Knowledge { Knowledge {} }
pub fn Knowledge.summary(self, function: Str) -> Summary { @summaries[function] }

// Adds one group, after those that it calls. Its members share a summary.
pub fn Knowledge.add(edit self, members: [Function], is_recursive: Bool) {
  var may_print = false, may_not_end = is_recursive
  for member in members {
    syntax.each_statement(member.body, statement => {
      if statement.action is :print(_) { may_print = true }
      if statement.action is :repeat(_, _) { may_not_end = true }
    })

    for call in calls.in_block(member.body) {
      callee = @summaries.get(call.callee) else continue  // It's a member.
      may_print = may_print or callee.may_print
      may_not_end = may_not_end or callee.may_not_end
    }
  }

  for member in members {
    @summaries[member.name] = Summary { result: none, may_print, may_not_end }
  }

  result = Kind.all.first_where(kind => @doubtful_return(members, kind) is none)
  for member in members { @summaries[member.name].result = result }
}

// The line of a `return` that may give something else, even if all the recursive calls give `kind`.
// If there's none, then by induction every call that returns gives that kind.
pub fn Knowledge.doubtful_return(edit self, members: [Function], kind: Kind) -> Int? {
  known = @summaries[members[0].name].result
  for member in members { @summaries[member.name].result = kind }
  var line: Int? = none
  for member in members {
    @each_with_facts(member.body, (statement, facts) => {
      if statement.action is :finish(value) and @kind_of(value, facts) != kind {
        line = line else statement.line
      }
    })
  }

  for member in members { @summaries[member.name].result = known }
  line
}

// The kind of the expression's value, if it has one.
pub fn Knowledge.kind_of(self, expr: Expr, facts: Facts) -> Kind? {
  claim every world: World {
    if @describes(world) and are_true(facts, world) {
      if result is some(kind) and value_of(expr, world) is some(thing) { kind.fits(thing) }
    }
  }

  match expr {
    :number(_) => :integer
    :variable(name) => facts.get(name)
    :call(call) => @summaries[call.callee].result
    :apply(operator, operands, _) => match operator {
      :head => none
      :cons | :tail | :list => :list
      :append | :reverse_onto => if @kind_of(operands[1], facts) == Kind.list {
        :list
      } else {
        none
      }
      :choose | :either | :both => {
        kind = @kind_of(operands[operands.size - 2], facts)
        if kind == @kind_of(operands[operands.size - 1], facts) { kind } else { none }
      }
      :invert | :is_list | :equal | :unequal | :less | :at_most | :greater | :at_least => :integer
      :add | :subtract | :multiply | :divide | :remainder | :negate => :integer
    }
  }
}

// The kind without which the operator is sure to fail.
fn needed_kind(operator: Operator, position: Int) -> Kind? {
  match operator {
    :add | :subtract | :multiply | :divide | :remainder | :negate => :integer
    :less | :at_most | :greater | :at_least => :integer
    :head | :tail => :list
    :cons => if position == 1 { :list } else { none }
    :append | :reverse_onto => if position == 0 { :list } else { none }
    :choose | :either | :both | :invert | :equal | :unequal | :is_list | :list => none
  }
}

pub fn Knowledge.may_fail(self, expr: Expr, facts: Facts) -> Bool {
  claim if not result and meaning.is_well_formed(expr) {
    every world: World {
      if @describes(world) and are_true(facts, world) { value_of(expr, world) is not none }
    }
  }

  :apply(operator, operands, _) = expr else return expr is :call(_)
  for position, operand in operands {
    if @may_fail(operand, facts) { return true }
    if needed_kind(operator, position) is some(kind) and @kind_of(operand, facts) != kind {
      return true
    }
  }

  proof if operator is not :choose | :either | :both | :list {
    prove every world: World {
      if meaning.is_well_formed(expr) and @describes(world) and are_true(facts, world) {
        value_of(expr, world) == meaning.operate(
          operator,
          operands.map(operand => value_of(operand, world) else :integer(0)),
        )
      }
    }
  }

  match operator {
    :head | :tail => true
    :divide | :remainder => not (operands[1] is :number(divisor) and not divisor.is_zero())
    :append | :reverse_onto => @kind_of(operands[1], facts) != Kind.list
    else => false
  }
}

pub fn Knowledge.may_print(self, expr: Expr) -> Bool { @may_have(expr, :printing) }
pub fn Knowledge.may_not_end(self, expr: Expr) -> Bool { @may_have(expr, :running_on) }

type Effect = printing | running_on

fn Knowledge.may_have(self, expr: Expr, effect: Effect) -> Bool {
  claim every world: World {
    if not result and @describes(world) {
      match effect {
        :printing => evaluate(expr, world).lines.is_empty()
        :running_on => evaluate(expr, world).ending is not :runs_on
      }
    }
  }

  match expr {
    :number(_) | :variable(_) => false
    :apply(_, operands, _) => operands.any(operand => @may_have(operand, effect))
    :call(call) => {
      callee = @summaries[call.callee]
      (if effect is :printing { callee.may_print } else { callee.may_not_end })
        or call.arguments.any(argument => @may_have(argument, effect))
    }
  }
}

// Adds what follows from the expression's not failing, as that n is an integer from `n - 1`.
pub fn learn(expr: Expr, edit facts: Facts) {
  claim every world: World {
    if are_true(old facts, world) and value_of(expr, world) is not none { are_true(facts, world) }
  }

  match expr {
    :number(_) | :variable(_) => {}
    :call(call) => for argument in call.arguments { learn(argument, edit facts) }
    :apply(:choose | :either | :both, operands, _) => learn(operands[0], edit facts)
    :apply(operator, operands, _) => for position, operand in operands {
      learn(operand, edit facts)
      if operand is :variable(name) and needed_kind(operator, position) is some(kind) {
        facts[name] = kind
      }
    }
  }
}

// Calls `visit` for each statement, with the facts that hold just before it.
pub fn Knowledge.each_with_facts(self, body: [Statement], visit: fn(Statement, Facts)) {
  var facts = Facts()
  @walk(body, edit facts, visit)
}

fn Knowledge.walk(self, block: [Statement], edit facts: Facts, visit: fn(Statement, Facts)) {
  for statement in block {
    if statement.action is :repeat(_, body) { forget_targets(body, edit facts) }

    visit(statement, facts)
    for expr in statement.expressions() { learn(expr, edit facts) }
    match statement.action {
      :assign(targets, values) => {
        kinds = values.map(value => @kind_of(value, facts))
        for position, target in targets {
          if kinds[position] is some(kind) {
            facts[target] = kind
          } else {
            _ = facts.swap_remove(target)
          }
        }
      }
      :unpack(targets, _) => for target in targets { _ = facts.swap_remove(target) }
      :branch(condition, yes, no) => {
        var in_yes = copy facts
        if condition is :apply(:equal, [a, b], _) { @learn_equal(a, b, edit in_yes) }
        if condition is :apply(:unequal, [a, b], _) { @learn_equal(a, b, edit facts) }
        @walk(yes, edit in_yes, visit)
        @walk(no, edit facts, visit)
        if not syntax.falls_through(no) {
          facts = in_yes
        } else if syntax.falls_through(yes) {
          facts.retain((name, kind) => in_yes.get(name) == kind)
        }
      }
      :repeat(_, body) => {
        var inside = copy facts
        @walk(body, edit inside, visit)

        // A break may follow a change to what the condition showed.
        forget_targets(body, edit facts)
      }
      :evaluate(_) | :print(_) | :finish(_) | :leave | :again => {}
    }
  }
}

fn forget_targets(block: [Statement], edit facts: Facts) {
  syntax.each_statement(block, statement => {
    for target in statement.targets() { _ = facts.swap_remove(target) }
  })
}

fn Knowledge.learn_equal(self, a: Expr, b: Expr, edit facts: Facts) {
  if a is :variable(name) and @kind_of(b, facts) is some(kind) { facts[name] = kind }
  if b is :variable(name) and @kind_of(a, facts) is some(kind) { facts[name] = kind }
}
