// The last checks on a rewritten program: that no function can call itself, and that no chain of
// calls is longer than its depths say.
import ./syntax { Expr, Program, Statement }

spec fn expr_calls(expr: Expr, name: Text) -> Bool {
  match expr {
    :number(_) | :variable(_) => false
    :apply(_, operands, _) => any operand in operands { expr_calls(operand, name) }
    :call(call) => call.callee == name
      or any argument in call.arguments { expr_calls(argument, name) }
  }
}

spec fn statement_calls(statement: Statement, name: Text) -> Bool {
  match statement.action {
    :assign(_, values) | :print(values) => any value in values { expr_calls(value, name) }
    :unpack(_, value) | :evaluate(value) | :finish(value) => expr_calls(value, name)
    :branch(condition, yes, no) => expr_calls(condition, name)
      or (any inner in yes { statement_calls(inner, name) })
      or (any inner in no { statement_calls(inner, name) })
    :repeat(condition, body) => (condition is some(tested) and expr_calls(tested, name))
      or any inner in body { statement_calls(inner, name) }
    :leave | :again => false
  }
}

pub spec fn calls_directly(program: Program, caller: Text, callee: Text) -> Bool {
  any function in program.functions {
    function.name == caller
      and any statement in function.body { statement_calls(statement, callee) }
  }
}

// Whether each of two or more functions calls the next.
pub spec fn is_chain(program: Program, chain: [Text]) -> Bool {
  chain.size >= 2 and every i in 1..chain.size { calls_directly(program, chain[i - 1], chain[i]) }
}

// Whether each function in the chain calls the next, and the last is the first again.
pub spec fn is_cycle(program: Program, chain: [Text]) -> Bool {
  chain.size >= 2
    and chain[0] == chain[chain.size - 1]
    and every i in 1..chain.size { calls_directly(program, chain[i - 1], chain[i]) }
}

pub type Ranks = Map<Text, Int>

spec fn is_below(ranks: Ranks, name: Text, limit: Int) -> Bool {
  ranks.get(name) is some(rank) and rank < limit
}

// Returns true if each function calls only those of a lower rank. The ranks needn't be trusted.
pub fn calls_only_downward(program: Program, ranks: Ranks) -> Bool {
  claim if result {
    every chain: List<Text> { not is_cycle(program, chain) }
  }

  claim if result {
    every chain: List<Text> {
      if is_chain(program, chain) { falls_by(ranks, chain, chain.size - 1) }
    }
  }

  for function in program.functions {
    rank = ranks.get(function.name) else return false
    if not block_is_below(function.body, ranks, rank) { return false }
  }

  prove every chain: List<Text> {
    if is_chain(program, chain) { falls_by(ranks, chain, chain.size - 1) }
  } by {
    if is_chain(program, chain) { ranks_fall(program, ranks, chain, chain.size - 1) }
  }

  true
}

// Returns true if there's no recursion, and no chain has more functions than the depth of its
// first, or than `limit`. The depths needn't be trusted.
pub fn keeps_within(program: Program, depths: Ranks, limit: Int) -> Bool {
  claim if result {
    every chain: List<Text> { not is_cycle(program, chain) }
  }

  claim if result {
    every chain: List<Text> {
      if is_chain(program, chain) {
        depths.get(chain[0]) is some(depth) and chain.size <= depth <= limit
      }
    }
  }

  depths.all((_, depth) => 1 <= depth <= limit) and calls_only_downward(program, depths)
}

// Whether the rank has fallen by at least one for each call, up to the function at `last`.
spec fn falls_by(ranks: Ranks, chain: [Text], last: Int) -> Bool {
  0 <= last < chain.size
    and ranks.has(chain[0])
    and is_below(ranks, chain[last], ranks[chain[0]] - last + 1)
}

spec fn stays_below(function: syntax.Function, ranks: Ranks) -> Bool {
  ranks.has(function.name) and every statement in function.body {
    every name: Text {
      if statement_calls(statement, name) { is_below(ranks, name, ranks[function.name]) }
    }
  }
}

proof fn ranks_fall(program: Program, ranks: Ranks, chain: [Text], last: Int) {
  require every function in program.functions { stays_below(function, ranks) }
  require is_chain(program, chain), 1 <= last < chain.size
  decreases last
  claim falls_by(ranks, chain, last)

  if last > 1 { ranks_fall(program, ranks, chain, last - 1) }
}

fn block_is_below(block: [Statement], ranks: Ranks, limit: Int) -> Bool {
  claim if result {
    every statement in block {
      every name: Text {
        if statement_calls(statement, name) { is_below(ranks, name, limit) }
      }
    }
  }

  for statement in block {
    if not statement_is_below(statement, ranks, limit) { return false }
  }

  true
}

fn statement_is_below(statement: Statement, ranks: Ranks, limit: Int) -> Bool {
  claim if result {
    every name: Text {
      if statement_calls(statement, name) { is_below(ranks, name, limit) }
    }
  }

  match statement.action {
    :assign(_, values) | :print(values) => all_are_below(values, ranks, limit)
    :unpack(_, value) | :evaluate(value) | :finish(value) => expr_is_below(value, ranks, limit)
    :branch(condition, yes, no) => expr_is_below(condition, ranks, limit)
      and block_is_below(yes, ranks, limit)
      and block_is_below(no, ranks, limit)
    :repeat(some(condition), body) =>
      expr_is_below(condition, ranks, limit) and block_is_below(body, ranks, limit)
    :repeat(none, body) => block_is_below(body, ranks, limit)
    :leave | :again => true
  }
}

fn all_are_below(values: [Expr], ranks: Ranks, limit: Int) -> Bool {
  claim if result {
    every value in values {
      every name: Text {
        if expr_calls(value, name) { is_below(ranks, name, limit) }
      }
    }
  }

  for value in values {
    if not expr_is_below(value, ranks, limit) { return false }
  }

  true
}

fn expr_is_below(expr: Expr, ranks: Ranks, limit: Int) -> Bool {
  claim if result {
    every name: Text {
      if expr_calls(expr, name) { is_below(ranks, name, limit) }
    }
  }

  match expr {
    :number(_) | :variable(_) => true
    :apply(_, operands, _) => all_are_below(operands, ranks, limit)
    :call(call) => ranks.get(call.callee) is some(rank)
      and rank < limit
      and all_are_below(call.arguments, ranks, limit)
  }
}
