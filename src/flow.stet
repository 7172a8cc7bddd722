// Builds a function's flow graph, to say which of its variables may still be read.
import ./liveness { Point }
import ./syntax { Expr, Site, Statement }

// `after_call` has an entry for each `x = f(…)`. It leaves out x, whose old value is overwritten.
// Each list is sorted.
pub data LiveVariables { at_start: List<Text>, after_call: Map<Site, List<Text>> }

// The points where `continue` and `break` go.
type LoopPoints { top: Int, exit: Int }

type Builder { points: List<Point>, call_points: Map<Site, Int> = Map() }

const function_end = 0

pub fn live_variables(body: [Statement]) -> LiveVariables {
  var builder = Builder { points: [Point { reads: [], writes: [], next: [] }] }
  start = builder.block(body, function_end, none)
  live = liveness.live_variables(builder.points)
  var after_call = Map<Site, List<Text>>()
  for site, at in builder.call_points {
    point = builder.points[at]
    after_call[site] =
      live[point.next[0]].keys().filter(name => not point.writes.has(name)).sorted()
  }

  LiveVariables { at_start: live[start].keys().sorted(), after_call }
}

// Adds a point for each statement, from the last to the first, and returns where the block starts.
fn Builder.block(edit self, block: [Statement], after: Int, enclosing: LoopPoints?) -> Int {
  var start = after
  for statement in reverse block { start = @statement(statement, start, enclosing) }
  start
}

fn Builder.statement(edit self, statement: Statement, after: Int, enclosing: LoopPoints?) -> Int {
  at = @points.size
  reads = statement.expressions().flat_map(expr => syntax.variables_in(expr))
  @points.push(Point { reads, writes: statement.targets(), next: [] })
  if statement.action is :assign([_], [:call(call)]) { @call_points[call.site] = at }
  next: List<Int> = match statement.action {
    :assign(_, _) | :unpack(_, _) | :evaluate(_) | :print(_) => [after]
    :finish(_) => []
    :branch(_, yes, no) => [@block(yes, after, enclosing), @block(no, after, enclosing)]
    :repeat(condition, body) => {
      inside = @block(body, at, LoopPoints { top: at, exit: after })
      if condition is none { [inside] } else { [inside, after] }
    }
    :leave => [enclosing?.exit else panic("a break is inside a loop")]
    :again => [enclosing?.top else panic("a continue is inside a loop")]
  }

  @points[at].next = next
  at
}
