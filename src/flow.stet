// Builds a flow graph, to say which variables may still be read.
import ./calls
import ./liveness { Point }
import ./syntax { Call, Function, Site, Statement }

// The points where `continue` and `break` go.
type LoopPoints { top: Int, exit: Int }

// Where a member of the group starts.
type Entry { point: Int, parameters: List<Text> }

type Builder {
  points: List<Point> = [Point { reads: [], writes: [], next: [] }],
  entries: Map<Text, Entry> = Map(),
  resume_points: Map<Site, Int> = Map(),
}

const function_end = 0

// The list is sorted. Every call counts as reading its arguments.
pub fn live_at_start(body: [Statement]) -> List<Text> {
  var builder = Builder {}
  start = builder.block(body, function_end, none)
  liveness.live_variables(builder.points)[start].keys().sorted()
}

// Has a sorted list for each `x = f(…)` among hoisted members. It leaves out x, whose old value is
// overwritten. The graph follows calls into the members, since the loop doesn't touch a variable
// that's passed on under its own name. That's only read if the callee may read it.
pub fn live_after_calls(members: [Function]) -> Map<Site, List<Text>> {
  var builder = Builder {}
  for member in members {
    builder.entries[member.name] = Entry { point: builder.add([]), parameters: member.parameters }
  }

  for member in members {
    start = builder.block(member.body, function_end, none)
    builder.points[builder.entries[member.name].point].next = [start]
  }

  live = liveness.live_variables(builder.points)
  Map.of_pairs(builder.resume_points.map((site, at) => (site, live[at].keys().sorted())))
}

fn Builder.add(edit self, take next: List<Int>, take writes: List<Text> = []) -> Int {
  @points.push(Point { reads: [], writes, next })
  @points.size - 1
}

// Adds points for each statement, from the last to the first, and returns where the block starts.
fn Builder.block(edit self, block: [Statement], after: Int, enclosing: LoopPoints?) -> Int {
  var start = after
  for statement in reverse block { start = @statement(statement, start, enclosing) }
  start
}

fn Builder.enter(edit self, call: Call) -> Int {
  entry = @entries[call.callee]
  @statement(calls.passing(call, entry.parameters), entry.point, none)
}

fn Builder.statement(edit self, statement: Statement, after: Int, enclosing: LoopPoints?) -> Int {
  if statement.action is :finish(:call(call)) and @entries.has(call.callee) { return @enter(call) }
  if statement.action is :assign([_], [:call(call)]) and @entries.has(call.callee) {
    resume = @add([after], writes: statement.targets())
    @resume_points[call.site] = resume
    return @add([@enter(call), resume])
  }

  at = @points.size
  reads = statement.expressions().flat_map(expr => syntax.variables_in(expr))
  @points.push(Point { reads, writes: statement.targets(), next: [] })
  next: List<Int> = match statement.action {
    :assign(_, _) | :unpack(_, _) | :evaluate(_) | :print(_) => [after]
    :finish(_) => []
    :branch(_, yes, no) => [@block(yes, after, enclosing), @block(no, after, enclosing)]
    :repeat(condition, body) => {
      inside = @block(body, at, LoopPoints { top: at, exit: after })
      if condition is none { [inside] } else { [inside, after] }
    }
    :leave => [enclosing?.exit else panic("a break is inside a loop")]
    :again => [enclosing?.top else panic("a continue is inside a loop")]
  }

  @points[at].next = next
  at
}
