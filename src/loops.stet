// The last pass over a group, after hoisting. It merges the members into one loop, in which
// `return f(…)` is a jump and `x = f(…)` saves a frame and then jumps.
//
// The loop is a row of `if step == N` blocks, called states. The first ones are where the members
// start, and more are added wherever control can arrive by a jump. A frame is a list of the state
// to resume and the saved variables. The frame at the bottom resumes a state that returns. In a
// long row, nested `if step < N` blocks let a jump skip half of the states at a time.
import ./calls
import ./flow
import ./names { Names }
import ./syntax { Call, Expr, Function, Site, Statement, applied, assignment, integer }

const max_states_without_halving = 8

pub type Treatment = jump | frame(resume: Int, saved: List<Text>)

// If there are several members, the first function has the loop, and the others enter it.
pub data Merged { functions: List<Function>, treatments: Map<Site, Treatment> }

type State { note: Text, body: List<Statement> = [] }

// The states where `continue` and `break` go, in a loop of the source that had to be taken apart.
type LoopStates { top: Int, exit: Int? }

// Where a block runs: its first state, the one that follows it unless it just carries on, and the
// nearest loop.
type Place { state: Int, then: Int? = none, enclosing: LoopStates? = none }

type Merger {
  members: List<Function>,
  entries: Map<Text, Int>,
  states: List<State>,
  step: Text,
  stack: Text,
  result: Text,
  has_frames: Bool = false,
  saved_at: Map<Site, List<Text>> = Map(),
  treatments: Map<Site, Treatment> = Map(),
}

// `starts` has the parameters that were added for accumulators, which the loop sets up for itself.
pub fn merged(members: [Function], starts: Map<Text, Expr>, edit function_names: Names) -> Merged {
  var variables = names.avoiding_variables_of(members)
  var merger = with_states(members, starts, edit variables)
  functions = merger.functions(starts, edit function_names)
  Merged { functions, treatments: merger.treatments }
}

// Like `merged`, but only the members in `entered` are printed. Each passes the loop a list of just
// its own arguments, which an extra state unpacks.
pub fn shared(
  name: Str,
  members: [Function],
  starts: Map<Text, Expr>,
  entered: Set<Text>,
) -> Merged {
  var variables = names.avoiding_variables_of(members)
  var merger = with_states(members, starts, edit variables)
  list = variables.fresh("arguments")
  var entrances = List<Function>()
  for member in merger.members.filter(member => entered.has(member.name)) {
    arguments = applied(:list, member.parameters.map(parameter => Expr.variable(parameter)))
    entrances.push(calling(member, name, [integer(merger.entry_state(member, list)), arguments]))
  }

  parameters = [merger.step, list]
  body = merger.body(starts, parameters)
  Merged {
    functions: [Function { name, parameters, body }] + entrances,
    treatments: merger.treatments,
  }
}

// Splits the members into states, and leaves them only the parameters that the programmer wrote.
fn with_states(members: [Function], starts: Map<Text, Expr>, edit variables: Names) -> Merger {
  var merger = Merger {
    members,
    entries: syntax.Program { functions: members }.positions(),
    states: members.map(member => State { note: "Start of {member.name}." }),
    step: variables.fresh("step"),
    stack: variables.fresh("stack"),
    result: variables.fresh("result"),
  }

  merger.has_frames = members.any(member => {
    syntax.any_statement(member.body, statement => merger.needs_frame(statement))
  })

  merger.choose_saved_variables()
  for entry, member in members {
    body = merger.block(member.body, Place { state: entry })
    merger.states[entry].body = body
  }

  for edit member in merger.members { member.parameters.retain(name => not starts.has(name)) }
  merger
}

// A frame holds a variable only if it may still be read, and the loop may have overwritten it.
fn Merger.choose_saved_variables(edit self) {
  var overwritten = Set<Text>()
  for member in @members {
    syntax.each_statement(member.body, statement => overwritten.extend(statement.targets()))
    for call in calls.in_block(member.body) {
      if @entries.has(call.callee) { overwritten.extend(@passing(call).targets()) }
    }
  }

  for site, live in flow.live_after_calls(@members) {
    @saved_at[site] = live.filter(name => overwritten.has(name))
  }
}

fn Merger.passing(self, call: Call) -> Statement {
  calls.passing(call, @members[@entries[call.callee]].parameters)
}

fn Merger.needs_frame(self, statement: Statement) -> Bool {
  statement.action is :assign([_], [:call(call)]) and @entries.has(call.callee)
}

// Whether the block needs more states than the one that it starts in.
fn Merger.splits(self, block: [Statement]) -> Bool {
  block.any(statement => match statement.action {
    :branch(_, yes, no) => @splits(yes) or @splits(no)
    :repeat(_, body) => @needs_outer_loop(body)
    else => @needs_frame(statement)
  })
}

// A `continue` inside an inner loop can't reach the outer one, so such a loop has to be taken
// apart.
fn Merger.needs_outer_loop(self, body: [Statement]) -> Bool {
  returns = syntax.any_statement(body, statement => statement.action is :finish(_))
  (returns and @has_frames) or calls.in_block(body).any(call => @entries.has(call.callee))
}

fn Merger.new_state(edit self, take note: Text) -> Int {
  @states.push(State { note })
  @states.size - 1
}

// Returns the part of the block that runs in its first state, and fills in any that follow.
fn Merger.block(edit self, block: [Statement], place: Place) -> List<Statement> {
  var parts: List<(Int, List<Statement>)> = [(place.state, [])]
  for index, statement in block {
    edit part = parts[parts.size - 1]
    then = if index == block.size - 1 { place.then } else { none }
    next = @statement(statement, Place { ..place, state: part.0, then }, edit part.1)
    if next is some(state) { parts.push((state, replace(edit @states[state].body, []))) }
  }

  edit last = parts[parts.size - 1]
  if place.then is some(then) and syntax.falls_through(last.1) { last.1.append(@go(then, last.0)) }
  for (state, body) in parts[1..] { @states[state].body = body }
  parts[0].1
}

// Returns the new state that the next statement belongs in, if it doesn't belong in `out`.
fn Merger.statement(
  edit self,
  statement: Statement,
  place: Place,
  edit out: List<Statement>,
) -> Int? {
  match statement.action {
    :assign([target], [:call(call)]) if @entries.has(call.callee) => {
      return @call_with_frame(target, call, place.state, edit out)
    }
    :finish(:call(call)) if @entries.has(call.callee) => {
      @treatments[call.site] = :jump
      out.append(@enter(call, place.state))
    }
    :finish(value) if @has_frames => out.append([
      assignment(@result, value),
      assignment(@step, applied(:head, [@top_frame()])),
      Statement { action: :again },
    ])
    :branch(condition, yes, no) => {
      needs_join =
        (@splits(yes) and syntax.falls_through(yes)) or (@splits(no) and syntax.falls_through(no))
      join = if needs_join {
        place.then else @new_state("After the if at line {statement.line}.")
      } else {
        none
      }

      inside = Place { ..place, then: join }
      out.push(Statement { action: :branch(condition, @block(yes, inside), @block(no, inside)) })
      if join != place.then { return join }
    }
    :repeat(condition, body) if @needs_outer_loop(body) => {
      top = @new_state("Top of the loop at line {statement.line}.")
      exit = if syntax.falls_through([statement]) {
        place.then else @new_state("After the loop at line {statement.line}.")
      } else {
        none
      }

      var turn = List<Statement>()
      if condition is some(tested) {
        leave = @go(exit else panic("a while can end"), top)
        turn.push(Statement { action: :branch(applied(:invert, [tested]), leave, []) })
      }

      turn.append(@block(body, Place {
        state: top,
        then: top,
        enclosing: LoopStates { top, exit },
      }))

      @states[top].body = turn
      out.append(@go(top, place.state))
      if exit != place.then { return exit }
    }
    :leave =>
      out.append(@go(place.enclosing?.exit else panic("a break is inside a loop"), place.state))
    :again =>
      out.append(@go(place.enclosing?.top else panic("a continue is inside a loop"), place.state))
    else => out.push(statement)
  }

  none
}

fn Merger.go(self, to: Int, from: Int) -> List<Statement> {
  again = Statement { action: :again }
  if to == from { [again] } else { [assignment(@step, integer(to)), again] }
}

fn Merger.enter(self, call: Call, from: Int) -> List<Statement> {
  passing = @passing(call)
  jump = @go(@entries[call.callee], from)
  if passing.targets().is_empty() { jump } else { [passing] + jump }
}

fn Merger.top_frame(self) -> Expr { applied(:head, [:variable(@stack)]) }

// Returns the state that resumes after the call.
fn Merger.call_with_frame(
  edit self,
  target: Str,
  call: Call,
  from: Int,
  edit out: List<Statement>,
) -> Int {
  saved = @saved_at[call.site]
  resume = @new_state("Back from {call.callee}, called at line {call.site.line}.")
  @treatments[call.site] = :frame(resume, saved)
  frame = applied(:list, [integer(resume)] + saved.map(name => Expr.variable(name)))
  out.push(assignment(@stack, applied(:cons, [frame, :variable(@stack)])))
  out.append(@enter(call, from))

  var restore = List<Statement>()
  if not saved.is_empty() {
    restore.push(Statement { action: :unpack([syntax.discard] + saved, @top_frame()) })
  }

  restore.push(assignment(@stack, applied(:tail, [:variable(@stack)])))
  if target != syntax.discard { restore.push(assignment(target, :variable(@result))) }
  @states[resume].body = restore
  resume
}

// Returns the state for a call from outside, whose arguments are in the variable `list`.
fn Merger.entry_state(edit self, member: Function, list: Str) -> Int {
  start = @entries[member.name]
  if member.parameters.is_empty() { return start }
  entry = @new_state("Entry to {member.name}.")
  unpack = Statement { action: :unpack(member.parameters, :variable(list)) }
  @states[entry].body = [unpack] + @go(start, entry)
  entry
}

fn Merger.functions(
  edit self,
  starts: Map<Text, Expr>,
  edit function_names: Names,
) -> List<Function> {
  parameters = Set.of(@members.flat_map(member => member.parameters)).keys()
  body = @body(starts, parameters)
  if @members is [only] { return [Function { ..only, body }] }

  name = function_names.fresh("{@members[0].name}_group")
  [Function { name, parameters: [@step] + parameters, body }] + @members.map(member => {
    calling(
      member,
      name,
      [integer(@entries[member.name])] + parameters.map(parameter => {
        if member.parameters.has(parameter) { Expr.variable(parameter) } else { integer(0) }
      }),
    )
  })
}

// The member, with nothing left to do but call the function that has its loop.
fn calling(member: Function, callee: Str, take arguments: List<Expr>) -> Function {
  call = Call { callee, arguments, site: Site { line: 0, column: 0 } }
  Function { ..member, body: [Statement { action: :finish(:call(call)) }] }
}

// The loop, and what sets it up.
fn Merger.body(edit self, starts: Map<Text, Expr>, parameters: [Text]) -> List<Statement> {
  var setup = starts.map((name, value) => assignment(name, value))
  if @members.size == 1 and @states.size > 1 { setup.push(assignment(@step, integer(0))) }
  if @has_frames {
    done = @new_state("The first call has returned.")
    @states[done].body = [Statement { action: :finish(:variable(@result)) }]
    setup.push(assignment(@stack, applied(:list, [applied(:list, [integer(done)])])))
  }

  @placeholders(parameters + starts.keys() + [@step, @stack])
    + setup
    + [Statement { action: :repeat(none, @dispatch()) }]
}

fn Merger.dispatch(self) -> List<Statement> {
  halves = @states.size > max_states_without_halving
  var row = List<Statement>()
  for number, state in @states {
    // Running off the end of a state is as good as `continue`, since every state tests `step`
    // first. It's slower in a long row, though, unless the very next state is due.
    again = Statement { action: :again }
    var body = state.body
    drop_last_continue(edit body, if halves { @go(number + 1, number) } else { [again] })
    if @states.size == 1 { return body }
    row.push(Statement { action: :branch(@step_test(:equal, number), body, []), note: state.note })
  }

  if halves { @halved(row, 0) } else { row }
}

// `row` has the states from number `first` on. Its upper half needs no `else`, since a state in the
// lower half only runs on into it to reach its first state.
fn Merger.halved(self, row: [Statement], first: Int) -> List<Statement> {
  half = row.size / 2
  if half < 2 { return copy row }
  lower = @halved(row[..half], first)
  [Statement { action: :branch(@step_test(:less, first + half), lower, []) }]
    + @halved(row[half..], first + half)
}

fn Merger.step_test(self, comparison: syntax.Operator, number: Int) -> Expr {
  applied(comparison, [:variable(@step), integer(number)])
}

// Drops the `continue` from each path whose last statements are `ending`.
fn drop_last_continue(edit block: List<Statement>, ending: [Statement]) {
  if block.ends_with(ending) {
    _ = block.pop()
  } else if not block.is_empty() and edit block[block.size - 1].action is :branch(_, yes, no) {
    drop_last_continue(edit yes, ending)
    drop_last_continue(edit no, ending)
  }
}

// The checker can't see which states follow which, so a variable that's carried from one to another
// needs some value at the start. That value is never read.
fn Merger.placeholders(self, have_values: [Text]) -> List<Statement> {
  var carried = Set<Text>()
  for state in @states {
    carried.extend(flow.live_at_start([Statement { action: :repeat(none, state.body) }]))
  }

  carried.remove_all(Set.of(have_values))
  if carried.is_empty() { return [] }
  [Statement { action: :assign(carried.keys().sorted(), carried.map(_ => integer(0))) }]
}
