// Does the work of the functions that are too deep for the stack in one shared loop.
//
// Each recursive group first gets the accumulators that it has in its own loop. Then every call
// that won't stay real is hoisted, as recursive ones were, and all the functions are merged.
import ./accumulators
import ./calls { Group }
import ./choices { Choice, LoopWork }
import ./depth { Depths }
import ./fitting_operands
import ./hoist
import ./knowledge { Knowledge }
import ./loops
import ./names { Names, Reserved }
import ./pending
import ./routes { Route }
import ./syntax { Call, Expr, Function, Program, Site, Statement }

// The functions in `too_deep` now only call the loop. `work` has those, and each callee that
// there's no room to call from the loop. Such a callee is still printed by itself too.
pub data SharedLoop { limit: Int, too_deep: Set<Text>, work: LoopWork }

// What the passes have made of the loop's functions so far.
type Fitter {
  in_loop: Set<Text>,
  reserved: Reserved,
  hoisted: Map<Text, Function> = Map(),
  starts: Map<Text, Expr> = Map(),
  choices: Map<Site, Choice> = Map(),
  copies: Map<Site, Int> = Map(),
}

// `depths` are those of the plain rewrite, and `known` has to have every function. Returns none if
// they all fit.
pub fn shared_loop(
  source: Program,
  depths: Depths,
  limit: Int,
  edit known: Knowledge,
  edit function_names: Names,
) -> SharedLoop? {
  groups = groups_in_loop(source, depths, limit)
  if groups.is_empty() { return none }
  in_loop = Set.of(groups.flat_map(group => group.names()))
  members = source.functions.filter(function => in_loop.has(function.name))
  too_deep = in_loop.filter(name => depths[name] > limit)
  var fitter = Fitter { in_loop, reserved: Frozen.of(names.avoiding_variables_of(members).taken) }
  for group in groups { fitter.add(group, edit known) }
  var prepared = members.map(member => fitter.hoisted[member.name])
  for edit function in prepared { fitter.complete_calls(edit function.body) }
  routes_after = routes.after_calls(prepared)
  for edit function in prepared {
    fitter.choose_for_other_calls(edit function.body, routes_after)
  }

  merged = loops.shared(function_names.fresh("shared_loop"), prepared, fitter.starts, too_deep)
  SharedLoop {
    limit,
    too_deep,
    work: LoopWork {
      source: members,
      prepared,
      starts: fitter.starts,
      choices: fitter.choices,
      merged,
    },
  }
}

// A real call from the loop has two calls above it: the loop, and the function that entered it.
fn groups_in_loop(source: Program, depths: Depths, limit: Int) -> List<Group> {
  var called = Set<Text>(), found = List<Group>()
  for group in reverse calls.groups(source) {
    deepest = depths[group.members[0].name]
    is_called = group.members.any(member => called.has(member.name))
    if deepest > limit or (is_called and deepest > limit - 2) {
      called.extend(calls.callees_of(group.members))
      found.push(group)
    }
  }

  found
}

fn Fitter.add(edit self, group: Group, edit known: Knowledge) {
  members = if group.is_recursive { @with_accumulators(group, edit known) } else { group.members }
  callees = Set.of(calls.callees_of(members).filter(callee => @in_loop.has(callee)))
  for function in hoist.with_calls_lifted(members, callees, copies_returns: false, @reserved) {
    @hoisted[function.name] = function
  }
}

// The decisions are those of the group's own loop, since they don't depend on the added names.
fn Fitter.with_accumulators(edit self, group: Group, edit known: Knowledge) -> List<Function> {
  var hoisted = hoist.hoisted(group, @reserved)
  var decisions = pending.decisions(hoisted, edit known)
  fitting_operands.evaluate_calls_first(edit hoisted, edit decisions, @in_loop, @reserved)
  accumulated = accumulators.introduced(hoisted, decisions, @reserved)
  for name, start in accumulated.starts { @starts[name] = start }
  for site, choice in accumulated.choices { @choices[site] = choice }
  accumulated.members
}

// Starts the accumulators of each callee in another group, and numbers the copies of each call.
fn Fitter.complete_calls(edit self, edit block: List<Statement>) {
  for edit statement in block {
    match edit statement.action {
      :assign(_, [:call(call)]) | :finish(:call(call)) => @complete(edit call)
      :branch(_, yes, no) => {
        @complete_calls(edit yes)
        @complete_calls(edit no)
      }
      :repeat(_, body) => @complete_calls(edit body)
      else => {}
    }
  }
}

fn Fitter.complete(edit self, edit call: Call) {
  callee = @hoisted.get(call.callee) else return
  call.arguments.append(callee.parameters[call.arguments.size..].map(name => @starts[name]))
  earlier = @copies.get(call.site) else 0
  @copies[call.site] = earlier + 1
  call.site.copy_number = earlier
}

// Makes the choice for each call between groups, which is the only kind that has none yet. If its
// value is just returned, `x = f(…)` becomes `return f(…)`, which the loop does by a jump.
fn Fitter.choose_for_other_calls(
  edit self,
  edit block: List<Statement>,
  routes_after: Map<Site, Route>,
) {
  for at in 0..block.size {
    edit action = block[at].action
    match edit action {
      :finish(:call(call)) if @needs_choice(call) => @choices[call.site] = :jump
      :assign([_], [:call(call)]) if @needs_choice(call) => {
        if routes_after.get(call.site) is some(route) and is_only_returned(route) {
          @choices[call.site] = :jump
          action = :finish(:call(copy call))
        } else {
          @choices[call.site] = :no_room
        }
      }
      :branch(_, yes, no) => {
        @choose_for_other_calls(edit yes, routes_after)
        @choose_for_other_calls(edit no, routes_after)
      }
      :repeat(_, body) => @choose_for_other_calls(edit body, routes_after)
      else => {}
    }

    // Whatever follows was only there to carry the values of calls that are now final.
    if not syntax.falls_through(block[..=at]) { return block.truncate(at + 1) }
  }
}

fn Fitter.needs_choice(self, call: Call) -> Bool {
  @in_loop.has(call.callee) and not @choices.has(call.site)
}

// This is never so in a group with an accumulator, since its returns have that still to apply.
fn is_only_returned(route: Route) -> Bool { route.all(leg => leg.next == :variable(leg.variable)) }
