// Does the work of the functions that are too deep for the stack in one shared loop.
//
// Each recursive group first gets the accumulators that it has in its own loop. Then every call
// that won't stay real is hoisted, as recursive ones were, and all the functions are merged.
import ./accumulators { Accumulated }
import ./calls { Group }
import ./depth { Depths }
import ./early
import ./hoist
import ./knowledge { Knowledge }
import ./loops
import ./names { Names, Reserved }
import ./pending { Decision, Plan }
import ./routes
import ./syntax { Call, Expr, Function, Program, Site, Statement }
import ./translator { RewrittenGroup }

// `work` has every function whose work the loop does, as if they were one group. Those in
// `too_deep` now only call the loop.
pub data SharedLoop { limit: Int, too_deep: Set<Text>, work: RewrittenGroup }

// What the passes have made of the loop's functions so far.
type Fitter {
  in_loop: Set<Text>,
  reserved: Reserved,
  hoisted: Map<Text, Function> = Map(),
  decisions: Map<Site, Decision> = Map(),
  starts: Map<Text, Expr> = Map(),
  updates: Map<Site, List<Statement>> = Map(),
  copies: Map<Site, Int> = Map(),
}

// `depths` are those of the plain rewrite, and `known` has to have every function. Returns none if
// they all fit.
pub fn shared_loop(
  source: Program,
  depths: Depths,
  limit: Int,
  edit known: Knowledge,
  edit function_names: Names,
) -> SharedLoop? {
  groups = groups_in_loop(source, depths, limit)
  if groups.is_empty() { return none }
  in_loop = Set.of(groups.flat_map(group => group.names()))
  members = source.functions.filter(function => in_loop.has(function.name))
  too_deep = in_loop.filter(name => depths[name] > limit)
  var fitter = Fitter { in_loop, reserved: Frozen.of(names.avoiding_variables_of(members).taken) }
  for group in groups { fitter.add(group, edit known) }
  var hoisted = members.map(member => fitter.hoisted[member.name])
  for edit function in hoisted { fitter.complete_calls(edit function.body) }
  ready = fitter.with_final_calls(hoisted)
  merged = loops.shared(function_names.fresh("shared_loop"), ready, fitter.starts, too_deep)
  SharedLoop {
    limit,
    too_deep,
    work: RewrittenGroup {
      source: Group { members, is_recursive: groups.any(group => group.is_recursive) },
      hoisted,
      decisions: fitter.decisions,
      accumulated: Accumulated { members: ready, starts: fitter.starts, updates: fitter.updates },
      merged,
    },
  }
}

// A real call from the loop has two calls above it: the loop, and the function that entered it.
fn groups_in_loop(source: Program, depths: Depths, limit: Int) -> List<Group> {
  var called = Set<Text>(), found = List<Group>()
  for group in reverse calls.groups(source) {
    deepest = depths[group.members[0].name]
    is_called = group.members.any(member => called.has(member.name))
    if deepest > limit or (is_called and deepest > limit - 2) {
      called.extend(calls.callees_of(group.members))
      found.push(group)
    }
  }

  found
}

fn Fitter.add(edit self, group: Group, edit known: Knowledge) {
  members = if group.is_recursive { @with_accumulators(group, edit known) } else { group.members }
  callees = Set.of(calls.callees_of(members).filter(callee => @in_loop.has(callee)))
  for function in hoist.with_calls_lifted(members, callees, copies_returns: false, @reserved) {
    @hoisted[function.name] = function
  }
}

// The decisions are those of the group's own loop, since they don't depend on the added names.
fn Fitter.with_accumulators(edit self, group: Group, edit known: Knowledge) -> List<Function> {
  var hoisted = hoist.hoisted(group, @reserved)
  var decisions = pending.decisions(hoisted, edit known)
  early.evaluate_calls_first(edit hoisted, edit decisions, @in_loop, @reserved)
  accumulated = accumulators.introduced(hoisted, decisions, @reserved)
  for site, decision in decisions { @decisions[site] = decision }
  for name, start in accumulated.starts { @starts[name] = start }
  for site, updates in accumulated.updates { @updates[site] = updates }
  accumulated.members
}

// Starts the accumulators of each callee in another group, and numbers the copies of each call.
fn Fitter.complete_calls(edit self, edit block: List<Statement>) {
  for edit statement in block {
    match edit statement.action {
      :assign(_, [:call(call)]) | :finish(:call(call)) => @complete(edit call)
      :branch(_, yes, no) => {
        @complete_calls(edit yes)
        @complete_calls(edit no)
      }
      :repeat(_, body) => @complete_calls(edit body)
      else => {}
    }
  }
}

fn Fitter.complete(edit self, edit call: Call) {
  callee = @hoisted.get(call.callee) else return
  call.arguments.append(callee.parameters[call.arguments.size..].map(name => @starts[name]))
  earlier = @copies.get(call.site) else 0
  @copies[call.site] = earlier + 1
  call.site.copy_number = earlier
}

// Decides each `x = f(…)` between groups. It's final if its value is just returned, which it never
// is where an accumulator is still to be applied.
fn Fitter.with_final_calls(edit self, hoisted: [Function]) -> List<Function> {
  routes_after = routes.after_calls(hoisted)
  var decided = Map<Site, Decision>()
  for function in hoisted {
    syntax.each_statement(function.body, statement => {
      if statement.action is :assign([_], [:call(call)]) and @in_loop.has(call.callee) {
        is_final = routes_after.get(call.site) is some(route)
          and route.all(leg => leg.next == :variable(leg.variable))
        decided[call.site] = @decisions.get_or_insert(
          call.site,
          if is_final {
            :accumulate(Plan { operations: [], may_fail_sooner: false })
          } else {
            :keep_frame(:no_room)
          },
        )
      }
    })
  }

  accumulators.introduced(hoisted, decided).members
}
