// Follows the value of each recursive call in hoisted code, on its way to a `return`.
import ./meaning { Outcome, Thing, World, evaluate }
import ./syntax { Expr, Function, Site, Statement }

// The value so far is put in `variable`, and then `next` is evaluated.
pub data Leg { variable: Text, next: Expr }

// The leg that ends with the return is first, so `r = f(); s = r + 1; return 2 * s` has the legs
// (s, 2 * s) and (r, r + 1).
pub type Route = List<Leg>

// What's printed and returned once the call has given r.
pub spec fn followed(route: [Leg], r: Thing, world: World) -> Outcome {
  leg = route.last() else return Outcome { ending: :gives(r) }
  later = world.set(leg.variable, r)
  outcome = evaluate(leg.next, later)
  thing = outcome.value() else return outcome
  outcome.then(followed(route[..route.size - 1], thing, later))
}

// All that's left for a function to do: it evaluates `next`, whose value takes the route.
data Remainder { next: Expr, route: Route }

type Finder { members: Set<Text>, found: Map<Site, Route> = Map() }

// Has a route for each `x = f(…)` that's followed by nothing but assignments to one variable, and
// then a return. It may lead out of an `if`, or out of a loop by `break`, but not past another
// `x = f(…)`.
pub fn after_calls(members: [Function]) -> Map<Site, Route> {
  var finder = Finder { members: Set.of(members.map(member => member.name)) }
  for member in members { finder.block(member.body, none, none) }
  finder.found
}

// A remainder is none where there's anything else to do.
fn Finder.block(edit self, block: [Statement], at_end: Remainder?, at_break: Remainder?) {
  var remainder = at_end
  for statement in reverse block { remainder = @before(statement, remainder.take(), at_break) }
}

fn Finder.before(
  edit self,
  statement: Statement,
  take after: Remainder?,
  at_break: Remainder?,
) -> Remainder? {
  match statement.action {
    :finish(value) => return Remainder { next: value, route: [] }
    :leave => return at_break
    :assign([variable], [value]) => {
      Remainder { next, route: later_legs } = take try after
      var route = later_legs
      route.push(Leg { variable, next })
      if value is :call(call) and @members.has(call.callee) {
        @found[call.site] = route
      } else {
        return Remainder { next: value, route }
      }
    }
    :branch(_, yes, no) => {
      @block(yes, after, at_break)
      @block(no, after, at_break)
    }
    :repeat(_, body) => @block(body, none, after)
    :assign(_, _) | :unpack(_, _) | :evaluate(_) | :print(_) | :again => {}
  }

  none
}
