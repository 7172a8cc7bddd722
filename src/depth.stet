// How many calls at once each function may need, in a program that has no recursion.
import ./calls
import ./syntax { Program }

pub type Depths = Map<Text, Int>

// A function's depth is 1, plus the greatest depth among those that its text calls.
pub fn of_functions(program: Program) -> Depths {
  var depths = Depths()
  for group in calls.groups(program) {
    if group.is_recursive { panic("the rewritten program still recurses") }
    function = group.members[0]
    below = calls.in_block(function.body).map(call => depths[call.callee])
    depths[function.name] = 1 + (below.max() else 0)
  }

  depths
}

// `printed` has to have been read from its text, since a tie goes by where the calls stand there.
pub fn report(source: Program, printed: Program, depths: Depths) -> Text {
  first = source.functions.min_by(function => -depths[function.name]) else return ""
  lines = source.functions.map(function => "{function.name}: {depths[function.name]}\n")
  "{lines.join("")}Deepest: {deepest_chain(first.name, printed, depths).join(" > ")}\n"
}

fn deepest_chain(first: Str, printed: Program, depths: Depths) -> List<Text> {
  positions = printed.positions()
  var chain: List<Text> = [first]
  loop {
    made = calls.in_block(printed.functions[positions[chain[chain.size - 1]]].body)
    next = made.min_by(call => (-depths[call.callee], call.site.line, call.site.column))
      else return chain
    chain.push(next.callee)
  }
}
