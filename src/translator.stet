// Runs the passes over each recursive group, and puts the program back together.
import ./acyclic
import ./calls
import ./checker
import ./hoist
import ./loops
import ./names
import ./parser
import ./printer
import ./syntax { Function, Mistake, Program }

// `program` is read back from `text`, so what runs is what the programmer is shown.
pub data Translation { text: Text, program: Program }

// The loops add a few levels, which takes code that was just shallow enough over the limit.
pub type TooDeepOnceRewritten {}

// The source has to have been checked.
pub fn translate(source: Program) -> Translation {
  // No function of the result calls itself, directly or through others.
  claim if succeeds {
    every chain: List<Text> { not acyclic.is_cycle(result.program, chain) }
  }

  var function_names = names.avoiding(source.functions.map(function => function.name))
  var replacements = Map<Text, List<Function>>()
  for group in calls.groups(source) {
    if not group.is_recursive { continue }
    merged = loops.merged(hoist.hoisted(group), edit function_names)
    for member in group.members { replacements[member.name] = [] }
    replacements[group.members[0].name] = merged.functions
  }

  functions = source.functions.flat_map(function => replacements.get(function.name) else [function])
  text = printer.program_text(Program { functions })
  program = read_back(text)
  if not acyclic.calls_only_downward(program, callees_first(program)) {
    panic("the rewritten program still recurses")
  }

  Translation { text, program }
}

fn callees_first(program: Program) -> acyclic.Ranks {
  var ranks = acyclic.Ranks()
  for rank, group in calls.groups(program) {
    for member in group.members { ranks[member.name] = rank }
  }

  ranks
}

fn read_back(text: Str) -> Program {
  checker.read_program(text) catch Mistake(mistake) {
    if mistake.message == parser.too_deep { fail TooDeepOnceRewritten {} }
    panic("the rewritten program has a mistake")
  }
}
