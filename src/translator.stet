// Runs the passes over each recursive group, and puts the program back together.
import ./accumulators
import ./acyclic
import ./calls
import ./checker
import ./choices { LoopWork }
import ./depth { Depths }
import ./fitting { SharedLoop }
import ./hoist
import ./knowledge { Knowledge }
import ./loops
import ./names { Names }
import ./parser
import ./pending
import ./printer
import ./syntax { Function, Mistake, Program }

// `program` is read back from `text`, so what runs is what the programmer is shown. `groups` has
// the recursive groups whose own loops are printed.
pub data Translation {
  text: Text,
  program: Program,
  depths: Depths,
  groups: List<LoopWork>,
  shared: SharedLoop?,
}

// The loops add a few levels, which takes code that was just shallow enough over the limit.
pub type TooDeepOnceRewritten {}

// The source has to have been checked. `fit` is the greatest depth that a function may have, and at
// least 2.
pub fn translate(source: Program, fit: Int? = none) -> Translation {
  // The program that's run is the one that the text spells.
  claim if succeeds { checker.read_program(result.text) == result.program }

  // No function of the result calls itself, directly or through others.
  claim if succeeds {
    every chain: List<Text> { not acyclic.is_cycle(result.program, chain) }
  }

  // No chain of calls is longer than the depth of its first function, or than `fit`.
  claim if succeeds {
    every chain: List<Text> {
      if acyclic.is_chain(result.program, chain) {
        (result.depths.get(chain[0]) is some(deepest) and chain.size <= deepest)
          and if fit is some(limit) { chain.size <= limit }
      }
    }
  }

  var function_names = names.avoiding(source.functions.map(function => function.name))
  var known = Knowledge(), shared: SharedLoop? = none
  var groups = rewritten_groups(source, edit known, edit function_names)
  if fit is some(limit) {
    plain_depths = depth.of_functions(assembled(source, groups, none))
    shared = fitting.shared_loop(source, plain_depths, limit, edit known, edit function_names)
    groups.retain(group => plain_depths[group.source[0].name] <= limit)
  }

  text = printer.program_text(assembled(source, groups, shared))
  program = read_back(text)
  depths = depth.of_functions(program)
  if not acyclic.keeps_within(program, depths, fit else Int.max_value()) {
    panic("the rewritten program recurses, or is too deep")
  }

  Translation { text, program, depths, groups, shared }
}

fn rewritten_groups(
  source: Program,
  edit known: Knowledge,
  edit function_names: Names,
) -> List<LoopWork> {
  var groups = List<LoopWork>()
  for group in calls.groups(source) {
    hoisted = hoist.hoisted(group)
    known.add(hoisted, group.is_recursive)
    if not group.is_recursive { continue }
    decisions = pending.decisions(hoisted, edit known)
    accumulated = accumulators.introduced(hoisted, decisions)
    merged = loops.merged(accumulated.members, accumulated.starts, edit function_names)
    groups.push(LoopWork {
      source: group.members,
      prepared: accumulated.members,
      starts: accumulated.starts,
      choices: accumulated.choices,
      merged,
    })
  }

  groups
}

// Each loop stands before the first function that enters it.
fn assembled(source: Program, groups: [LoopWork], shared: SharedLoop?) -> Program {
  var replacements = Map<Text, List<Function>>()
  for group in groups {
    for name in group.names() { replacements[name] = [] }
    replacements[group.source[0].name] = group.merged.functions
  }

  if shared is some(fitted) {
    printed = fitted.work.merged.functions
    for function in printed[1..] { replacements[function.name] = [function] }
    replacements[printed[1].name].insert(0, printed[0])
  }

  var functions = List<Function>()
  for function in source.functions {
    if replacements.swap_remove(function.name) is some(replacement) {
      functions.append(replacement)
    } else {
      functions.push(function)
    }
  }

  Program { functions }
}

fn read_back(text: Str) -> Program {
  checker.read_program(text) catch Mistake(mistake) {
    if mistake.message == parser.too_deep { fail TooDeepOnceRewritten {} }
    panic("the rewritten program has a mistake")
  }
}
