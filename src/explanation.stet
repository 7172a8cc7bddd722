// Says what was done with each call that's no longer real, and why, from what the passes recorded.
import ./calls
import ./choices { LoopWork }
import ./fitting { SharedLoop }
import ./pending { Obstacle }
import ./printer { expr_text }
import ./syntax { Call, Expr, Function, Program, Site, Statement }
import ./translator { Translation }

// What a temporary stands for, in words that can follow "t1 is", and the variables that those name.
type Meaning { words: Text, mentioned: List<Text> = [] }

pub fn explain(source: Program, translation: Translation) -> Text {
  var sections =
    translation.groups.sorted_by(group => group.source[0].line).map(group => group_text(group))
  var changed = Set.of(translation.groups.flat_map(group => group.names()))
  if translation.shared is some(shared) {
    sections.push(shared_text(shared))
    changed.add_all(shared.too_deep)
  }

  plain = source.functions.map(function => function.name).filter(name => not changed.has(name))
  if not plain.is_empty() {
    sections.push("Not recursive, and so not changed: {listed(plain)}.\n")
  }

  sections.join("\n")
}

fn listed(words: [Text]) -> Text {
  if words.size < 2 { return words.join("") }
  "{words[..words.size - 1].join(", ")} and {words[words.size - 1]}"
}

fn group_text(group: LoopWork) -> Text {
  names = group.names()
  heading = if names is [only] {
    "{only} calls itself.\n"
  } else {
    "{listed(names)} call one another, and now share the loop in {group.loop_name()}.\n"
  }

  heading + calls_text(group)
}

fn shared_text(shared: SharedLoop) -> Text {
  (names, loop_name) = (listed(shared.work.names()), shared.work.loop_name())
  "To fit in {shared.limit} calls, {names} share the loop in {loop_name}.\n{calls_text(shared.work)}"
}

fn calls_text(work: LoopWork) -> Text {
  members = Set.of(work.names())
  var out = ""
  for index, member in work.source {
    temporaries = meanings_of_temporaries(member, work.prepared[index])
    var explained = Set<Text>()
    for call in calls.in_block(member.body) {
      if not members.has(call.callee) { continue }
      out.add("  line {call.site.line}: {printer.call_text(call)}\n")
      (choice, mentioned) = choice_lines(call, member.name, work)
      for line in choice + here_lines(mentioned, temporaries, edit explained) {
        out.add("    {line}\n")
      }
    }
  }

  out
}

fn meanings_of_temporaries(member: Function, prepared: Function) -> Map<Text, Meaning> {
  as_written = Map.of(calls.in_block(member.body), call => (call.site, printer.call_text(call)))
  var meanings = Map<Text, Meaning>()
  for name, values in values_of_temporaries(prepared) {
    // One side of a conditional may have become a jump. Its temporary then has
    // just the other side's value, and is explained by that.
    meanings[name] = match (prepared.temporaries[name], values[..]) {
      (:gathered_list(line), _) => Meaning {
        words: "the items so far of the list at line {line}, last first",
      }
      (:conditional(line), [_, _]) => Meaning { words: "the value of a conditional at line {line}" }
      (_, [:call(call)]) => Meaning { words: as_written[Site { ..call.site, copy_number: 0 }] }
      (_, [value]) => Meaning { words: expr_text(value), mentioned: syntax.variables_in(value) }
      else => panic("any other temporary is assigned once")
    }
  }

  meanings
}

// These are read from the function, since the shared loop may lift calls out of a temporary's
// value.
fn values_of_temporaries(function: Function) -> Map<Text, List<Expr>> {
  var values = Map<Text, List<Expr>>()
  syntax.each_statement(function.body, statement => {
    if statement.action is :assign([target], [value]) and function.temporaries.has(target) {
      values.get_or_insert(target, []).push(value)
    }
  })

  values
}

// Returns the lines, and the variables that they name.
fn choice_lines(call: Call, caller: Str, work: LoopWork) -> (List<Text>, List<Text>) {
  match (work.merged.treatments[call.site], work.choices[call.site]) {
    (:jump, :jump) => (["Jump: it's the last thing that {caller} does."], [])
    (:jump, :accumulator(updates, may_fail_sooner)) => accumulator_lines(updates, may_fail_sooner)
    (:frame(_, _), :frame(obstacle)) => frame_lines(call, reason(obstacle), work)
    (:frame(_, _), :no_room) => frame_lines(call, "a real call wouldn't fit", work)
    else => panic("the loop does with each call what was chosen for it")
  }
}

fn accumulator_lines(updates: [Statement], may_fail_sooner: Bool) -> (List<Text>, List<Text>) {
  done = updates.map(update => printer.statement_text(update)).join("; ")
  promise = if may_fail_sooner {
    "That may fail sooner than it did, but the call prints nothing, so no line is lost."
  } else {
    "Doing that before the call can't print anything or add a way to fail."
  }

  mentioned =
    updates.flat_map(update => update.expressions()).flat_map(value => syntax.variables_in(value))
  (["Accumulator: {done}, and then a jump.", promise], mentioned)
}

// Any temporary in a frame's reason is among those that it saves, since it's read after the call.
fn frame_lines(call: Call, why: Str, work: LoopWork) -> (List<Text>, List<Text>) {
  var lines: List<Text> = ["Frame: {why}."], mentioned = List<Text>()

  // Each copy of the call has a frame of its own.
  var site = call.site
  while work.merged.treatments.get(site) is some(:frame(resume, saved)) {
    held = if saved.is_empty() { "no variables" } else { listed(saved) }
    lines.push("It saves {held}, and resumes at step {resume}.")
    mentioned.append(saved)
    site.copy_number += 1
  }

  (lines, mentioned)
}

// Explains each temporary in `mentioned`, and then any that those lines name in turn, unless the
// function's earlier lines have explained it.
fn here_lines(
  mentioned: [Text],
  temporaries: Map<Text, Meaning>,
  edit explained: Set<Text>,
) -> List<Text> {
  var due = Set.of(mentioned).keys().filter(name => temporaries.has(name)), lines = List<Text>()
  explained.extend(due)
  while due.get(lines.size) is some(name) {
    meaning = temporaries[name]
    lines.push("Here {name} is {meaning.words}.")
    for inner in meaning.mentioned {
      if temporaries.has(inner) and explained.add(inner) { due.push(inner) }
    }
  }

  lines
}

fn reason(obstacle: Obstacle) -> Text {
  match obstacle {
    :more_work => "more work follows the call"
    :value_unused => "something else is returned after the call"
    :value_reused => "its value is used more than once"
    :operator(operator) => "an accumulator can't stand for the pending {operator_words(operator)}"
    :passed_to(function) => "its value goes into a call of {function}"
    :may_print(operand) => "{expr_text(operand)} may print, so it has to wait for the call"
    :may_not_end(operand) => "{expr_text(operand)} may never end, so it has to wait for the call"
    :may_fail_before_printing(operand) =>
      "using {expr_text(operand)} may fail, and the call may print first"
    :may_not_be_list(operand) =>
      "an accumulator would need {expr_text(operand)} to be a list, and it may not be"
    :doubtful_return(line, kind) => "an accumulator would need {kind.noun} from every return, and the one at line {line} may give something else"
  }
}

fn operator_words(operator: syntax.Operator) -> Text {
  if operator is :list { "list" } else { "'{operator.spelling}'" }
}
