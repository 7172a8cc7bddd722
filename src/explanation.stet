// Says what was done with each call that's no longer real, and why, from what the passes recorded.
import ./calls
import ./fitting { SharedLoop }
import ./pending { Obstacle, Plan }
import ./printer { expr_text }
import ./syntax { Call, Expr, Function, Program, Site }
import ./translator { RewrittenGroup, Translation }

// What a temporary stands for, in words that can follow "t1 is", and the variables that those name.
type Meaning { words: Text, mentioned: List<Text> = [] }

pub fn explain(source: Program, translation: Translation) -> Text {
  var sections = translation.groups
    .sorted_by(group => group.source.members[0].line)
    .map(group => group_text(group))
  var changed = Set.of(translation.groups.flat_map(group => group.source.names()))
  if translation.shared is some(shared) {
    sections.push(shared_text(shared))
    changed.add_all(shared.too_deep)
  }

  plain = source.functions.map(function => function.name).filter(name => not changed.has(name))
  if not plain.is_empty() {
    sections.push("Not recursive, and so not changed: {listed(plain)}.\n")
  }

  sections.join("\n")
}

fn listed(words: [Text]) -> Text {
  if words.size < 2 { return words.join("") }
  "{words[..words.size - 1].join(", ")} and {words[words.size - 1]}"
}

fn group_text(group: RewrittenGroup) -> Text {
  names = group.source.names()
  heading = if names is [only] {
    "{only} calls itself.\n"
  } else {
    "{listed(names)} call one another, and now share the loop in {group.merged.functions[0].name}.\n"
  }

  heading + calls_text(group)
}

fn shared_text(shared: SharedLoop) -> Text {
  (names, loop_name) = (listed(shared.work.source.names()), shared.work.merged.functions[0].name)
  "To fit in {shared.limit} calls, {names} share the loop in {loop_name}.\n{calls_text(shared.work)}"
}

fn calls_text(group: RewrittenGroup) -> Text {
  members = Set.of(group.source.names())
  var out = ""
  for index, member in group.source.members {
    temporaries = meanings_of_temporaries(member, group.hoisted[index])
    var explained = Set<Text>()
    for call in calls.in_block(member.body) {
      if not members.has(call.callee) { continue }
      out.add("  line {call.site.line}: {printer.call_text(call)}\n")
      (choice, mentioned) = choice_lines(call, member.name, group)
      for line in choice + here_lines(mentioned, temporaries, edit explained) {
        out.add("    {line}\n")
      }
    }
  }

  out
}

fn meanings_of_temporaries(member: Function, hoisted: Function) -> Map<Text, Meaning> {
  as_written = Map.of(calls.in_block(member.body), call => (call.site, printer.call_text(call)))
  var meanings = Map<Text, Meaning>()
  for name, values in values_of_temporaries(hoisted) {
    // In the shared loop, one side of a conditional may have become a jump. Its temporary then has
    // just the other side's value, and is explained by that.
    meanings[name] = match (hoisted.temporaries[name], values[..]) {
      (:gathered_list(line), _) => Meaning {
        words: "the items so far of the list at line {line}, last first",
      }
      (:conditional(line), [_, _]) => Meaning { words: "the value of a conditional at line {line}" }
      (_, [:call(call)]) => Meaning { words: as_written[Site { ..call.site, copy_number: 0 }] }
      (_, [value]) => Meaning { words: expr_text(value), mentioned: syntax.variables_in(value) }
      else => panic("any other temporary is assigned once")
    }
  }

  meanings
}

// These are read from the function, since the shared loop may lift calls out of a temporary's
// value.
fn values_of_temporaries(function: Function) -> Map<Text, List<Expr>> {
  var values = Map<Text, List<Expr>>()
  syntax.each_statement(function.body, statement => {
    if statement.action is :assign([target], [value]) and function.temporaries.has(target) {
      values.get_or_insert(target, []).push(value)
    }
  })

  values
}

// Returns the lines, and the variables that they name. Any temporary in a frame's reason is among
// those that it saves, since it's read after the call.
fn choice_lines(call: Call, caller: Str, group: RewrittenGroup) -> (List<Text>, List<Text>) {
  decision = group.decisions.get(call.site)
  var lines = List<Text>(), mentioned = List<Text>()
  match (group.merged.treatments[call.site], decision) {
    (:jump, none | some(:accumulate(Plan { operations: [], .. }))) =>
      lines.push("Jump: it's the last thing that {caller} does.")
    (:jump, some(:accumulate(plan))) => {
      updates = group.accumulated.updates[call.site]
      lines.push(
        "Accumulator: {updates.map(update => printer.statement_text(update)).join("; ")}, and then a jump."
      )
      lines.push(
        if plan.may_fail_sooner {
          "That may fail sooner than it did, but the call prints nothing, so no line is lost."
        } else {
          "Doing that before the call can't print anything or add a way to fail."
        }
      )

      mentioned = updates
        .flat_map(update => update.expressions())
        .flat_map(value => syntax.variables_in(value))
    }
    (:frame(_, _), some(:keep_frame(obstacle))) => {
      lines.push("Frame: {reason(obstacle)}.")

      // Each copy of the call has a frame of its own.
      var site = call.site
      while group.merged.treatments.get(site) is some(:frame(resume, saved)) {
        held = if saved.is_empty() { "no variables" } else { listed(saved) }
        lines.push("It saves {held}, and resumes at step {resume}.")
        mentioned.append(saved)
        site.copy_number += 1
      }
    }
    else => panic("a call gets a frame exactly when it has an obstacle")
  }

  (lines, mentioned)
}

// Explains each temporary in `mentioned`, and then any that those lines name in turn, unless the
// function's earlier lines have explained it.
fn here_lines(
  mentioned: [Text],
  temporaries: Map<Text, Meaning>,
  edit explained: Set<Text>,
) -> List<Text> {
  var due = Set.of(mentioned).keys().filter(name => temporaries.has(name)), lines = List<Text>()
  explained.extend(due)
  while due.get(lines.size) is some(name) {
    meaning = temporaries[name]
    lines.push("Here {name} is {meaning.words}.")
    for inner in meaning.mentioned {
      if temporaries.has(inner) and explained.add(inner) { due.push(inner) }
    }
  }

  lines
}

fn reason(obstacle: Obstacle) -> Text {
  match obstacle {
    :more_work => "more work follows the call"
    :value_unused => "something else is returned after the call"
    :value_reused => "its value is used more than once"
    :operator(operator) => "an accumulator can't stand for the pending {operator_words(operator)}"
    :passed_to(function) => "its value goes into a call of {function}"
    :may_print(operand) => "{expr_text(operand)} may print, so it has to wait for the call"
    :may_not_end(operand) => "{expr_text(operand)} may never end, so it has to wait for the call"
    :may_fail_before_printing(operand) =>
      "using {expr_text(operand)} may fail, and the call may print first"
    :may_not_be_list(operand) =>
      "an accumulator would need {expr_text(operand)} to be a list, and it may not be"
    :doubtful_return(line, kind) => "an accumulator would need {kind.noun} from every return, and the one at line {line} may give something else"
    :no_room => "a real call wouldn't fit"
  }
}

fn operator_words(operator: syntax.Operator) -> Text {
  if operator is :list { "list" } else { "'{operator.spelling}'" }
}
