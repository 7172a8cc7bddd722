// Writes random programs of several groups, in which later ones call earlier ones from all kinds of
// places. Every function takes `n` and one more parameter, and all end, since a call within a group
// passes on `n - 1`. Some programs print, and a few fail.
import random { Rng }
import ./picking { pick }

// Several of these are names that the translator would like for itself.
const variables: List<Text> = ["k", "k", "x", "sum", "suffix", "t1", "t3", "result", "arguments"]

// In these, R is a call within the group, E is any expression, and V is the second parameter.
const integer_bodies: List<Text> = [
  "R",
  "E + R",
  "R * (E % 3) - E",
  "R + R",
  "R % 7 + E",
  "E and R",
  "if E % 2 \{ R } else \{ E }",
  "if V % 2 \{ r = R } else if V \{ r = R } else \{ r = 1 }; r + E",
  "if V % 2 \{ r = R } else \{ r = 1 }; r / 2 + E",
]

const list_bodies: List<Text> = [
  "E :: R",
  "R ++ [E]",
  "R ++ (E :: [])",
  "[E] ++ R ++ tail([0, E])",
  "[R, E]",
]

const plain_bodies: List<Text> = [
  "E",
  "E",
  "r = E; V = r; V",
  "r = 0; while n \{ r = E; break }; r",
  "if V % 2 \{ r = E } else \{ r = E }; r - V",
  "i = 0; while i < 2 and E + 1 \{ i = i + 1; if E % 2 \{ continue }; V = E }; V",
  "loop \{ if V % 3 \{ return V }; V = V + 1 }",
  "[a, b] = [E, E]; a, V = E, a; (E); a + b - V",
]

// `earlier` has the functions of earlier groups, and whether each returns a list.
type Writer {
  rng: Rng,
  prints: Bool,
  earlier: List<(Text, Bool)> = [],
  group: List<Text> = [],
  variable: Text = "",
}

pub fn program(seed: Int) -> Text {
  var rng = random.new(seed)
  prints = rng.chance(0.5)
  var writer = Writer { rng, prints }, functions = List<Text>()
  for _ in 0..2 + writer.rng.below(6) {
    size = writer.rng.below(3)  // A group of none stands for a function that isn't recursive.
    of_lists = size > 0 and writer.rng.chance(0.3)
    writer.group = List.filled_by(max(size, 1), at => "f{functions.size + at}")
    for name in copy writer.group { functions.push(writer.function(name, size > 0, of_lists)) }
    for name in copy writer.group { writer.earlier.push((name, of_lists)) }
  }

  writer.rng.shuffle(edit functions)
  functions.join("")
}

// A call of each function.
pub fn starts(text: Str) -> List<Text> { List.filled_by(text.count("fn "), at => "f{at}(2, {at})") }

fn Writer.function(edit self, name: Str, is_recursive: Bool, of_lists: Bool) -> Text {
  @variable = pick(variables, edit @rng)
  var form = if of_lists {
    "if n <= 0 \{ return {pick(["[]", "[E]", "E :: []"], edit @rng)} }; {pick(list_bodies, edit @rng)}"
  } else if is_recursive {
    "if n <= 0 \{ return {pick(["1", "-V", "E"], edit @rng)} }; {pick(integer_bodies, edit @rng)}"
  } else {
    pick(plain_bodies, edit @rng)
  }

  if @prints and @rng.chance(0.4) { form = "print {name[1..]}, n, V; {form}" }
  "fn {name}(n, {@variable}) \{ {@filled(form, 2)} }\n"
}

fn Writer.filled(edit self, form: Str, depth: Int) -> Text {
  var out = ""
  for letter in form.chars {
    out.add(match letter {
      'R' => "{pick(@group, edit @rng)}(n - 1, {@expr(depth - 1)})"
      'E' => @expr(depth)
      'V' => @variable
      else => "{letter}"
    })
  }

  out
}

fn Writer.expr(edit self, depth: Int) -> Text {
  if depth == 0 or @earlier.is_empty() or @rng.chance(0.3) {
    return @filled(
      if @rng.chance(0.01) { "head(V)" } else { pick(["V", "V", "n", "2"], edit @rng) },
      0,
    )
  }

  if @rng.chance(0.3) {
    form = pick(["(E - E)", "(E or E)", "(E and E)", "(if V % 2 \{ E } else \{ E })"], edit @rng)
    return @filled(form, depth - 1)
  }

  // Recent functions are likelier, so that chains grow long.
  recent = if @rng.chance(0.7) { @earlier.last_items(2) } else { @earlier[..] }
  (callee, of_lists) = copy recent[@rng.below(recent.size)]
  call = "{callee}({pick(["n", "n - 1", "1"], edit @rng)}, {@expr(depth - 1)})"
  if of_lists { "({call} != [])" } else { call }
}
