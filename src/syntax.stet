// The tree of a program. The translator reads and writes the same language.
import ./number { Number }
import ./running

// How an operator is written.
pub type Form =
  | left        // a - b - c is (a - b) - c
  | right       // a :: b :: c is a :: (b :: c)
  | comparison  // a < b < c is an error
  | prefix
  | builtin(Int)  // like a call, with this many arguments
  | special

pub const tightest = 9

pub table Operator | spelling: Str  | form: Form  | precedence: Int {
  choose           | "if"           | :special    | 0
  either           | "or"           | :right      | 1
  both             | "and"          | :right      | 2
  invert           | "not"          | :prefix     | 3
  equal            | "=="           | :comparison | 4
  unequal          | "!="           | :comparison | 4
  less             | "<"            | :comparison | 4
  at_most          | "<="           | :comparison | 4
  greater          | ">"            | :comparison | 4
  at_least         | ">="           | :comparison | 4
  cons             | "::"           | :right      | 5
  append           | "++"           | :right      | 5
  add              | "+"            | :left       | 6
  subtract         | "-"            | :left       | 6
  multiply         | "*"            | :left       | 7
  divide           | "/"            | :left       | 7
  remainder        | "%"            | :left       | 7
  negate           | "-"            | :prefix     | 8
  head             | "head"         | :builtin(1) | tightest
  tail             | "tail"         | :builtin(1) | tightest
  is_list          | "is_list"      | :builtin(1) | tightest
  reverse_onto     | "reverse_onto" | :builtin(2) | tightest
  list             | "["            | :special    | tightest
}

pub fn builtin_named(name: Str) -> Operator? {
  Operator.all.first_where(operator => operator.form is :builtin(_) and operator.spelling == name)
}

// Operands are evaluated from left to right. `choose`, `either` and `both` may skip some.
pub type Expr =
  | number(Number)
  | variable(Text)
  | apply(Operator, List<Expr>, line: Int)  // The line is the operator's own.
  | call(Call)

// An operation that the translator adds has no line.
pub fn applied(operator: Operator, take operands: List<Expr>) -> Expr {
  :apply(operator, operands, 0)
}

pub fn integer(n: Int) -> Expr { :number(:small(n)) }

// Where a call stands in the source. It identifies the call through all the passes. Where they
// copy a call that the shared loop then has to tell apart, it numbers the copies.
pub data Site { line: Int, column: Int, copy_number: Int = 0 }

pub data Call { callee: Text, arguments: List<Expr>, site: Site }

// A target that throws its value away.
pub const discard = "_"

pub type Action =
  | assign(targets: List<Text>, values: List<Expr>)  // All are evaluated before any is assigned.
  | unpack(targets: List<Text>, value: Expr)
  | evaluate(Expr)
  | print(List<Expr>)
  | finish(Expr)  // return
  | branch(condition: Expr, yes: List<Statement>, no: List<Statement>)
  | repeat(condition: Expr?, body: List<Statement>)  // while, or loop
  | leave                                            // break
  | again                                            // continue

// A note is printed as a comment above its statement. One that the translator adds has no line.
pub data Statement { action: Action, line: Int = 0, note: Text = "" }

// What a variable that the translator adds stands for. A line is that of the conditional or the
// list in the source.
pub type Temporary =
  | value                     // the one value that's assigned to it
  | conditional(line: Int)    // the value of an `if`, `and` or `or`, which each side assigns
  | gathered_list(line: Int)  // the items so far of a long list, last first

pub type Temporaries = Map<Text, Temporary>

// A pass that adds a temporary records it in `temporaries`. If a later pass drops its assignments,
// the entry stays until the name is given again.
pub data Function {
  name: Text,
  parameters: List<Text>,
  body: List<Statement>,
  line: Int = 0,
  last_line: Int = 0,  // of its closing brace
  temporaries: Temporaries = Map(),
}

pub data Program { functions: List<Function> }

pub fn assignment(target: Str, take value: Expr) -> Statement {
  Statement { action: :assign([target], [value]) }
}

// A mistake in the text of a program.
pub data Mistake { line: Int, message: Text }

// Whether control can reach the end of the block. Conditions may go either way.
pub fn falls_through(block: [Statement]) -> Bool {
  claim result == running.may_fall_through(block)

  last = block.last() else return true
  match last.action {
    :finish(_) | :leave | :again => false
    :branch(_, yes, no) => falls_through(yes) or falls_through(no)
    :repeat(condition, body) => condition is not none or leaves_loop(body)
    :assign(_, _) | :unpack(_, _) | :evaluate(_) | :print(_) => true
  }
}

fn leaves_loop(body: [Statement]) -> Bool {
  claim result == any statement in body { running.may_break(statement) }

  body.any(statement => match statement.action {
    :leave => true
    :branch(_, yes, no) => leaves_loop(yes) or leaves_loop(no)
    else => false
  })
}

// The expressions that the statement itself evaluates, without those of the blocks inside it.
pub fn Statement.expressions(self) -> List<Expr> {
  match @action {
    :assign(_, values) | :print(values) => values
    :unpack(_, value) | :evaluate(value) | :finish(value) | :branch(value, _, _) => [value]
    :repeat(some(condition), _) => [condition]
    :repeat(none, _) | :leave | :again => []
  }
}

// The variables that the statement itself assigns.
pub fn Statement.targets(self) -> List<Text> {
  match @action {
    :assign(targets, _) | :unpack(targets, _) => targets.filter(target => target != discard)
    else => []
  }
}

// Where each function is in the program's list.
pub fn Program.positions(self) -> Map<Text, Int> {
  var positions = Map<Text, Int>()
  for position, function in @functions { positions[function.name] = position }
  positions
}

// Visits each statement in the order of the text, including those in inner blocks.
pub fn each_statement(block: [Statement], visit: fn(Statement)) {
  for statement in block {
    visit(statement)
    if statement.action is :branch(_, yes, no) {
      each_statement(yes, visit)
      each_statement(no, visit)
    } else if statement.action is :repeat(_, body) {
      each_statement(body, visit)
    }
  }
}

pub fn any_statement(block: [Statement], matches: fn(Statement) -> Bool) -> Bool {
  var is_found = false
  each_statement(block, statement => is_found = is_found or matches(statement))
  is_found
}

pub spec fn times_read(expr: Expr, name: Text) -> Int {
  claim result >= 0

  match expr {
    :number(_) => 0
    :variable(other) => if other == name { 1 } else { 0 }
    :apply(_, operands, _) => operands.sum(operand => times_read(operand, name))
    :call(call) => call.arguments.sum(argument => times_read(argument, name))
  }
}

// Each variable that the expression reads, as often as it's named.
pub fn variables_in(expr: Expr) -> List<Text> {
  claim every name: Text { result.count_of(name) == times_read(expr, name) }

  match expr {
    :number(_) => []
    :variable(name) => [name]
    :apply(_, operands, _) => operands.flat_map(operand => variables_in(operand))
    :call(call) => call.arguments.flat_map(argument => variables_in(argument))
  }
}
