// Reads the text of a program into a tree.
import ./lexer { Token }
import ./number { Number }
import ./syntax { Action, Call, Expr, Function, Mistake, Operator, Program, Site, Statement }

// Every pass recurses over the tree, so one that's too deep for the stack is refused here.
pub const max_nesting = 2_000
pub const too_deep = "the code is nested more than 2,000 levels deep"

const stray_minus = "this minus sign would start a new statement. To subtract, move it to the end of the line before. To negate, remove the space after it"

type Parser {
  tokens: List<Token>,
  at: Int = 0,
  depth: Int = 0,    // of the node that's being read
  deepest: Int = 0,  // of any node in the expression that's being read
}

pub fn parse(text: Str) -> Program {
  var parser = Parser { tokens: lexer.tokens(text) }, functions = List<Function>()
  loop {
    parser.skip_line_ends()
    if parser.peek().kind is :end { return Program { functions } }
    functions.push(parser.function())
  }
}

pub fn parse_expression(text: Str) -> Expr {
  var parser = Parser { tokens: lexer.tokens(text) }
  expr = parser.expression()
  parser.skip_line_ends()
  if parser.peek().kind is not :end { fail parser.expected("the end of the expression") }
  expr
}

fn Parser.peek(self) -> read Token { @tokens[@at] }

fn Parser.eat(edit self, text: Str) -> Bool {
  if @peek().text != text { return false }
  @at += 1
  true
}

fn Parser.expected(self, what: Str) -> Mistake {
  token = @peek()
  found = match token.kind {
    :end => "the end of the text"
    :line_end => "the end of the line"
    else => "'{token.text}'"
  }

  Mistake { line: token.line, message: "expected {what}, but found {found}" }
}

fn Parser.need(edit self, text: Str) {
  if not @eat(text) { fail @expected("'{text}'") }
}

fn Parser.skip_line_ends(edit self) {
  while @eat("\n") {}
}

fn Parser.eat_after_line_ends(edit self, text: Str) -> Bool {
  start = @at
  @skip_line_ends()
  if @eat(text) { return true }
  @at = start
  false
}

fn Parser.name(edit self) -> Text {
  if @peek().kind is not :name { fail @expected("a name") }
  @at += 1
  @tokens[@at - 1].text
}

fn Parser.reach(edit self, depth: Int) {
  if depth > max_nesting { fail Mistake { line: @peek().line, message: too_deep } }
  @deepest = max(@deepest, depth)
}

// Reads items with commas between them, and then `close`.
fn Parser.items_until<T>(
  edit self,
  close: Str,
  item: fn(edit Parser) -> T fails Mistake,
) -> List<T> {
  var items = List<T>()
  while not @eat(close) {
    items.push(item(edit self))
    if @peek().text != close and not @eat(",") { fail @expected("',' or '{close}'") }
  }

  items
}

fn Parser.function(edit self) -> Function {
  line = @peek().line
  @need("fn")
  name = @name()
  @need("(")
  parameters = @items_until(")", parser => parser.name())
  var body = @block()
  return_last_value(edit body)
  Function { name, parameters, body, line, last_line: @tokens[@at - 1].line }
}

// A function that ends with an expression returns it, even from the branch of a final `if`.
fn return_last_value(edit block: List<Statement>) {
  if block.is_empty() { return }
  edit action = block[block.size - 1].action
  if action is :evaluate(value) {
    action = :finish(value)
  } else if edit action is :branch(_, yes, no) {
    return_last_value(edit yes)
    return_last_value(edit no)
  }
}

fn Parser.block(edit self) -> List<Statement> {
  @skip_line_ends()
  @need("\{")
  var statements = List<Statement>()
  loop {
    while @eat("\n") or @eat(";") {}
    if @eat("}") { return statements }
    if @peek().kind is :end or @peek().text == "fn" { fail @expected("'}'") }
    if not statements.is_empty() and @looks_like_subtraction() {
      fail Mistake { line: @peek().line, message: stray_minus }
    }

    statements.push(@statement())
    if not @is_at_statement_end() { fail @expected("the end of the statement") }
  }
}

// Whether the statement here seems to carry on the line before, whose value would then be dropped.
fn Parser.looks_like_subtraction(self) -> Bool {
  @tokens[@at - 1].kind is :line_end and @peek().text == "-" and @peek().is_spaced_symbol
}

fn Parser.is_at_statement_end(self) -> Bool { @peek().text is "\n" | ";" | "}" | "" }

fn Parser.statement(edit self) -> Statement {
  line = @peek().line
  @depth += 1
  @reach(@depth)
  action = @action()
  @depth -= 1
  Statement { line, action }
}

fn Parser.action(edit self) -> Action {
  if @eat("if") { return @branch() }
  if @eat("while") { return :repeat(@expression(), @block()) }
  if @eat("loop") { return :repeat(none, @block()) }
  if @eat("break") { return :leave }
  if @eat("continue") { return :again }
  if @eat("print") {
    return :print(if @is_at_statement_end() { [] } else { @expressions() })
  }

  if @eat("return") {
    return :finish(if @is_at_statement_end() { syntax.integer(0) } else { @expression() })
  }

  @assignment() else :evaluate(@expression())
}

fn Parser.branch(edit self) -> Action {
  condition = @expression()
  yes = @block()
  if not @eat_after_line_ends("else") { return :branch(condition, yes, []) }
  :branch(condition, yes, if @peek().text == "if" { [@statement()] } else { @block() })
}

// Returns none, and reads nothing, if the statement isn't an assignment.
fn Parser.assignment(edit self) -> Action? {
  start = @at
  unpacks = @eat("[")
  var targets = List<Text>()
  while @peek().kind is :name {
    targets.push(@name())
    if not @eat(",") { break }
  }

  if (unpacks and not @eat("]")) or targets.is_empty() or not @eat("=") {
    @at = start
    return none
  }

  if unpacks { :unpack(targets, @expression()) } else { :assign(targets, @expressions()) }
}

fn Parser.expressions(edit self) -> List<Expr> {
  var values: List<Expr> = [@expression()]
  while @eat(",") { values.push(@expression()) }
  values
}

// Stops at an operator whose precedence is below `loosest`.
fn Parser.expression(edit self, loosest: Int = 0) -> Expr {
  @skip_line_ends()
  deepest_outside = replace(edit @deepest, 0)
  @depth += 1
  @reach(@depth)
  var expr = @operand(loosest)
  while @infix_operator() is some(operator) and operator.precedence >= loosest {
    line = @peek().line
    @at += 1
    @reach(@deepest + 1)  // All that's been read so far moves down a level.
    right = @expression(operator.precedence + if operator.form is :right { 0 } else { 1 })
    expr = :apply(operator, [expr, right], line)
    if operator.form is :comparison and @infix_operator()?.form is some(:comparison) {
      fail Mistake {
        line: @peek().line,
        message: "comparisons don't chain, so join them with 'and'",
      }
    }
  }

  @depth -= 1
  @deepest = max(@deepest, deepest_outside)
  expr
}

fn Parser.infix_operator(self) -> Operator? {
  Operator.all.first_where(operator => {
    operator.form is :left | :right | :comparison and operator.spelling == @peek().text
  })
}

fn Parser.operand(edit self, loosest: Int) -> Expr {
  if @peek().kind is :name { return @variable_or_call() }
  if @peek().kind is :digits {
    number = Number.parse(@peek().text) else fail @expected("a number")
    @at += 1
    return :number(number)
  }

  line = @peek().line
  if @eat("(") {
    inner = @expression()
    @need(")")
    return inner
  }

  if @eat("[") {
    return :apply(:list, @items_until("]", parser => parser.expression()), line)
  }

  if @eat("if") { return @choice(line) }
  for operator in [Operator.negate, Operator.invert] {
    if operator.precedence >= loosest and @eat(operator.spelling) {
      return :apply(operator, [@expression(operator.precedence)], line)
    }
  }

  fail @expected("an expression")
}

fn Parser.variable_or_call(edit self) -> Expr {
  site = Site { line: @peek().line, column: @peek().column }
  name = @name()
  if not @eat("(") { return :variable(name) }
  arguments = @items_until(")", parser => parser.expression())
  if syntax.builtin_named(name) is some(operator) { return :apply(operator, arguments, site.line) }
  :call(Call { callee: name, arguments, site })
}

// Reads what follows an `if` that's inside an expression.
fn Parser.choice(edit self, line: Int) -> Expr {
  condition = @expression()
  yes = @braced_expression()
  if not @eat_after_line_ends("else") { fail @expected("'else'") }
  no = if @peek().text == "if" { @expression(syntax.tightest) } else { @braced_expression() }
  :apply(:choose, [condition, yes, no], line)
}

fn Parser.braced_expression(edit self) -> Expr {
  @skip_line_ends()
  @need("\{")
  expr = @expression()
  @skip_line_ends()
  @need("}")
  expr
}
