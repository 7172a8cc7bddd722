// Who calls whom.
import graph { Graph }
import ./syntax { Call, Expr, Function, Program, Statement }

// Functions that can all reach one another, in the order of the source. A function that isn't
// recursive is in a group of its own.
pub data Group { members: List<Function>, is_recursive: Bool }

// The calls in an expression, in the order in which they'd be made.
pub fn in_expr(expr: Expr) -> List<Call> {
  match expr {
    :number(_) | :variable(_) => []
    :apply(_, operands, _) => operands.flat_map(operand => in_expr(operand))
    :call(call) => call.arguments.flat_map(argument => in_expr(argument)) + [call]
  }
}

pub fn has_callee(expr: Expr, matches: fn(Str) -> Bool) -> Bool {
  match expr {
    :number(_) | :variable(_) => false
    :apply(_, operands, _) => operands.any(operand => has_callee(operand, matches))
    :call(call) =>
      matches(call.callee) or call.arguments.any(argument => has_callee(argument, matches))
  }
}

pub fn in_block(block: [Statement]) -> List<Call> {
  var found = List<Call>()
  syntax.each_statement(block, statement => {
    for expr in statement.expressions() { found.append(in_expr(expr)) }
  })

  found
}

pub fn callees_of(functions: [Function]) -> List<Text> {
  functions.flat_map(function => in_block(function.body).map(call => call.callee))
}

// Assigns the arguments to the callee's parameters, apart from those that hold them already.
pub fn passing(call: Call, parameters: [Text]) -> Statement {
  var targets = List<Text>(), values = List<Expr>()
  for index, parameter in parameters {
    if call.arguments[index] is :variable(name) and name == parameter { continue }
    targets.push(parameter)
    values.push(call.arguments[index])
  }

  Statement { action: :assign(targets, values) }
}

// Each group comes after all the groups that it calls.
pub fn groups(program: Program) -> List<Group> {
  positions = program.positions()
  callees = Graph.of_lists(program.functions.map(function => {
    in_block(function.body).map(call => positions[call.callee])
  }))

  components = callees.strongly_connected_components()
  components.to_lists().map(members => Group {
    members: members.sorted().map(position => program.functions[position]),
    is_recursive: callees.is_on_cycle(components, members[0]),
  })
}

pub fn Group.names(self) -> List<Text> { @members.map(member => member.name) }
