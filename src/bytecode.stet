// Compiles a checked program to instructions for a stack machine.
import ./number { Number }
import ./syntax { Expr, Operator, Program, Statement }

pub type Instruction =
  | push(Number)
  | load(slot: Int)
  | store(slot: Int)
  | drop
  | duplicate
  | unary(Operator)
  | binary(Operator)
  | pack(count: Int)
  | unpack(count: Int)
  | print(count: Int)
  | jump(target: Int)
  | jump_if(wanted: Bool, target: Int)
  | step  // counts one turn of a loop
  | call(function: Int)
  | finish

pub data Entry { position: Int, parameter_count: Int, variable_count: Int }

// `lines` has the source line of each instruction, and `entries` has one item for each function.
pub data Code {
  instructions: List<Instruction>,
  lines: List<Int>,
  entries: List<Entry>,
  start: Int,
}

type OpenLoop { top: Int, exits: List<Int> = [] }

type Compiler {
  functions: Map<Text, Int>,
  instructions: List<Instruction> = [],
  lines: List<Int> = [],
  line: Int = 0,
  slots: Map<Text, Int> = Map(),
  loops: List<OpenLoop> = [],
}

pub fn compile(program: Program, start: Expr) -> Code {
  var compiler = Compiler { functions: program.positions() }, entries = List<Entry>()
  for function in program.functions {
    position = compiler.instructions.size
    compiler.slots.clear()
    for parameter in function.parameters { _ = compiler.slot(parameter) }
    compiler.block(function.body)
    compiler.add(:push(:small(0)))
    compiler.add(:finish)
    entries.push(Entry {
      position,
      parameter_count: function.parameters.size,
      variable_count: compiler.slots.size,
    })
  }

  start_position = compiler.instructions.size
  compiler.statement(Statement { line: 0, action: :finish(start) })
  Code {
    instructions: compiler.instructions,
    lines: compiler.lines,
    entries,
    start: start_position,
  }
}

fn Compiler.add(edit self, take instruction: Instruction) {
  @instructions.push(instruction)
  @lines.push(@line)
}

// Adds a jump whose target `land` fills in, and returns its position. `when` is the truth of the
// value on top that makes it jump, or none if it always does.
fn Compiler.jump_ahead(edit self, when: Bool? = none) -> Int {
  @add(if when is some(wanted) { :jump_if(wanted, 0) } else { :jump(0) })
  @instructions.size - 1
}

fn Compiler.land(edit self, jump: Int) {
  here = @instructions.size
  @instructions[jump] = if @instructions[jump] is :jump_if(wanted, _) {
    :jump_if(wanted, here)
  } else {
    :jump(here)
  }
}

fn Compiler.slot(edit self, name: Str) -> Int { @slots.get_or_insert(name, @slots.size) }

fn Compiler.block(edit self, block: [Statement]) {
  for statement in block { @statement(statement) }
}

fn Compiler.statement(edit self, statement: Statement) {
  @line = statement.line
  top = @instructions.size
  for expr in statement.expressions() { @expr(expr) }
  match statement.action {
    :assign(targets, _) => @store(targets)
    :unpack(targets, _) => {
      @add(:unpack(targets.size))
      @store(targets)
    }
    :evaluate(_) => @add(:drop)
    :print(values) => @add(:print(values.size))
    :finish(_) => @add(:finish)
    :branch(_, yes, no) => {
      to_no = @jump_ahead(when: false)
      @block(yes)
      to_end = @jump_ahead()
      @land(to_no)
      @block(no)
      @land(to_end)
    }
    :repeat(condition, body) => {
      exits: List<Int> = if condition is none { [] } else { [@jump_ahead(when: false)] }
      @loops.push(OpenLoop { top, exits })
      @add(:step)
      @block(body)
      @add(:jump(top))
      closed = @loops.pop() else panic("the loop was opened above")
      for exit in closed.exits { @land(exit) }
    }
    :leave => {
      exit = @jump_ahead()
      @loops[@loops.size - 1].exits.push(exit)
    }
    :again => @add(:jump(@loops[@loops.size - 1].top))
  }
}

fn Compiler.store(edit self, targets: [Text]) {
  for target in reverse targets {
    @add(if target == syntax.discard { :drop } else { :store(@slot(target)) })
  }
}

fn Compiler.expr(edit self, expr: Expr) {
  match expr {
    :number(number) => @add(:push(number))
    :variable(name) => @add(:load(@slots[name]))
    :call(call) => {
      for argument in call.arguments { @expr(argument) }
      @add(:call(@functions[call.callee]))
    }
    :apply(operator, operands, _) => @operation(operator, operands)
  }
}

fn Compiler.operation(edit self, operator: Operator, operands: [Expr]) {
  match operator {
    :choose => {
      @expr(operands[0])
      to_no = @jump_ahead(when: false)
      @expr(operands[1])
      to_end = @jump_ahead()
      @land(to_no)
      @expr(operands[2])
      @land(to_end)
    }
    :either | :both => {
      @expr(operands[0])
      @add(:duplicate)
      to_end = @jump_ahead(when: operator is :either)
      @add(:drop)
      @expr(operands[1])
      @land(to_end)
    }
    else => {
      for operand in operands { @expr(operand) }
      @add(
        if operator is :list {
          :pack(operands.size)
        } else if operands.size == 1 {
          :unary(operator)
        } else {
          :binary(operator)
        }
      )
    }
  }
}
