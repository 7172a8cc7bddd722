// Runs programs. The call stack is a list, so a deep recursion costs only memory, and the depth can
// be measured and limited as on the target machine.
import ./bytecode { Code }
import ./steps
import ./syntax { Expr, Operator, Program }
import ./value { Fault, Value }

// A step is a call, or one turn of a loop, and work on large values takes more. None means no
// limit.
pub data Limits { stack: Int? = none, steps: Int? = none }

pub type Ending =
  | returned(Value)
  | failed(line: Int, message: Text)  // The line is 0 in the expression that started the run.
  | stack_full
  | out_of_steps

pub data Outcome { ending: Ending, deepest: Int }

type Caller { resume_at: Int, base: Int }

type Machine {
  limits: Limits,
  next: Int,      // the position of the next instruction
  base: Int = 0,  // where the running function's variables start in `values`
  values: List<Value> = [],
  callers: List<Caller> = [],
  steps: Int = 0,
  deepest: Int = 0,
}

type LimitReached = stack | steps

// Evaluates `start`, and passes on each line that's printed. Both have to have been checked.
pub fn run(program: Program, start: Expr, limits: Limits, print: fn(Str)) -> Outcome {
  code = bytecode.compile(program, start)
  var machine = Machine { limits, next: code.start }
  ending = Ending.returned(machine.execute(code, print)) catch stop {
    match stop {
      Fault(fault) => Ending.failed(code.lines[machine.next - 1], fault.message)
      LimitReached(limit) => if limit is :stack { Ending.stack_full } else { Ending.out_of_steps }
    }
  }

  Outcome { ending, deepest: machine.deepest }
}

fn Machine.execute(edit self, code: Code, print: fn(Str)) -> Value {
  loop {
    @next += 1
    match code.instructions[@next - 1] {
      :push(number) => @values.push(:number(number))
      :load(slot) => @values.push(@values[@base + slot])
      :store(slot) => {
        stored = @pop()
        @values[@base + slot] = stored
      }
      :drop => _ = @pop()
      :duplicate => @values.push(@values[@values.size - 1])
      :unary(operator) => {
        @take_steps_for(operator, 1)
        @values.push(value.unary(operator, @pop()))
      }
      :binary(operator) => {
        @take_steps_for(operator, 2)
        right = @pop()
        @values.push(value.binary(operator, @pop(), right))
      }
      :pack(count) => @values.push(value.list_of(@pop_many(count)))
      :unpack(count) => @unpack(count)
      :print(count) => print(@pop_many(count).map(item => item.text()).join(" "))
      :jump(target) => @next = target
      :jump_if(wanted, target) => if @pop().is_true() == wanted { @next = target }
      :step => @take_steps(1)
      :call(function) => @call(code.entries[function])
      :finish => {
        returned = @pop()
        caller = @callers.pop() else return returned
        @values.truncate(@base)
        @values.push(returned)
        @next = caller.resume_at
        @base = caller.base
      }
    }
  }
}

fn Machine.pop(edit self) -> Value { @values.pop() else panic("the code pushed an operand") }

fn Machine.pop_many(edit self, count: Int) -> List<Value> {
  @values.split_off(@values.size - count)
}

fn Machine.unpack(edit self, count: Int) {
  if @pop().items() is some(items) and items.size == count { return @values.extend(items) }
  fail Fault { message: "the pattern needs a list of {count.with_noun("item", "items")}" }
}

fn Machine.take_steps(edit self, count: Int) {
  if @limits.steps is some(limit) and count > limit - @steps { fail LimitReached.steps }
  @steps += count
}

// This comes before the work, since one operation may be too much.
fn Machine.take_steps_for(edit self, operator: Operator, operand_count: Int) {
  if @limits.steps is none { return }
  @take_steps(steps.for_operator(operator, @values.last_items(operand_count)))
}

fn Machine.call(edit self, entry: bytecode.Entry) {
  @take_steps(1)
  if @callers.size == @limits.stack { fail LimitReached.stack }
  @callers.push(Caller { resume_at: @next, base: @base })
  @deepest = max(@deepest, @callers.size)
  @next = entry.position
  @base = @values.size - entry.parameter_count
  @values.grow_to(@base + entry.variable_count, :empty)
}
