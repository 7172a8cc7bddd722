// What an operator adds to a run's steps, so that work on large values can't outrun the limit.
import ./syntax { Operator }
import ./value { Value }

// The digits of a large integer, or the items of a long list.
const large = 10_000

// One step for each digit that it reads from a large integer, or each item that it copies into a
// long list.
pub fn for_operator(operator: Operator, operands: [Value]) -> Int {
  match operator {
    :append | :reverse_onto => for_joining(operands[0], operands[1])
    :cons | :head | :tail | :is_list | :invert | :list | :choose | :either | :both => 0
    :add | :subtract | :multiply | :divide | :remainder | :negate => for_reading(operands)
    :equal | :unequal | :less | :at_most | :greater | :at_least => for_reading(operands)
  }
}

// It goes by the result, since a short list that's copied again and again can make a huge one.
fn for_joining(copied: Value, shared: Value) -> Int {
  spec items = copied.meaning().items()
  claim result == if (items + shared.meaning().items()).size < 10_000 { 0 } else { items.size }

  if copied.length() + shared.length() >= large { copied.length() } else { 0 }
}

fn for_reading(operands: [Value]) -> Int {
  operands.sum(operand => {
    if operand is :number(number) and number.digits() >= large { number.digits() } else { 0 }
  })
}
