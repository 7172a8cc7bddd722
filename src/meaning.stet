// What the language means, in plain mathematics. Only claims use this.
import ./syntax { Operator }

// A value, whatever its layout in memory.
pub spec type Thing = integer(Int) | list(List<Thing>)

pub spec fn Thing.items(self) -> [Thing] {
  if self is :list(items) { items } else { [] }
}

pub spec fn Thing.holds(self) -> Bool { self != :integer(0) and self != :list([]) }

spec fn bit(holds: Bool) -> Thing {
  :integer(if holds { 1 } else { 0 })
}

// What an operator gives for one operand, or none if it fails.
pub spec fn unary(operator: Operator, operand: Thing) -> Thing? {
  match (operator, operand) {
    (:invert, _) => bit(not operand.holds())
    (:is_list, _) => bit(operand is :list(_))
    (:negate, :integer(n)) => Thing.integer(-n)
    (:head, :list(items)) => items.first()
    (:tail, :list(items)) if items.size > 0 => Thing.list(items[1..])
    else => none
  }
}

// What an operator gives for two operands, or none if it fails.
pub spec fn binary(operator: Operator, left: Thing, right: Thing) -> Thing? {
  match (operator, left, right) {
    (:equal, _, _) => bit(left == right)
    (:unequal, _, _) => bit(left != right)
    (:cons, _, _) => onto([left], right)
    (:append, :list(items), _) => onto(items, right)
    (:reverse_onto, :list(items), _) => onto(items.reversed(), right)
    (:add, :integer(a), :integer(b)) => Thing.integer(a + b)
    (:subtract, :integer(a), :integer(b)) => Thing.integer(a - b)
    (:multiply, :integer(a), :integer(b)) => Thing.integer(a * b)
    (:divide, :integer(a), :integer(b)) if b != 0 => Thing.integer(a / b)
    (:remainder, :integer(a), :integer(b)) if b != 0 => Thing.integer(a % b)
    (:less, :integer(a), :integer(b)) => bit(a < b)
    (:at_most, :integer(a), :integer(b)) => bit(a <= b)
    (:greater, :integer(a), :integer(b)) => bit(a > b)
    (:at_least, :integer(a), :integer(b)) => bit(a >= b)
    else => none
  }
}

// Puts the items in front of `rest`, which has to be a list unless there are none.
pub spec fn onto(items: [Thing], rest: Thing) -> Thing? {
  if rest is :list(others) { return Thing.list(items + others) }
  if items.is_empty() { rest } else { none }
}
