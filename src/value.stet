// Values, and what the operators do with them. A list may be nested deeper than the native stack,
// so nothing here recurses.
import ./meaning { Thing }
import ./number { Number }
import ./syntax { Operator }

pub type Value = number(Number) | empty | pair(Frozen<Pair>)

pub type Pair { head: Value, tail: Value, length: Int } where tail is not :number(_)
  claim @length == 1 + @tail.meaning().items().size

fn paired(take head: Value, take tail: Value) -> Value {
  length = tail.length() + 1
  :pair(Frozen.of(Pair { head, tail, length }))
}

// A number has no items.
pub fn Value.length(self) -> Int {
  claim result == @meaning().items().size

  if self is :pair(pair) { pair.length } else { 0 }
}

pub spec fn Value.meaning(self) -> Thing {
  claim (result is :integer(_)) == (self is :number(_))

  match self {
    :number(number) => :integer(number.exact())
    :empty => :list([])
    :pair(pair) => :list([pair.head.meaning()] + pair.tail.meaning().items())
  }
}

spec fn meanings(values: [Value]) -> [Thing] { values.map(value => value.meaning()) }

// An operation was given values that it can't work on.
pub data Fault { message: Text }

pub fn truth(holds: Bool) -> Value {
  :number(:small(if holds { 1 } else { 0 }))
}

pub fn Value.is_true(self) -> Bool {
  claim result == @meaning().holds()

  match self {
    :number(number) => not number.is_zero()
    :empty => false
    :pair(_) => true
  }
}

pub fn list_of(items: [Value]) -> Value {
  claim result.meaning() == :list(meanings(items))

  var list = Value.empty
  for item in reverse items { list = paired(item, list) }

  list
}

// Returns none for a number.
pub fn Value.items(self) -> List<Value>? {
  claim if result is some(items) {
    @meaning() == :list(meanings(items))
  } else {
    self is :number(_)
  }

  if self is :number(_) { return none }
  var items = List<Value>(), rest = self
  while rest is :pair(pair) {
    items.push(pair.head)
    rest = pair.tail
  }

  items
}

pub fn Value.equals(self, other: Value) -> Bool {
  claim result == (@meaning() == other.meaning())

  var left = self, right = other, tails = List<(Value, Value)>()
  loop {
    invariant (@meaning() == other.meaning())
      == (left.meaning() == right.meaning() and tails.all(((a, b)) => a.meaning() == b.meaning()))

    if left is :pair(a) and right is :pair(b) {
      tails.push((a.tail, b.tail))
      left = a.head
      right = b.head
      continue
    }

    is_same = if left is :number(a) and right is :number(b) {
      a.compare(b) == 0
    } else {
      left is :empty and right is :empty
    }

    if not is_same { return false }
    (left_tail, right_tail) = tails.pop() else return true
    left = left_tail
    right = right_tail
  }
}

pub fn Value.text(self) -> Text {
  var out = "", next = self, tails = List<Value>()
  loop {
    while next is :pair(pair) {
      out.add("[")
      tails.push(pair.tail)
      next = pair.head
    }

    out.add(if next is :number(number) { number.decimal() } else { "[]" })
    while tails.last() is some(:empty) {
      _ = tails.pop()
      out.add("]")
    }

    some(:pair(pair)) = tails.pop() else return out
    out.add(", ")
    tails.push(pair.tail)
    next = pair.head
  }
}

fn needs(operator: Operator, what: Str) -> Fault {
  Fault { message: "'{operator.spelling}' needs {what}" }
}

pub fn unary(operator: Operator, operand: Value) -> Value {
  spec expected = meaning.unary(operator, operand.meaning())
  claim if succeeds { expected == some(result.meaning()) } else { expected is none }

  match operator {
    :invert => truth(not operand.is_true())
    :is_list => truth(operand is not :number(_))
    :negate => {
      :number(number) = operand else fail needs(operator, "an integer")
      :number(Number.small(0).subtract(number))
    }
    :head | :tail => {
      :pair(pair) = operand else fail needs(operator, "a list that isn't empty")
      if operator is :head { pair.head } else { pair.tail }
    }
    else => panic("the operator doesn't take one operand")
  }
}

pub fn binary(operator: Operator, left: Value, right: Value) -> Value {
  spec expected = meaning.binary(operator, left.meaning(), right.meaning())
  claim if succeeds { expected == some(result.meaning()) } else { expected is none }

  match operator {
    :equal => truth(left.equals(right))
    :unequal => truth(not left.equals(right))
    :cons => cons(operator, left, right)
    // As in Lisp, these put each item on the right operand, so `[] ++ x` is x, whatever that is.
    // An accumulator that's still empty then changes nothing.
    :append | :reverse_onto => {
      var items = left.items() else fail needs(operator, "a list on its left"), list = right
      if operator is :append { items.reverse() }
      for at, item in items {
        invariant meaning.onto(meanings(items[..at]).reversed(), right.meaning())
          == some(list.meaning())

        list = cons(operator, item, list)
      }

      list
    }
    else => {
      :number(a) = left else fail needs(operator, "integers")
      :number(b) = right else fail needs(operator, "integers")
      arithmetic(operator, a, b)
    }
  }
}

fn cons(operator: Operator, head: Value, tail: Value) -> Value {
  if tail is :number(_) { fail needs(operator, "a list on its right") }
  paired(head, tail)
}

fn arithmetic(operator: Operator, a: Number, b: Number) -> Value {
  match operator {
    :add => :number(a.add(b))
    :subtract => :number(a.subtract(b))
    :multiply => :number(a.multiply(b))
    :divide => :number(a.divide(b) else fail needs(operator, "a divisor that isn't 0"))
    :remainder => :number(a.remainder(b) else fail needs(operator, "a divisor that isn't 0"))
    :less => truth(a.compare(b) < 0)
    :at_most => truth(a.compare(b) <= 0)
    :greater => truth(a.compare(b) > 0)
    :at_least => truth(a.compare(b) >= 0)
    else => panic("the operator doesn't take two integers")
  }
}
