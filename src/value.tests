type Tree = leaf(Bool) | node(List<Tree>)

fn Tree.built(self) -> Value {
  match self {
    :leaf(bit) => truth(bit)
    :node(children) => list_of(children.map(child => child.built()))
  }
}

fn Tree.written(self) -> Text {
  match self {
    :leaf(bit) => if bit { "1" } else { "0" }
    :node(children) => "[{children.map(child => child.written()).join(", ")}]"
  }
}

test "values are written and compared as trees are" (a: Tree, b: Tree) {
  expect a.built().text() == a.written()
  expect a.built().equals(a.built())
  expect a.built().equals(b.built()) == (a == b)
}

test "a list may be nested deeper than the native stack" {
  var deep = Value.empty
  for _ in 0..200_000 { deep = list_of([deep]) }
  expect deep.equals(deep)
  expect deep.text() == "[".repeat(200_001) + "]".repeat(200_001)
}

test "joining an empty list changes nothing" {
  operator = each(Operator.append, Operator.reverse_onto)
  one = truth(true)
  expect binary(operator, :empty, one).text() == "1"
  expect binary(operator, list_of([one]), one) fails Fault { .. }
  expect binary(operator, one, :empty) fails Fault { .. }
}
