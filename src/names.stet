// Makes up names that the programmer hasn't used.
import ./syntax { Function }

pub type Names { pub readonly taken: Set<Text>, temporaries: Int = 0 }

pub fn avoiding(taken: [Text]) -> Names { Names { taken: Set.of(taken) } }

pub fn avoiding_variables_of(functions: [Function]) -> Names {
  var taken = Set<Text>()
  for function in functions {
    taken.extend(function.parameters)
    syntax.each_statement(function.body, statement => taken.extend(statement.targets()))
  }

  Names { taken }
}

// Returns `wanted`, with a number after it if it's taken.
pub fn Names.fresh(edit self, wanted: Str) -> Text {
  claim not (old @taken).has(result)
  claim every name: Text {
    @taken.has(name) == ((old @taken).has(name) or name == result)
  }

  var name: Text = wanted, number = 1
  while not @taken.add(name) {
    number += 1
    name = "{wanted}{number}"
  }

  name
}

pub fn Names.temporary(edit self) -> Text {
  claim not (old @taken).has(result) and result != syntax.discard
  claim every name: Text {
    @taken.has(name) == ((old @taken).has(name) or name == result)
  }

  loop {
    @temporaries += 1
    name = "t{@temporaries}"
    if @taken.add(name) { return name }
  }
}

test "a name is never given twice" {
  var names = avoiding(["sum", "t2"])
  expect [names.fresh("sum"), names.fresh("sum"), names.fresh("step")] == ["sum2", "sum3", "step"]
  expect [names.temporary(), names.temporary()] == ["t1", "t3"]
}
