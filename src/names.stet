// Makes up names that the programmer hasn't used.
import ./running
import ./syntax { Function, Statement }

// The programmer's names in other functions, which will be in the same loop. Each group there has
// its own Names, and they all share this set.
pub type Reserved = Frozen<Set<Text>>

pub type Names { pub readonly taken: Set<Text>, reserved: Reserved? = none, temporaries: Int = 0 }

pub fn avoiding(taken: [Text]) -> Names { Names { taken: Set.of(taken) } }

pub fn avoiding_variables_of(functions: [Function], reserved: Reserved? = none) -> Names {
  claim every function in functions {
    every name: Text {
      if running.has_variable(function, name) { result.taken.has(name) }
    }
  }

  var taken = Set<Text>()
  for function in functions {
    taken.extend(function.parameters)
    add_targets(function.body, edit taken)
  }

  Names { taken, reserved }
}

fn add_targets(block: [Statement], edit taken: Set<Text>) {
  claim every name in old taken { taken.has(name) }
  claim every statement in block {
    every name: Text {
      if running.assigns_to(statement, name) and name != syntax.discard { taken.has(name) }
    }
  }

  for statement in block {
    taken.extend(statement.targets())
    if statement.action is :branch(_, yes, no) {
      add_targets(yes, edit taken)
      add_targets(no, edit taken)
    } else if statement.action is :repeat(_, body) {
      add_targets(body, edit taken)
    }
  }
}

fn Names.is_reserved(self, name: Str) -> Bool { @reserved is some(others) and others.has(name) }

// Returns `wanted`, with a number after it if it's taken.
pub fn Names.fresh(edit self, wanted: Str) -> Text {
  claim not (old @taken).has(result)
  claim every name: Text {
    @taken.has(name) == ((old @taken).has(name) or name == result)
  }

  var name: Text = wanted, number = 1
  while @is_reserved(name) or not @taken.add(name) {
    number += 1
    name = "{wanted}{number}"
  }

  name
}

pub fn Names.temporary(edit self) -> Text {
  claim not (old @taken).has(result) and result != syntax.discard
  claim every name: Text {
    @taken.has(name) == ((old @taken).has(name) or name == result)
  }

  loop {
    @temporaries += 1
    name = "t{@temporaries}"
    if not @is_reserved(name) and @taken.add(name) { return name }
  }
}

test "a name is never given twice" {
  var names = avoiding(["sum", "t2"])
  expect [names.fresh("sum"), names.fresh("sum"), names.fresh("step")] == ["sum2", "sum3", "step"]
  expect [names.temporary(), names.temporary()] == ["t1", "t3"]
}

test "a reserved name is never given" {
  var names = avoiding_variables_of([], Frozen.of(Set<Text>.of(["sum", "t1"])))
  expect [names.fresh("sum"), names.temporary()] == ["sum2", "t2"]
}
