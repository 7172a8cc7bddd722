// A step of fitting, which readies a hoisted group for its accumulators. An accumulator's operand
// goes into a temporary first, if it has a call that won't stay real. So each update is printed
// just as it's explained, and a suffix, which names its list twice, doesn't double the call.
import ./calls
import ./names { Names, Reserved }
import ./pending { Decision }
import ./syntax { Expr, Function, Site, Statement }

type Mover {
  members: Set<Text>,
  in_loop: read Set<Text>,
  has_suffix: Bool,
  names: Names,
  added: List<Text> = [],  // the temporaries, for the member that's being readied
}

pub fn evaluate_calls_first(
  edit members: List<Function>,
  edit decisions: Map<Site, Decision>,
  in_loop: Set<Text>,
  reserved: Reserved,
) {
  var mover = Mover {
    members: Set.of(members.map(member => member.name)),
    in_loop,
    has_suffix: decisions.any((_, decision) => {
      decision is :accumulate(plan) and plan.operations.any(operation => operation is :append(_))
    }),
    names: names.avoiding_variables_of(members, reserved),
  }

  for edit member in members {
    member.body = mover.block(member.body, edit decisions)
    for name in replace(edit mover.added, []) { member.temporaries[name] = :value }
  }
}

fn Mover.block(
  edit self,
  block: [Statement],
  edit decisions: Map<Site, Decision>,
) -> List<Statement> {
  var out = List<Statement>()
  for statement in block {
    action: syntax.Action = match statement.action {
      :assign([_], [:call(call)]) if @members.has(call.callee) => {
        if edit decisions[call.site] is :accumulate(plan) {
          for edit operation in plan.operations {
            operand = operation.operand() else continue
            operation = operation.with_operand(@settled(operand, edit out))
          }
        }

        statement.action
      }
      :finish(:call(call)) if @members.has(call.callee) => statement.action
      :finish(value) if @has_suffix => :finish(@settled(value, edit out))
      :branch(condition, yes, no) =>
        :branch(condition, @block(yes, edit decisions), @block(no, edit decisions))
      :repeat(condition, body) => :repeat(condition, @block(body, edit decisions))
      else => statement.action
    }

    out.push(Statement { action, line: statement.line })
  }

  out
}

// Returns what stands for the value once `out` has run.
fn Mover.settled(edit self, value: Expr, edit out: List<Statement>) -> Expr {
  call = calls.in_expr(value).first_where(call => @in_loop.has(call.callee)) else return value
  name = @names.temporary()
  @added.push(name)
  out.push(Statement { line: call.site.line, action: :assign([name], [value]) })
  :variable(name)
}
