// The record of how a loop was made, and of what it does with each call, which the explanation
// reads. Each recursive group's loop has one, and so does the shared loop.
import ./loops { Merged }
import ./pending { Obstacle }
import ./syntax { Expr, Function, Site, Statement }

pub type Choice =
  | jump
  | accumulator(updates: List<Statement>, may_fail_sooner: Bool)  // The updates precede a jump.
  | frame(Obstacle)
  | no_room  // It isn't recursive, but the stack is too small for it, so it saves a frame too.

pub data LoopWork {
  source: List<Function>,      // the functions whose work the loop does, in the order of the source
  prepared: List<Function>,    // the same ones, as they were just before they were merged
  starts: Map<Text, Expr>,     // each accumulator and its empty value
  choices: Map<Site, Choice>,  // for every call that's no longer real
  merged: Merged,
}

pub fn LoopWork.names(self) -> List<Text> { @source.map(function => function.name) }

// The name of the printed function that holds the loop.
pub fn LoopWork.loop_name(self) -> Text { @merged.functions[0].name }
