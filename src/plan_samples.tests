// What the tests of plans share.
import ./maze { Flaw, Maze }
import ./plan
import ./plan_text { Misdrawn }

// What `plan.read` says of a text, as a value that a test can compare.
pub type Verdict = accepted(Maze) | misdrawn(Misdrawn) | flawed(Flaw)

pub fn verdict_on(text: [u8]) -> Verdict {
  found = plan.read(text) catch e {
    return match e {
      Misdrawn(fault) => :misdrawn(fault)
      Flaw(flaw) => :flawed(flaw)
    }
  }

  :accepted(found)
}

pub fn Verdict.without_gates(self) -> Verdict {
  :accepted(found) = self else return self
  :accepted(found.with_gates(found.garden.no_gates()))
}

// Returns none if the text is well drawn, whether or not it's a maze.
pub fn Verdict.drawing_message(self) -> Text? {
  if self is :misdrawn(fault) { "{fault}" } else { none }
}
