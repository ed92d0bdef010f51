// What the tests of plans share.
import random
import ./garden { Garden }
import ./maze { Flaw, Maze }
import ./nursery
import ./plan
import ./plan_text { Misdrawn }

pub const small_plan = """
  +--+--+--+
  |     |  |
  +--+  +  +
  |        |
  +--+--+--+

  """

pub const small_gated_plan = """
  +  +--+--+
        |  |
  +--+  +  +
  |
  +--+--+  +

  """

// What `plan.read` says of a text, as a value that a test can compare.
pub type Verdict = accepted(Maze) | misdrawn(Misdrawn) | flawed(Flaw)

pub fn verdict_on(text: [u8]) -> Verdict {
  found = plan.read(text) catch e {
    return match e {
      Misdrawn(fault) => :misdrawn(fault)
      Flaw(flaw) => :flawed(flaw)
    }
  }

  :accepted(found)
}

pub fn Verdict.without_gates(self) -> Verdict {
  :accepted(found) = self else return self
  :accepted(found.with_gates(found.garden.no_gates()))
}

// Returns none if the text is well drawn, whether or not it's a maze.
pub fn Verdict.drawing_message(self) -> Text? {
  if self is :misdrawn(fault) { "{fault}" } else { none }
}

// Narrow gardens are the likeliest to have an empty line of cells.
pub type NarrowLength = Int where 1 <= it <= 5

// A plan's lines, drawn without `write`. Many have an empty line, a loop or a sealed-off cell.
pub fn random_lines(width: Int, height: Int, edit rng: random.Rng) -> List<Text> {
  garden = Garden { width, height }
  maze = nursery.grow(garden, rng.below(1_000_000))
  (gate_share, error_share) = (rng.float(), if rng.chance(0.5) { 0.0 } else { 0.1 })
  var lines = List<Text>()
  for y in 0..=height {
    var posts = "+", cells = ""
    for x in 0..=width {
      if x < width {
        share = if y == 0 or y == height { gate_share } else { error_share }
        posts.add(if maze.runs_east(x, y) != rng.chance(share) { "--+" } else { "  +" })
      }

      share = if x == 0 or x == width { gate_share } else { error_share }
      cells.add(if maze.runs_south(x, y) != rng.chance(share) { "|  " } else { "   " })
    }

    lines.push(posts)
    if y < height { lines.push(cells.trim_end()) }
  }

  lines
}

// A text, its indent, and the number that each of the plan's lines has in it.
pub data Pasted { text: Text, indent: Text, numbers: List<Int> }

pub fn paste(lines: [Text], edit rng: random.Rng) -> Pasted {
  var pasted = Pasted { text: "", indent: "", numbers: [] }
  while rng.chance(0.7) {
    pasted.indent.push(if rng.chance(0.7) { ' ' } else { '\t' })
  }

  ending = if rng.chance(0.5) { "\n" } else { "\r\n" }
  blank_share = 0.7 * rng.float()
  for line in lines {
    while rng.chance(blank_share) {
      pasted.text.add(["", "", " ", "\t", "      \u{c}"][rng.below(5)] + ending)
    }

    if not line.is_empty() or rng.chance(0.5) { pasted.text.add(pasted.indent + line) }
    pasted.text.add(ending)
    pasted.numbers.push(pasted.text.count("\n"))
  }

  pasted
}
