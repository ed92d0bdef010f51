import random
import ./garden { Border }
import ./nursery
import ./plan_samples { verdict_on }
import ./samples { SmallLength }

const sample = """
  +--+--+--+
  |     |  |
  +--+  +  +
  |        |
  +--+--+--+

  """

test "a plan's hedges are read from the right places" {
  maze = read(sample)
  expect maze.garden == Garden { width: 3, height: 2 }
  expect samples.walls_of(maze.garden).filter(wall => not maze.is_open(wall))
    == [Wall { x: 2, y: 0, side: :west }, Wall { x: 0, y: 1, side: :north }]
  expect write(maze) == sample
}

const gated_sample = """
  +  +--+--+
        |  |
  +--+  +  +
  |
  +--+--+  +

  """

fn gated_maze() -> Maze {
  samples.with_gates_at(read(sample), [(:north, 0), (:south, 2), (:west, 0), (:east, 1)])
}

test "gates are drawn as gaps, and no line ends in a blank" {
  expect write(gated_maze()) == gated_sample
  expect read(gated_sample) == gated_maze()
  expect write(read("+--+\n|  |\n+--+").with_gates(List.filled(4, true))) == "+  +\n\n+  +\n"
}

test "every small maze's plan reads back" {
  for maze in samples.all_mazes(Garden { width: each(1..=3), height: each(1..=3) }) {
    expect read(write(maze)) == maze
  }
}

test "a grown maze's plan reads back, and is refused with any one wall changed" (
  width: SmallLength,
  height: SmallLength,
  seed: Int,
  pick: u16,
) {
  maze = nursery.grow(Garden { width, height }, seed)
  var plan = write(maze).into_bytes()
  expect read(plan) == maze

  walls = samples.walls_of(maze.garden)
  if walls.is_empty() { return }
  wall = walls[Int(pick) % walls.size]
  line_bytes = 3 * width + 2
  post = 2 * wall.y * line_bytes + 3 * wall.x
  match wall.side {
    :north => plan[post + 1..post + 3].fill(if maze.is_open(wall) { '-' } else { ' ' })
    :west => plan[post + line_bytes] = if maze.is_open(wall) { '|' } else { ' ' }
  }

  if maze.is_open(wall) {
    expect read(plan) fails :sealed_off(_, _)
  } else {
    expect read(plan) fails :loop_through(_, _)
  }
}

test "line endings and trailing blanks don't matter" {
  expect read(sample.replace("\n", " \r\n") + "\n\n") == read(sample)
  expect read(sample.trim_end()) == read(sample)
}

test "a misdrawn plan is refused, with the place" {
  expect read("") fails :blank
  expect read(each("+", "+\n|\n+", "+--\n|\n+--")) fails :unexpected(1, 4)
  expect read("+-+\n| |\n+-+") fails :unexpected(1, 2)
  expect read("+--+") fails :stops_after(1)
  expect read("+--+\n|  |") fails :stops_after(2)
  expect read("+--+\n|  |\n+--+--+") fails :too_long(3, 1)
  expect read("+--+\n|--|\n+--+") fails :unexpected(2, 2)
  expect read("+--+\n|  +\n+--+") fails :unexpected(2, 4)
  expect read("+--+\n|   |\n+--+") fails :too_long(2, 1)
  expect read("+- +\n|  |\n+--+") fails :unexpected(1, 2)
  expect read(" --+\n|  |\n+--+") fails :unexpected(1, 1)
  expect read("   +\n|  |\n+--+") fails :misindented(2)
  expect read("+--+--+\n|     |\n+--+") fails :unexpected(3, 7)
  expect read("+--+\n|  |\n\n|  |\n+--+") fails :unexpected(4, 1)
}

test "a gap in the outer hedge is a gate" {
  (plan, border) = each(
    ("+  +\n|  |\n+--+", Border.north),
    ("+--+\n   |\n+--+", :west),
    ("+--+\n|  |\n+  +", :south),
    ("+--+\n|   \n+--+", :east),
    ("+--+\n|\n+--+", :east),
  )
  expect read(plan) == samples.with_gates_at(read("+--+\n|  |\n+--+"), [(border, 0)])
}

test "a plan with gates reads back" (width: SmallLength, height: SmallLength, seed: Int) {
  garden = Garden { width, height }
  maze = nursery.grow(garden, seed).with_gates(samples.random_gates(garden, seed))
  expect read(write(maze)) == maze
}

test "opening gates never changes whether a plan is accepted, or why it isn't" (
  width: SmallLength,
  height: SmallLength,
  seed: Int,
) {
  garden = Garden { width, height }
  var rng = random.new(seed)
  var lines = write(nursery.grow(garden, seed)).lines().map(line => copy line.bytes)

  // Changing a wall or two may make a loop, seal cells off, or make another maze.
  for _ in 0..rng.below(3) {
    (x, y) = (rng.below(width), rng.below(height))
    if x > 0 {
      lines[2 * y + 1][3 * x] = if rng.chance(0.5) { '|' } else { ' ' }
    }
  }

  closed = verdict_on(lines.join("\n".bytes)).without_gates()
  share = rng.float()
  for row, edit line in lines {
    if row % 2 == 1 {
      if rng.chance(share) { line[0] = ' ' }
      if rng.chance(share) { line[3 * width] = ' ' }
    } else if row == 0 or row == 2 * height {
      for x in 0..width {
        if rng.chance(share) { line[3 * x + 1..3 * x + 3].fill(' ') }
      }
    }
  }

  expect verdict_on(lines.join("\n".bytes)).without_gates() == closed
}

test "a character of several bytes is named, and not its line's length" {
  expect read("\u{feff}+--+\n|  |\n+--+") fails :unexpected(1, 1)
  expect read("+--+\n|\u{ad} |\n+--+") fails :unexpected(2, 2)
}

test "no character of a plan is ignored" {
  var plan = copy sample.trim_end().bytes
  at = each(0..plan.size)
  byte: u8 = each('+', '-', '|', ' ', '\n', 'x', 0xff)
  if plan[at] != byte {
    // Each line is 11 bytes long.
    border: Border? = match at % 11 {
      0 => :west
      9 => :east
      else => none
    }

    // A line break in place of the east hedge leaves a gate, and then a blank line.
    opens_gate = plan[at] == '|' and (byte == ' ' or (byte == '\n' and border == :east))
    plan[at] = byte
    if opens_gate and border is some(side) {
      expect read(plan) == samples.with_gates_at(read(sample), [(side, at / 22)])
    } else {
      expect read(plan) fails _
    }
  }
}

// The column that's named for a wrong character, given its offset in the line. Either of the two
// characters between posts is named by the first.
fn column_named(offset: Int) -> Int {
  if offset % 3 == 2 { offset } else { offset + 1 }
}

test "a wrong character is reported where it is" (
  width: SmallLength,
  height: SmallLength,
  seed: Int,
  pick: u16,
) {
  garden = Garden { width, height }
  var lines = write(nursery.grow(garden, seed)).lines().map(line => copy line)
  row = Int(pick) % lines.size
  line = copy lines[row]
  for column in 0..line.size {
    for wrong in [" ", "x", "\u{ad}", "│"] {
      lines[row] = line[..column] + wrong + line[column + 1..]

      // A blank in place of a bar is a loop or a gate.
      if wrong == " " and line[column] is ' ' | '|' { continue }

      expect verdict_on(lines.join("\n")) == :misdrawn(:unexpected(row + 1, column_named(column)))
    }
  }
}

test "blank lines may come before a plan and between its lines" {
  blank = each("\n", "\r\n", " \t\u{c}\n", "\n\n\n")
  plan = each(sample, gated_sample)
  expect read(blank + plan) == read(plan)
  expect read(plan.replace("\n", "\n" + blank)) == read(plan)
  expect read(blank) fails :blank
}

test "blank lines between two lines of posts are one empty line of cells" {
  gap = each("\n\n", "\n\n\n", "\n\n \n\n")
  expect write(read(["", "+--+", "+  +", "|  |", "+  +", "+--+", ""].join(gap)))
    == "+--+\n\n+  +\n|  |\n+  +\n\n+--+\n"
  expect read(["+--+--+", "+  +  +", "+--+--+"].join(gap)) fails :loop_through(1, 1)

  // A blank line somewhere else doesn't make up for a line that's missing.
  expect read("+--+\n+  +" + gap + "|  |\n+--+") fails :unexpected(2, 1)
}

test "blank lines count in a message" {
  expect read("\n\n+--+\n\n|--|\n\n+--+") fails :unexpected(5, 2)
  expect read("\n\n+--+\n\n+  |\n\n+--+") fails :unexpected(5, 4)
  expect read("\n\n+--+\n\n|  |\n\n|  +") fails :unexpected(7, 1)
  expect read("\n\n+--+\n\n\n\n|--+") fails :unexpected(7, 2)
  expect read("\n\n+-\u{ad}+\n\n|  |\n\n+--+") fails :unexpected(3, 2)
  expect read("\n\n+--+\n\n|   |\n\n+--+") fails :too_long(5, 3)
}

test "an indent is no part of a plan" {
  indent = each(" ", "   ", "    ", "\t", " \t ", " ".repeat(1000))
  plan = each(sample, gated_sample, "+  +\n\n+  +\n")
  expect read(indent + plan.replace("\n", "\n" + indent)) == read(plan)

  // An editor may take the indent off a blank line.
  expect read("{indent}+  +\n\n{indent}+  +") == read("+  +\n\n+  +")
}

test "a line that doesn't begin with the very same indent is refused" {
  other = each("", " ", "\t", "  ", "\t ", "         ", "> \t")
  expect read("\n \t+--+\n\n{other}|  |\n \t+--+") fails :misindented(4)

  // A sign-off is named for its indent, before any fault above it.
  expect read("  +--+\n  |{each("  ", "xx")}|\n  +--+\nThanks") fails :misindented(4)
}

test "the indent counts in a message, and any more of it is a fault" {
  expect read("\t +--+\n\t |  |\n\t  +--+") fails :unexpected(3, 3)
  expect read("\t +--+\n\t \t|  |\n\t +--+") fails :unexpected(2, 3)
  expect read("+--+\n    |  |\n    +--+") fails :too_long(2, 1)
  expect read("\t  --+\n\t |  |\n\t +--+") fails :unexpected(1, 3)
  expect read("\u{c}+--+\n\u{c}|  |\n\u{c}+--+") fails :unexpected(1, 1)
  expect read("  >> +--+\n  >> |  |\n  >> +--+") fails :unexpected(1, 3)
}

// A plan's lines, drawn without `write`. Many have an empty line, a loop or a sealed-off cell.
fn random_lines(width: Int, height: Int, edit rng: random.Rng) -> List<Text> {
  garden = Garden { width, height }
  maze = nursery.grow(garden, rng.below(1_000_000))
  (gate_share, error_share) = (rng.float(), if rng.chance(0.5) { 0.0 } else { 0.1 })
  var lines = List<Text>()
  for y in 0..=height {
    var posts = "+", cells = ""
    for x in 0..=width {
      if x < width {
        share = if y == 0 or y == height { gate_share } else { error_share }
        posts.add(if maze.runs_east(x, y) != rng.chance(share) { "--+" } else { "  +" })
      }

      share = if x == 0 or x == width { gate_share } else { error_share }
      cells.add(if maze.runs_south(x, y) != rng.chance(share) { "|  " } else { "   " })
    }

    lines.push(posts)
    if y < height { lines.push(cells.trim_end()) }
  }

  lines
}

// A text, its indent, and the number that each of the plan's lines has in it.
data Pasted { text: Text, indent: Text, numbers: List<Int> }

fn paste(lines: [Text], edit rng: random.Rng) -> Pasted {
  var pasted = Pasted { text: "", indent: "", numbers: [] }
  while rng.chance(0.7) {
    pasted.indent.push(if rng.chance(0.7) { ' ' } else { '\t' })
  }

  ending = if rng.chance(0.5) { "\n" } else { "\r\n" }
  blank_share = 0.7 * rng.float()
  for line in lines {
    while rng.chance(blank_share) {
      pasted.text.add(["", "", " ", "\t", "      \u{c}"][rng.below(5)] + ending)
    }

    if not line.is_empty() or rng.chance(0.5) { pasted.text.add(pasted.indent + line) }
    pasted.text.add(ending)
    pasted.numbers.push(pasted.text.count("\n"))
  }

  pasted
}

// Narrow gardens are the likeliest to have an empty line of cells.
type NarrowLength = Int where 1 <= it <= 5

test "pasting a plan never changes its maze, its loop or its sealed-off cell" (
  width: NarrowLength,
  height: SmallLength,
  seed: Int,
) {
  var rng = random.new(seed)
  lines = random_lines(width, height, edit rng)
  plan = lines.join("\n") + "\n"
  verdict = verdict_on(plan)
  expect verdict is :flawed(_) or (verdict is :accepted(maze) and write(maze) == plan)
  expect verdict_on(paste(lines, edit rng).text) == verdict
}

test "a wrong character in a pasted plan is reported where it is in the text" (
  width: NarrowLength,
  height: SmallLength,
  seed: Int,
) {
  var rng = random.new(seed)
  var lines = random_lines(width, height, edit rng)
  row = rng.below(lines.size)
  line = lines[row].pad_end(3 * width + 1)
  for column in 0..line.size {
    for wrong in ["x", ">", "│"] {
      lines[row] = line[..column] + wrong + line[column + 1..]
      pasted = paste(lines, edit rng)
      expect verdict_on(pasted.text)
        == :misdrawn(:unexpected(pasted.numbers[row], pasted.indent.size + column_named(column)))
    }
  }
}

test "a line that lacks some of the indent is named" (
  width: NarrowLength,
  height: SmallLength,
  seed: Int,
) {
  var rng = random.new(seed)
  pasted = paste(random_lines(width, height, edit rng), edit rng)
  for number in pasted.numbers[1..] {
    // It lacks a tab, since a west gate's spaces could stand in for a space.
    var lines = pasted.text.lines().map(line => "\t{line}")
    lines[number - 1] = lines[number - 1][1..]
    if lines[number - 1].is_blank() { continue }
    expect read(lines.join("\n")) fails :misindented(number)
  }
}
