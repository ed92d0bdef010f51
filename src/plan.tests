import random
import ./garden { Border }
import ./nursery
import ./samples { SmallLength }

const sample = """
  +--+--+--+
  |     |  |
  +--+  +  +
  |        |
  +--+--+--+

  """

test "a plan's hedges are read from the right places" {
  maze = read(sample)
  expect maze.garden == Garden { width: 3, height: 2 }
  expect samples.walls_of(maze.garden).filter(wall => not maze.is_open(wall))
    == [Wall { x: 2, y: 0, side: :west }, Wall { x: 0, y: 1, side: :north }]
  expect write(maze) == sample
}

const gated_sample = """
  +  +--+--+
        |  |
  +--+  +  +
  |
  +--+--+  +

  """

fn gated_maze() -> Maze {
  samples.with_gates_at(read(sample), [(:north, 0), (:south, 2), (:west, 0), (:east, 1)])
}

test "gates are drawn as gaps, and no line ends in a blank" {
  expect write(gated_maze()) == gated_sample
  expect read(gated_sample) == gated_maze()
  expect write(read("+--+\n|  |\n+--+").with_gates(List.filled(4, true))) == "+  +\n\n+  +\n"
}

test "every small maze's plan reads back" {
  for maze in samples.all_mazes(Garden { width: each(1..=3), height: each(1..=3) }) {
    expect read(write(maze)) == maze
  }
}

test "a grown maze's plan reads back, and is refused with any one wall changed" (
  width: SmallLength,
  height: SmallLength,
  seed: Int,
  pick: u16,
) {
  maze = nursery.grow(Garden { width, height }, seed)
  var plan = write(maze).into_bytes()
  expect read(plan) == maze

  walls = samples.walls_of(maze.garden)
  if walls.is_empty() { return }
  wall = walls[Int(pick) % walls.size]
  line_size = 3 * width + 2
  post = 2 * wall.y * line_size + 3 * wall.x
  match wall.side {
    :north => plan[post + 1..post + 3].fill(if maze.is_open(wall) { '-' } else { ' ' })
    :west => plan[post + line_size] = if maze.is_open(wall) { '|' } else { ' ' }
  }

  if maze.is_open(wall) {
    expect read(plan) fails :sealed_off(_, _)
  } else {
    expect read(plan) fails :loop_through(_, _)
  }
}

test "line endings and trailing blanks don't matter" {
  expect read(sample.replace("\n", " \r\n") + "\n\n") == read(sample)
  expect read(sample.trim_end()) == read(sample)
}

test "a misdrawn plan is refused, with the place" {
  expect read(each("", "+", "+--+", "+\n|\n+", "+-+\n| |\n+-+", "+--+\n|  |")) fails :bad_shape
  expect read("+--+\n|  |\n+--+--+") fails :uneven(3)
  expect read("+--+\n|--|\n+--+") fails :unexpected(2, 2)
  expect read("+--+\n|  +\n+--+") fails :unexpected(2, 4)
  expect read("+--+\n|   |\n+--+") fails :uneven(2)
  expect read("+- +\n|  |\n+--+") fails :unexpected(1, 2)
  expect read("   +\n|  |\n+--+") fails :unexpected(1, 1)
  expect read("+--+--+\n|     |\n+--+") fails :unexpected(3, 7)
  expect read("+--+\n|  |\n\n|  |\n+--+") fails :unexpected(3, 1)
}

test "a gap in the outer hedge is a gate" {
  (plan, border) = each(
    ("+  +\n|  |\n+--+", Border.north),
    ("+--+\n   |\n+--+", :west),
    ("+--+\n|  |\n+  +", :south),
    ("+--+\n|   \n+--+", :east),
    ("+--+\n|\n+--+", :east),
  )
  expect read(plan) == samples.with_gates_at(read("+--+\n|  |\n+--+"), [(border, 0)])
}

test "a plan with gates reads back" (width: SmallLength, height: SmallLength, seed: Int) {
  garden = Garden { width, height }
  maze = nursery.grow(garden, seed).with_gates(samples.random_gates(garden, seed))
  expect read(write(maze)) == maze
}

// The plan of the maze that's found, with its gates closed, or else the refusal.
fn verdict_on(lines: [List<u8>]) -> Text {
  found = read(lines.join("\n".bytes)) catch e { return "{e}" }
  write(found.with_gates(List.filled(found.gates.size, false)))
}

test "opening gates never changes whether a plan is accepted, or why it isn't" (
  width: SmallLength,
  height: SmallLength,
  seed: Int,
) {
  garden = Garden { width, height }
  var rng = random.new(seed)
  var lines = write(nursery.grow(garden, seed)).lines().map(line => copy line.bytes)

  // Changing a wall or two may make a loop, seal cells off, or make another maze.
  for _ in 0..rng.below(3) {
    (x, y) = (rng.below(width), rng.below(height))
    if x > 0 {
      lines[2 * y + 1][3 * x] = if rng.chance(0.5) { '|' } else { ' ' }
    }
  }

  closed = verdict_on(lines)
  share = rng.float()
  for row, edit line in lines {
    if row % 2 == 1 {
      if rng.chance(share) { line[0] = ' ' }
      if rng.chance(share) { line[3 * width] = ' ' }
    } else if row == 0 or row == 2 * height {
      for x in 0..width {
        if rng.chance(share) { line[3 * x + 1..3 * x + 3].fill(' ') }
      }
    }
  }

  expect verdict_on(lines) == closed
}

test "a character of several bytes is named, and not its line's length" {
  expect read("\u{feff}+--+\n|  |\n+--+") fails :unexpected(1, 1)
  expect read("+--+\n|\u{ad} |\n+--+") fails :unexpected(2, 2)
}

test "no character of a plan is ignored" {
  var plan = copy sample.trim_end().bytes
  at = each(0..plan.size)
  byte: u8 = each('+', '-', '|', ' ', '\n', 'x', 0xff)
  if plan[at] != byte {
    // Each line is 11 bytes long.
    border: Border? = match at % 11 {
      0 => :west
      9 => :east
      else => none
    }

    opens_gate = plan[at] == '|' and byte == ' '
    plan[at] = byte
    if opens_gate and border is some(side) {
      expect read(plan) == samples.with_gates_at(read(sample), [(side, at / 22)])
    } else {
      expect read(plan) fails _
    }
  }
}

fn fault_in(plan: Str) -> Misdrawn? {
  _ = read(plan) catch Misdrawn(fault) { return fault }
  none
}

// The fault in a plan whose only wrong character is at this place. Either of the two characters
// between posts is named by the first.
fn fault_at(row: Int, column: Int) -> Misdrawn {
  :unexpected(row + 1, if column % 3 == 2 { column } else { column + 1 })
}

test "a wrong character is reported where it is" (
  width: SmallLength,
  height: SmallLength,
  seed: Int,
  pick: u16,
) {
  garden = Garden { width, height }
  var lines = write(nursery.grow(garden, seed)).lines().map(line => copy line)
  row = Int(pick) % lines.size
  line = copy lines[row]
  for column in 0..line.size {
    for wrong in [" ", "x", "\u{ad}", "│"] {
      lines[row] = line[..column] + wrong + line[column + 1..]

      // A blank in place of a bar is a loop or a gate, and at the end of line 1 it changes the
      // width.
      ends_first_line = row == 0 and column == line.size - 1
      if wrong == " " and (line[column] is ' ' | '|' or ends_first_line) { continue }

      expect fault_in(lines.join("\n")) == fault_at(row, column)
    }
  }
}
