import ./nursery
import ./samples { SmallLength }

const sample = """
  +--+--+--+
  |     |  |
  +--+  +  +
  |        |
  +--+--+--+

  """

test "a plan's hedges are read from the right places" {
  maze = read(sample)
  expect maze.garden == Garden { width: 3, height: 2 }
  expect samples.walls_of(maze.garden).filter(wall => not maze.is_open(wall))
    == [Wall { x: 2, y: 0, side: :west }, Wall { x: 0, y: 1, side: :north }]
  expect write(maze) == sample
}

const gated_sample = """
  +  +--+--+
        |  |
  +--+  +  +
  |
  +--+--+  +

  """

fn gated_maze() -> Maze {
  samples.with_gates_at(read(sample), [(:north, 0), (:south, 2), (:west, 0), (:east, 1)])
}

test "gates are written as gaps, and no line ends in a blank" {
  expect write(gated_maze()) == gated_sample
  expect write(read("+--+\n|  |\n+--+").with_gates(List.filled(4, true))) == "+  +\n\n+  +\n"
}

test "every small maze's plan reads back" {
  for maze in samples.all_mazes(Garden { width: each(1..=3), height: each(1..=3) }) {
    expect read(write(maze)) == maze
  }
}

test "a grown maze's plan reads back, and is refused with any one wall changed" (
  width: SmallLength,
  height: SmallLength,
  seed: Int,
  pick: u16,
) {
  maze = nursery.grow(Garden { width, height }, seed)
  var plan = write(maze).into_bytes()
  expect read(plan) == maze

  walls = samples.walls_of(maze.garden)
  if walls.is_empty() { return }
  wall = walls[Int(pick) % walls.size]
  line_size = 3 * width + 2
  post = 2 * wall.y * line_size + 3 * wall.x
  match wall.side {
    :north => plan[post + 1..post + 3].fill(if maze.is_open(wall) { '-' } else { ' ' })
    :west => plan[post + line_size] = if maze.is_open(wall) { '|' } else { ' ' }
  }

  if maze.is_open(wall) {
    expect read(plan) fails :sealed_off(_, _)
  } else {
    expect read(plan) fails :loop_through(_, _)
  }
}

test "line endings and trailing blanks don't matter" {
  expect read(sample.replace("\n", " \r\n") + "\n\n") == read(sample)
  expect read(sample.trim_end()) == read(sample)
}

test "a misdrawn plan is refused, with the place" {
  expect read(each("", "+", "+--+", "+\n|\n+", "+-+\n| |\n+-+", "+--+\n|  |")) fails :bad_shape
  expect read("+--+\n|  |\n+--+--+") fails :uneven(3)
  expect read("+--+\n|--|\n+--+") fails :unexpected(2, 2)
  expect read("+--+\n|  +\n+--+") fails :unexpected(2, 4)
  expect read("+  +\n|  |\n+--+") fails :outer_gap(1, 2)
  expect read("+--+\n   |\n+--+") fails :outer_gap(2, 1)
  expect read("+--+\n|  |\n+  +") fails :outer_gap(3, 2)
}

test "a gate in the east hedge is called a gap" {
  expect read("+--+\n|   \n+--+") fails :outer_gap(2, 4)
}

test "a character of several bytes is named, and not its line's length" {
  expect read("\u{feff}+--+\n|  |\n+--+") fails :unexpected(1, 1)
  expect read("+--+\n|\u{ad} |\n+--+") fails :unexpected(2, 2)
}

test "no character of a plan is ignored" {
  var plan = copy sample.trim_end().bytes
  at = each(0..plan.size)
  byte: u8 = each('+', '-', '|', ' ', '\n', 'x', 0xff)
  if plan[at] != byte {
    plan[at] = byte
    expect read(plan) fails _
  }
}

fn fault_in(plan: Str) -> Misdrawn? {
  _ = read(plan) catch Misdrawn(fault) { return fault }
  none
}

// The fault in a plan whose only wrong character is at this place. Either of the two characters
// between posts is named by the first.
fn fault_at(garden: Garden, row: Int, column: Int, is_blank: Bool) -> Misdrawn {
  is_outer_bar = row % 2 == 1 and (column == 0 or column == 3 * garden.width)
  if is_outer_bar and is_blank { return :outer_gap(row + 1, column + 1) }
  :unexpected(row + 1, if column % 3 == 2 { column } else { column + 1 })
}

test "a wrong character is reported where it is" (
  width: SmallLength,
  height: SmallLength,
  seed: Int,
  pick: u16,
) {
  garden = Garden { width, height }
  var lines = write(nursery.grow(garden, seed)).lines().map(line => copy line)
  row = Int(pick) % lines.size
  line = copy lines[row]
  for column in 0..line.size {
    for wrong in [" ", "x", "\u{ad}", "│"] {
      lines[row] = line[..column] + wrong + line[column + 1..]

      // A blank in place of an inner bar is a loop, and at the end of line 1 it changes the width.
      is_inner_bar = line[column] == '|' and 0 < column < line.size - 1
      ends_first_line = row == 0 and column == line.size - 1
      if wrong == " " and (line[column] == ' ' or is_inner_bar or ends_first_line) { continue }

      expect fault_in(lines.join("\n")) == fault_at(garden, row, column, is_blank: wrong == " ")
    }
  }
}
