import ./nursery
import ./samples { SmallLength }

const sample = """
  +--+--+--+
  |     |  |
  +--+  +  +
  |        |
  +--+--+--+

  """

test "a plan's hedges are read from the right places" {
  maze = read(sample)
  expect maze.garden == Garden { width: 3, height: 2 }
  expect samples.walls_of(maze.garden).filter(wall => not maze.is_open(wall))
    == [Wall { x: 2, y: 0, side: :west }, Wall { x: 0, y: 1, side: :north }]
  expect write(maze) == sample
}

test "every small maze's plan reads back" {
  for maze in samples.all_mazes(Garden { width: each(1..=3), height: each(1..=3) }) {
    expect read(write(maze)) == maze
  }
}

test "a grown maze's plan reads back, and is refused with any one wall changed" (
  width: SmallLength,
  height: SmallLength,
  seed: Int,
  pick: u16,
) {
  maze = nursery.grow(Garden { width, height }, seed)
  var plan = write(maze).into_bytes()
  expect read(plan) == maze

  walls = samples.walls_of(maze.garden)
  if walls.is_empty() { return }
  wall = walls[Int(pick) % walls.size]
  line_size = 3 * width + 2
  post = 2 * wall.y * line_size + 3 * wall.x
  match wall.side {
    :north => plan[post + 1..post + 3].fill(if maze.is_open(wall) { '-' } else { ' ' })
    :west => plan[post + line_size] = if maze.is_open(wall) { '|' } else { ' ' }
  }

  if maze.is_open(wall) {
    expect read(plan) fails :sealed_off(_, _)
  } else {
    expect read(plan) fails :loop_through(_, _)
  }
}

test "line endings and trailing blanks don't matter" {
  expect read(sample.replace("\n", " \r\n") + "\n\n") == read(sample)
  expect read(sample.trim_end()) == read(sample)
}

test "a misdrawn plan is refused, with the place" {
  expect read(each("", "+", "+--+", "+\n|\n+", "+-+\n| |\n+-+", "+--+\n|  |")) fails :bad_shape
  expect read("+--+\n|  |\n+--+--+") fails :uneven(3)
  expect read("+--+\n|--|\n+--+") fails :unexpected(2, 2)
  expect read("+--+\n|  +\n+--+") fails :unexpected(2, 4)
  expect read("+  +\n|  |\n+--+") fails :outer_gap(1, 2)
  expect read("+--+\n   |\n+--+") fails :outer_gap(2, 1)
  expect read("+--+\n|  |\n+  +") fails :outer_gap(3, 2)
}

test "a gate in the east hedge is called a gap" {
  expect read("+--+\n|   \n+--+") fails :outer_gap(2, 4)
}

test "a character of several bytes is named, and not its line's length" {
  expect read("\u{feff}+--+\n|  |\n+--+") fails :unexpected(1, 1)
  expect read("+--+\n|\u{a0} |\n+--+") fails :unexpected(2, 2)
}

test "no character of a plan is ignored" {
  var plan = copy sample.trim_end().bytes
  at = each(0..plan.size)
  byte: u8 = each('+', '-', '|', ' ', '\n', 'x', 0xff)
  if plan[at] != byte {
    plan[at] = byte
    expect read(plan) fails _
  }
}
