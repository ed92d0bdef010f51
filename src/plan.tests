import ./samples

const sample = """
  +--+--+--+
  |     |  |
  +--+  +  +
  |        |
  +--+--+--+

  """

test "a plan's hedges are read from the right places" {
  maze = read(sample)
  expect maze.garden == Garden { width: 3, height: 2 }
  expect samples.walls_of(maze.garden).filter(wall => not maze.is_open(wall))
    == [Wall { x: 2, y: 0, side: :west }, Wall { x: 0, y: 1, side: :north }]
  expect write(maze) == sample
}

test "every small maze's plan reads back" {
  for maze in samples.all_mazes(Garden { width: each(1..=3), height: each(1..=3) }) {
    expect read(write(maze)) == maze
  }
}

test "line endings and trailing blanks don't matter" {
  expect read(sample.replace("\n", " \r\n") + "\n\n") == read(sample)
  expect read(sample.trim_end()) == read(sample)
}

test "a misdrawn plan is refused, with the place" {
  expect read(each("", "+", "+--+", "+\n|\n+", "+-+\n| |\n+-+", "+--+\n|  |")) fails :bad_shape
  expect read("+--+\n|  |\n+--+--+") fails :uneven(3)
  expect read("+--+\n|   \n+--+") fails :uneven(2)
  expect read("+--+\n|--|\n+--+") fails :unexpected(2, 2)
  expect read("+--+\n|  +\n+--+") fails :unexpected(2, 4)
  expect read("+  +\n|  |\n+--+") fails :outer_gap(1, 2)
  expect read("+--+\n   |\n+--+") fails :outer_gap(2, 1)
  expect read("+--+\n|  |\n+  +") fails :outer_gap(3, 2)
}

test "no character of a plan is ignored" {
  var plan = copy sample.trim_end().bytes
  at = each(0..plan.size)
  byte: u8 = each('+', '-', '|', ' ', '\n', 'x', 0xff)
  if plan[at] != byte {
    plan[at] = byte
    expect read(plan) fails _
  }
}
