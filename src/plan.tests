// How a plan's marks become hedges and gates, and back. Pasted plans are in plan_text.tests, and
// the places that refusals name are in first_fault.tests.
import random
import ./nursery
import ./plan_samples { small_gated_plan, small_plan, verdict_on }
import ./samples { SmallLength }

// ### Hedges

test "a plan's hedges are read from the right places" {
  maze = read(small_plan)
  expect maze.garden == Garden { width: 3, height: 2 }
  expect samples.walls_of(maze.garden).filter(wall => not maze.is_open(wall))
    == [Wall { x: 2, y: 0, side: :west }, Wall { x: 0, y: 1, side: :north }]
  expect write(maze) == small_plan
}

test "every small maze's plan reads back" {
  for maze in samples.all_mazes(Garden { width: each(1..=3), height: each(1..=3) }) {
    expect read(write(maze)) == maze
  }
}

test "a grown maze's plan reads back, and is refused with any one wall changed" (
  width: SmallLength,
  height: SmallLength,
  seed: Int,
  pick: u16,
) {
  maze = nursery.grow(Garden { width, height }, seed)
  var plan = write(maze).into_bytes()
  expect read(plan) == maze

  walls = samples.walls_of(maze.garden)
  if walls.is_empty() { return }
  wall = walls[Int(pick) % walls.size]
  line_bytes = 3 * width + 2
  post = 2 * wall.y * line_bytes + 3 * wall.x
  match wall.side {
    :north => plan[post + 1..post + 3].fill(if maze.is_open(wall) { '-' } else { ' ' })
    :west => plan[post + line_bytes] = if maze.is_open(wall) { '|' } else { ' ' }
  }

  if maze.is_open(wall) {
    expect read(plan) fails :sealed_off(_, _)
  } else {
    expect read(plan) fails :loop_through(_, _)
  }
}

test "no character of a plan is ignored" {
  var plan = copy small_plan.trim_end().bytes
  at = each(0..plan.size)
  byte: u8 = each('+', '-', '|', ' ', '\n', 'x', 0xff)
  if plan[at] != byte {
    // Each line is 11 bytes long.
    border: Border? = match at % 11 {
      0 => :west
      9 => :east
      else => none
    }

    // A line break in place of the east hedge leaves a gate, and then a blank line.
    opens_gate = plan[at] == '|' and (byte == ' ' or (byte == '\n' and border == :east))
    plan[at] = byte
    if opens_gate and border is some(side) {
      expect read(plan) == samples.with_gates_at(read(small_plan), [(side, at / 22)])
    } else {
      expect read(plan) fails _
    }
  }
}

// ### Gates

fn gated_maze() -> Maze {
  samples.with_gates_at(read(small_plan), [(:north, 0), (:south, 2), (:west, 0), (:east, 1)])
}

test "gates are drawn as gaps, and no line ends in a blank" {
  expect write(gated_maze()) == small_gated_plan
  expect read(small_gated_plan) == gated_maze()
  expect write(read("+--+\n|  |\n+--+").with_gates(List.filled(4, true))) == "+  +\n\n+  +\n"
}

test "a gap in the outer hedge is a gate" {
  (plan, border) = each(
    ("+  +\n|  |\n+--+", Border.north),
    ("+--+\n   |\n+--+", :west),
    ("+--+\n|  |\n+  +", :south),
    ("+--+\n|   \n+--+", :east),
    ("+--+\n|\n+--+", :east),
  )
  expect read(plan) == samples.with_gates_at(read("+--+\n|  |\n+--+"), [(border, 0)])
}

test "a plan with gates reads back" (width: SmallLength, height: SmallLength, seed: Int) {
  garden = Garden { width, height }
  maze = nursery.grow(garden, seed).with_gates(samples.random_gates(garden, seed))
  expect read(write(maze)) == maze
}

test "opening gates never changes whether a plan is accepted, or why it isn't" (
  width: SmallLength,
  height: SmallLength,
  seed: Int,
) {
  garden = Garden { width, height }
  var rng = random.new(seed)
  var lines = write(nursery.grow(garden, seed)).lines().map(line => copy line.bytes)

  // Changing a wall or two may make a loop, seal cells off, or make another maze.
  for _ in 0..rng.below(3) {
    (x, y) = (rng.below(width), rng.below(height))
    if x > 0 {
      lines[2 * y + 1][3 * x] = if rng.chance(0.5) { '|' } else { ' ' }
    }
  }

  closed = verdict_on(lines.join("\n".bytes)).without_gates()
  share = rng.float()
  for row, edit line in lines {
    if row % 2 == 1 {
      if rng.chance(share) { line[0] = ' ' }
      if rng.chance(share) { line[3 * width] = ' ' }
    } else if row == 0 or row == 2 * height {
      for x in 0..width {
        if rng.chance(share) { line[3 * x + 1..3 * x + 3].fill(' ') }
      }
    }
  }

  expect verdict_on(lines.join("\n".bytes)).without_gates() == closed
}
