import ./nursery
import ./samples { SmallLength }

type Spot = (Int, Int)

// Counts the ways to extend a route to the goal without visiting a cell twice.
fn count_routes(open: [Wall], route: List<Spot>, goal: Spot) -> Int {
  (x, y) = route[route.size - 1]
  if (x, y) == goal { return 1 }
  steps = [
    (Wall { x, y, side: :north }, (x, y - 1)),
    (Wall { x, y, side: :west }, (x - 1, y)),
    (Wall { x, y: y + 1, side: :north }, (x, y + 1)),
    (Wall { x: x + 1, y, side: :west }, (x + 1, y)),
  ]
  var count = 0
  for (wall, next) in steps {
    if open.has(wall) and not route.has(next) { count += count_routes(open, route + [next], goal) }
  }

  count
}

test "a layout is accepted just if there's exactly one route between any two cells" {
  garden = Garden { width: each(1..=3), height: each(1..=3) }
  spots = List.filled_by(garden.cell_count(), i => (i % garden.width, i / garden.width))
  for bits in 0..1 << samples.walls_of(garden).size {
    open = samples.chosen_walls(garden, bits)
    if spots.all(from => spots.all(to => count_routes(open, [from], to) == 1)) {
      maze = Maze.build(garden, wall => open.has(wall))
      expect samples.walls_of(garden).filter(wall => maze.is_open(wall)) == open
    } else {
      expect Maze.build(garden, wall => open.has(wall)) fails _
    }
  }
}

test "small gardens have the known numbers of mazes" {
  (width, height, count) = each((1, 1, 1), (5, 1, 1), (2, 2, 4), (2, 4, 56), (3, 3, 192))
  expect samples.all_mazes(Garden { width, height }).size == count
}

test "a refusal names a cell" {
  garden = Garden { width: 3, height: 2 }
  expect Maze.build(garden, _ => true) fails :loop_through(1, 1)
  expect Maze.build(garden, wall => wall.side == :west) fails :sealed_off(0, 1)
}

test "transposing swaps rows with columns" {
  comb = Maze.build(Garden { width: 3, height: 2 }, wall => wall.y == 0 or wall.side == :north)
  expect comb.transposed()
    == Maze.build(Garden { width: 2, height: 3 }, wall => wall.x == 0 or wall.side == :west)
}

test "transposing moves each hedge and gate with its post" (
  width: SmallLength,
  height: SmallLength,
  seed: Int,
) {
  garden = Garden { width, height }
  maze = nursery.grow(garden, seed).with_gates(samples.random_gates(garden, seed))
  turned = maze.transposed()
  for y in 0..=height {
    for x in 0..=width {
      expect turned.runs_south(y, x) == maze.runs_east(x, y)
      expect turned.runs_east(y, x) == maze.runs_south(x, y)
    }
  }
}
