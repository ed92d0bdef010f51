// A maze has exactly one route between any two cells. Only this module can make one.
import graph { UnionFind }
import ./garden { Garden, Wall }

pub type Maze { pub readonly garden: Garden, openings: List<Bool> }

// Why a layout isn't a maze, with a cell where that shows.
pub type Flaw = loop_through(x: Int, y: Int) | sealed_off(x: Int, y: Int)

pub Flaw is Shown {
  fn text(self) -> LogLine {
    match self {
      :loop_through(x, y) => "there's a loop through cell {x + 1} of row {y + 1}"
      :sealed_off(x, y) => "cell {x + 1} of row {y + 1} is sealed off from the first cell"
    }
  }
}

// Builds a maze by asking about each wall once, in the order of `Garden.each_wall`. Fails with a
// Flaw if the answers don't make a maze.
pub fn Maze.build<E>(garden: Garden, is_open: fn(Wall) -> Bool fails E) -> Maze {
  var openings = List.filled(2 * garden.cell_count(), false), routes = UnionFind.new()
  garden.each_wall(wall => {
    if is_open(wall) {
      (earlier, later) = garden.cells_beside(wall)
      if not routes.union(earlier, later) { fail Flaw.loop_through(wall.x, wall.y) }
      openings[position(garden, wall)] = true
    }
  })

  for cell in 1..garden.cell_count() {
    if routes.find(cell) != routes.find(0) {
      fail Flaw.sealed_off(cell % garden.width, cell / garden.width)
    }
  }

  Maze { garden, openings }
}

pub fn Maze.is_open(self, wall: Wall) -> Bool {
  require 0 <= wall.x < @garden.width, 0 <= wall.y < @garden.height

  @openings[position(@garden, wall)]
}

// Swaps rows with columns.
pub fn Maze.transposed(self) -> Maze {
  // A maze's mirror image is a maze, so there's nothing to check.
  garden = @garden.transposed()
  var openings = List.filled(@openings.size, false)
  garden.each_wall(wall => {
    openings[position(garden, wall)] = @is_open(wall.transposed())
  })

  Maze { garden, openings }
}

fn position(garden: Garden, wall: Wall) -> Size { 2 * garden.cell(wall.x, wall.y) + Int(wall.side) }
