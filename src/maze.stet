// A maze has exactly one route between any two cells. Only this module can make one.
import graph { UnionFind }
import ./garden { Garden, Wall }
import ./layout { Layout }

pub type Maze { pub readonly garden: Garden, openings: List<Bool> }
  claim Layout { garden: @garden, openings: @openings }.is_maze()

pub spec fn Maze.layout(self) -> Layout { Layout { garden: @garden, openings: @openings } }

// Why a layout isn't a maze, with a cell where that shows.
pub type Flaw = loop_through(x: Int, y: Int) | sealed_off(x: Int, y: Int)

pub Flaw is Shown {
  fn text(self) -> LogLine {
    match self {
      :loop_through(x, y) => "there's a loop through cell {x + 1} of row {y + 1}"
      :sealed_off(x, y) => "cell {x + 1} of row {y + 1} is sealed off from the first cell"
    }
  }
}

// Takes whether each wall is open, by its position in a Layout. Fails with the first Flaw.
pub fn Maze.from_openings(garden: Garden, take openings: List<Bool>) -> Maze {
  spec given = Layout { garden, openings: old openings }
  proved require given.is_complete()

  // Loops and sealed-off cells are refused, and nothing else is.
  claim succeeds == given.is_maze()
  claim if succeeds { result.layout() == given }
  claim never panics

  proof layout.groups_tell_a_maze(given)
  var routes = UnionFind.new()
  for at, is_open in openings {
    invariant given.first(at).is_forest()
    invariant every cell: Size { routes.smallest_in_set(cell) == given.first(at).group(cell) }

    prove given.first(at + 1).first(at) == given.first(at)
    proof if given.is_forest() { layout.forest_was_forest(given, at + 1) }
    later = at / 2
    if is_open and not routes.union(later - if at % 2 == 0 { garden.width } else { 1 }, later) {
      fail Flaw.loop_through(later % garden.width, later / garden.width)
    }
  }

  for cell in 1..garden.cell_count() {
    invariant every other: Size { routes.smallest_in_set(other) == given.group(other) }
    invariant every earlier in 0..cell { given.group(earlier) == given.group(0) }

    if routes.find(cell) != routes.find(0) {
      fail Flaw.sealed_off(cell % garden.width, cell / garden.width)
    }
  }

  Maze { garden, openings }
}

// Builds a maze by asking about each wall once, in the order of `Garden.each_wall`. Fails with a
// Flaw if the answers don't make a maze.
pub fn Maze.build<E>(garden: Garden, is_open: fn(Wall) -> Bool fails E) -> Maze {
  var openings = List.filled(2 * garden.cell_count(), false)
  garden.each_wall(wall => { openings[garden.position(wall)] = is_open(wall) })
  Maze.from_openings(garden, openings)
}

pub fn Maze.is_open(self, wall: Wall) -> Bool {
  require @garden.has(wall)

  @openings[@garden.position(wall)]
}

// Swaps rows with columns.
pub fn Maze.transposed(self) -> Maze {
  claim result.layout() == @layout().transposed()
  claim never panics

  garden = @garden.transposed()
  var openings = List<Bool>()
  openings.reserve(@openings.size)
  for y in 0..garden.height {
    for x in 0..garden.width {
      invariant openings == @layout().transposed().openings[..2 * garden.cell(x, y)]

      prove layout.mirror(garden, garden.cell(x, y)) == @garden.cell(y, x)
      openings.push(@is_open(Wall { x, y, side: :north }.transposed()))
      openings.push(@is_open(Wall { x, y, side: :west }.transposed()))
    }
  }

  proof layout.transposed_maze_is_maze(@layout())
  Maze { garden, openings }
}
