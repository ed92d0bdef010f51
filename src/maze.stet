// A maze has exactly one route between any two cells. Only this module can make one.
import graph { UnionFind }
import ./garden { Border, Garden, Wall }
import ./layout { Layout }

pub type Maze {
  pub readonly garden: Garden,
  openings: List<Bool>,
  pub readonly gates: List<Bool>,  // Whether each place is a gate, by `Garden.place`.
}
  claim Layout { garden: @garden, openings: @openings }.is_maze()
  claim @gates.size == @garden.place_count()

pub spec fn Maze.layout(self) -> Layout { Layout { garden: @garden, openings: @openings } }

// All that there is to a Maze, for claims to use.
pub spec data Design { layout: Layout, gates: List<Bool> }

pub spec fn Maze.design(self) -> Design { Design { layout: @layout(), gates: @gates } }

pub spec fn Design.is_maze(self) -> Bool {
  @layout.is_maze() and @gates.size == @layout.garden.place_count()
}

pub spec fn Design.gate_count(self) -> Int { @gates.count(is_gate => is_gate) }

// The west and east borders change places with the north and south ones.
pub spec fn Design.transposed(self) -> Design {
  first_west = min(2 * @layout.garden.width, @gates.size)
  Design { layout: @layout.transposed(), gates: @gates[first_west..] + @gates[..first_west] }
}

// Why a layout isn't a maze, with a cell where that shows.
pub type Flaw = loop_through(x: Int, y: Int) | sealed_off(x: Int, y: Int)

pub Flaw is Shown {
  fn text(self) -> LogLine {
    match self {
      :loop_through(x, y) => "there's a loop through cell {x + 1} of row {y + 1}"
      :sealed_off(x, y) => "cell {x + 1} of row {y + 1} is sealed off from the first cell"
    }
  }
}

// Takes whether each wall is open, by its position in a Layout. Fails with the first Flaw. The maze
// has no gates yet.
pub fn Maze.from_openings(garden: Garden, take openings: List<Bool>) -> Maze {
  spec given = Layout { garden, openings: old openings }
  proved require given.is_complete()

  // Loops and sealed-off cells are refused, and nothing else is.
  claim succeeds == given.is_maze()
  claim if succeeds { result.layout() == given }
  claim never panics

  proof layout.groups_tell_a_maze(given)
  var routes = UnionFind.new()
  for at, is_open in openings {
    invariant given.first(at).is_forest()
    invariant every cell: Size { routes.smallest_in_set(cell) == given.first(at).group(cell) }

    prove given.first(at + 1).first(at) == given.first(at)
    proof if given.is_forest() { layout.forest_was_forest(given, at + 1) }
    later = at / 2
    if is_open and not routes.union(later - if at % 2 == 0 { garden.width } else { 1 }, later) {
      fail Flaw.loop_through(later % garden.width, later / garden.width)
    }
  }

  for cell in 1..garden.cell_count() {
    invariant every other: Size { routes.smallest_in_set(other) == given.group(other) }
    invariant every earlier in 0..cell { given.group(earlier) == given.group(0) }

    if routes.find(cell) != routes.find(0) {
      fail Flaw.sealed_off(cell % garden.width, cell / garden.width)
    }
  }

  Maze { garden, openings, gates: garden.no_gates() }
}

// Builds a maze by asking about each wall once, in the order of `Garden.each_wall`. Fails with a
// Flaw if the answers don't make a maze.
pub fn Maze.build<E>(garden: Garden, is_open: fn(Wall) -> Bool fails E) -> Maze {
  var openings = List.filled(2 * garden.cell_count(), false)
  garden.each_wall(wall => { openings[garden.position(wall)] = is_open(wall) })
  Maze.from_openings(garden, openings)
}

// Opens just these gates, and closes any others.
pub fn Maze.with_gates(take self, take gates: List<Bool>) -> Maze {
  require gates.size == @garden.place_count()

  // Any gates will do, and they change no wall.
  claim result.gates == gates and result.layout() == @layout()
  claim never panics

  Maze { ..self, gates }
}

pub fn Maze.has_gate(self, border: Border, along: Int) -> Bool {
  require 0 <= along < @garden.length_of(border)

  @gates[@garden.place(border, along)]
}

pub fn Maze.gate_count(self) -> Size { @gates.count(is_gate => is_gate) }

pub fn Maze.is_open(self, wall: Wall) -> Bool {
  require @garden.has(wall)

  @openings[@garden.position(wall)]
}

// Whether a hedge runs east from post (x, y).
pub fn Maze.runs_east(self, x: Int, y: Int) -> Bool {
  require 0 <= y <= @garden.height

  if x < 0 or x >= @garden.width { return false }
  if y == 0 { return not @has_gate(:north, x) }
  if y == @garden.height { return not @has_gate(:south, x) }
  not @is_open(Wall { x, y, side: :north })
}

// Whether a hedge runs south from post (x, y).
pub fn Maze.runs_south(self, x: Int, y: Int) -> Bool {
  require 0 <= x <= @garden.width

  if y < 0 or y >= @garden.height { return false }
  if x == 0 { return not @has_gate(:west, y) }
  if x == @garden.width { return not @has_gate(:east, y) }
  not @is_open(Wall { x, y, side: :west })
}

// Swaps rows with columns.
pub fn Maze.transposed(self) -> Maze {
  claim result.design() == @design().transposed()
  claim never panics

  garden = @garden.transposed()
  var openings = List<Bool>()
  openings.reserve(@openings.size)
  for y in 0..garden.height {
    for x in 0..garden.width {
      invariant openings == @layout().transposed().openings[..2 * garden.cell(x, y)]

      prove layout.mirror(garden, garden.cell(x, y)) == @garden.cell(y, x)
      openings.push(@is_open(Wall { x, y, side: :north }.transposed()))
      openings.push(@is_open(Wall { x, y, side: :west }.transposed()))
    }
  }

  proof layout.transposed_maze_is_maze(@layout())
  Maze { garden, openings, gates: @garden.transposed_gates(@gates) }
}
