// What it means to be a maze, for claims to use. None of this is compiled.
part proofs/groups, proofs/mirror

import ./garden { Garden, Wall }

// Whether each wall is open, by its position: cell n's north wall is at 2n, and its west wall is at
// 2n + 1. Walls past the end of the list are undecided, and no route goes through them.
//
// A layout has no gates, since the outside isn't a cell and no route goes through it.
pub spec data Layout { garden: Garden, openings: List<Bool> }

pub spec data Route { cells: List<Int> }

// There's exactly one route between any two cells.
pub spec fn Layout.is_maze(self) -> Bool { @is_complete() and @has_all_routes() and @has_no_loop() }

// Every wall is decided, and no opening is in the outer hedge.
pub spec fn Layout.is_complete(self) -> Bool {
  @openings.size == 2 * @garden.cell_count() and @is_enclosed()
}

pub spec fn Layout.is_enclosed(self) -> Bool {
  every position, is_open in @openings {
    if is_open { is_inner(@garden, position) }
  }
}

pub spec fn Layout.has_all_routes(self) -> Bool {
  every from in 0..@garden.cell_count() {
    every to in 0..@garden.cell_count() { @has_route(from, to) }
  }
}

pub spec fn Layout.has_route(self, from: Int, to: Int) -> Bool {
  any route: Route { @is_route(route) and route.joins(from, to) }
}

pub spec fn Layout.has_no_loop(self) -> Bool {
  every one: Route {
    every other: Route { not @is_loop(one, other) }
  }
}

// Two different routes between the same cells.
pub spec fn Layout.is_loop(self, one: Route, other: Route) -> Bool {
  @is_route(one) and @is_route(other) and other.joins(one.start(), one.end()) and one != other
}

// A route goes from cell to cell through openings, and never visits a cell twice.
pub spec fn Layout.is_route(self, route: Route) -> Bool {
  cells = route.cells
  cells.size > 0
    and (every i in 1..cells.size { @is_step(cells[i - 1], cells[i]) })
    and every j in 0..cells.size {
      every i in 0..j { cells[i] != cells[j] }
    }
}

pub spec fn Layout.is_step(self, from: Int, to: Int) -> Bool {
  later = max(from, to)
  (@is_open(2 * later) and min(from, to) == later - @garden.width)
    or (@is_open(2 * later + 1) and min(from, to) == later - 1)
}

pub spec fn Layout.is_open(self, position: Int) -> Bool {
  0 <= position < @openings.size and @openings[position]
}

pub spec fn Route.start(self) -> Int { @cells.first() else 0 }
pub spec fn Route.end(self) -> Int { @cells.last() else 0 }
pub spec fn Route.joins(self, from: Int, to: Int) -> Bool { @start() == from and @end() == to }

// Whether there's a wall between two cells at this position, and not a part of the outer hedge.
pub spec fn is_inner(garden: Garden, position: Int) -> Bool {
  if position % 2 == 0 { position / 2 >= garden.width } else { position / 2 % garden.width > 0 }
}

// The cell on the north or west side of a wall.
pub spec fn cell_before(garden: Garden, position: Int) -> Int {
  position / 2 - if position % 2 == 0 { garden.width } else { 1 }
}

// The first cell has only the outer hedge to its north and west, so a walk starts at the second.
pub spec fn Layout.start(garden: Garden) -> Layout { Layout { garden, openings: [false, false] } }

// Whether this is the next wall to decide.
pub spec fn Layout.is_at(self, wall: Wall) -> Bool {
  @garden.has(wall) and @garden.position(wall) == @openings.size
}

// Decides the next wall.
pub spec fn Layout.then(self, is_open: Bool) -> Layout {
  Layout { ..self, openings: @openings + [is_open] }
}

pub spec fn Layout.extends(self, start: Layout) -> Bool {
  @garden == start.garden and start.openings.is_prefix_of(@openings)
}

// As it was when only `count` walls were decided.
pub spec fn Layout.first(self, count: Int) -> Layout {
  require 0 <= count <= @openings.size

  Layout { ..self, openings: @openings[..count] }
}

// Swaps rows with columns, and so north walls with west ones.
pub spec fn Layout.transposed(self) -> Layout {
  garden = @garden.transposed()
  positions = range_list(0, 2 * garden.cell_count())
  Layout {
    garden,
    openings: positions.map(at => @is_open(2 * mirror(garden, at / 2) + 1 - at % 2)),
  }
}

// A cell's number in the transposed garden.
pub spec fn mirror(garden: Garden, cell: Int) -> Int {
  opaque

  if 0 <= cell < garden.cell_count() {
    cell % garden.width * garden.height + cell / garden.width
  } else {
    cell
  }
}
