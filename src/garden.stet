// The geometry of a garden: a rectangle of cells, with a post at every corner of a cell.
//
// Cells and posts are both numbered row by row from the north-west, and post (x, y) is the
// north-west corner of cell (x, y). A wall is the place between two neighboring cells, where a
// maze has either a hedge or an opening. A place is an outer side of a cell, where a maze has
// either the outer hedge or a gate.
import system

pub const max_cells = 4_000_000

// A corridor has the longest outer hedge.
pub const max_places = 2 * (max_cells + 1)

// The limit as messages give it, and what a larger garden is told.
pub const max_cells_shown = system.unquoted_line(max_cells.with_commas())
pub const size_rule: LogLine = "a garden can have at most {max_cells_shown} cells"

pub type Length = Int where 1 <= it <= max_cells

// Every maze has a Garden, so this bounds the memory that a few letters or digits can ask for.
pub data Garden { width: Length, height: Length } where width * height <= max_cells

pub type Side = north | west

// The wall on one side of cell (x, y).
pub data Wall { x: Int, y: Int, side: Side }

// The four sides of the outer hedge, in the order that their places are numbered.
pub type Border = north | south | west | east

pub fn Garden.sized(width: Int, height: Int) -> Garden? {
  require width >= 1, height >= 1

  // A garden is refused just if it has more than 4,000,000 cells, whatever its shape.
  claim match result {
    some(garden) =>
      garden.width == width and garden.height == height and width * height <= 4_000_000
    none => width * height > 4_000_000
  }

  claim never panics

  if width <= max_cells / height { Garden { width, height } } else { none }
}

pub fn Garden.cell_count(self) -> Size { @width * @height }
pub fn Garden.post_count(self) -> Size { (@width + 1) * (@height + 1) }
pub fn Garden.cell(self, x: Int, y: Int) -> Size { y * @width + x }
pub fn Garden.post(self, x: Int, y: Int) -> Size { y * (@width + 1) + x }

pub fn Garden.has(self, wall: Wall) -> Bool { 0 <= wall.x < @width and 0 <= wall.y < @height }

// Numbers the north and west sides of all the cells, including those in the outer hedge.
pub fn Garden.position(self, wall: Wall) -> Size { 2 * @cell(wall.x, wall.y) + Int(wall.side) }

pub fn Garden.wall_at(self, position: Size) -> Wall {
  claim if position < 2 * @cell_count() { @has(result) and @position(result) == position }

  cell = position / 2
  Wall { x: cell % @width, y: cell / @width, side: if position % 2 == 0 { :north } else { :west } }
}

pub fn Wall.is_outer(self) -> Bool {
  if @side == :north { @y == 0 } else { @x == 0 }
}

// The two cells that a wall lies between, the earlier one first.
pub fn Garden.cells_beside(self, wall: Wall) -> (Size, Size) {
  later = @cell(wall.x, wall.y)
  match wall.side {
    :north => (later - @width, later)
    :west => (later - 1, later)
  }
}

// The posts at the two ends of a wall.
pub fn Garden.posts_of(self, wall: Wall) -> (Size, Size) {
  corner = @post(wall.x, wall.y)
  match wall.side {
    :north => (corner, @post(wall.x + 1, wall.y))
    :west => (corner, @post(wall.x, wall.y + 1))
  }
}

pub fn Garden.is_outer_post(self, post: Size) -> Bool {
  (x, y) = (post % (@width + 1), post / (@width + 1))
  x == 0 or y == 0 or x == @width or y == @height
}

pub fn Garden.place_count(self) -> Size {
  claim result <= max_places

  2 * (@width + @height)
}

pub fn Garden.length_of(self, border: Border) -> Length {
  if border is :north | :south { @width } else { @height }
}

// Numbers the places. `along` counts cells from the west, or from the north, starting at 0.
pub fn Garden.place(self, border: Border, along: Int) -> Size {
  require 0 <= along < @length_of(border)
  claim result < @place_count()

  match border {
    :north => along
    :south => @width + along
    :west => 2 * @width + along
    :east => 2 * @width + @height + along
  }
}

// Whether each place is a gate, for an unbroken outer hedge.
pub fn Garden.no_gates(self) -> List<Bool> { List.filled(@place_count(), false) }

// Visits the walls in the order that they're inscribed: cell by cell, north and then west. The
// outer hedge is left out.
pub fn Garden.each_wall<E>(self, visit: fn(Wall) fails E) {
  for y in 0..@height {
    for x in 0..@width {
      if y > 0 { visit(Wall { x, y, side: :north }) }
      if x > 0 { visit(Wall { x, y, side: :west }) }
    }
  }
}

// Swaps rows with columns.
pub fn Garden.transposed(self) -> Garden { Garden { width: @height, height: @width } }

// Renumbers this garden's gates for the transposed one. The west and east borders become the north
// and south ones, whose places come first, and each keeps its order.
pub fn Garden.transposed_gates(self, gates: [Bool]) -> List<Bool> {
  require gates.size == @place_count()

  first_west = @place(:west, 0)
  gates[first_west..] + gates[..first_west]
}

pub fn Wall.transposed(self) -> Wall {
  Wall { x: @y, y: @x, side: if @side == :north { :west } else { :north } }
}
