// Why one row of cells is enough to tell which walls are forced.
part of frontier

// ### The frontier of a layout

// The cell of the last wall that was decided.
spec fn newest(decided: Layout) -> Int { (decided.openings.size - 1) / 2 }

spec fn newest_column(decided: Layout) -> Int { newest(decided) % decided.garden.width }
spec fn next_column(decided: Layout) -> Int { decided.openings.size / 2 % decided.garden.width }

spec fn is_in_last_row(garden: Garden, cell: Int) -> Bool {
  cell + garden.width >= garden.cell_count()
}

// A column's latest cell. If it has none yet, that's a negative number, which is joined to nothing.
spec fn cell_in(decided: Layout, column: Int) -> Int {
  offset = column - newest_column(decided)
  newest(decided) + if offset > 0 { offset - decided.garden.width } else { offset }
}

// In the last row, a column is done with once the wall to its east is decided.
spec fn is_live(decided: Layout, column: Int) -> Bool {
  is_done = is_in_last_row(decided.garden, newest(decided))
    and column < newest_column(decided) - decided.openings.size % 2
  0 <= column < decided.garden.width and not is_done
}

spec fn reaches(decided: Layout, cell: Int, column: Int) -> Bool {
  is_live(decided, column) and decided.group(cell) == decided.group(cell_in(decided, column))
}

spec fn are_joined(decided: Layout, a: Int, b: Int) -> Bool {
  opaque

  claim if a == b { result }

  a == b or (is_live(decided, a) and reaches(decided, cell_in(decided, a), b))
}

spec fn is_alone(decided: Layout, column: Int) -> Bool {
  every other in 0..decided.garden.width {
    if are_joined(decided, column, other) { other == column }
  }
}

spec fn tracks(found: Rings, decided: Layout) -> Bool {
  found.width() == decided.garden.width and every a in 0..found.width() {
    every b in 0..found.width() { found.joins(a, b) == are_joined(decided, a, b) }
  }
}

// The answer that the next wall has to have, if it can't go either way.
pub spec fn forced(decided: Layout) -> Bool? {
  (position, x) = (decided.openings.size, next_column(decided))
  if not layout.is_inner(decided.garden, position) { return false }
  if position % 2 == 0 {
    return if is_alone(decided, x) { true } else { none }
  }

  if are_joined(decided, x - 1, x) { return false }
  if is_in_last_row(decided.garden, position / 2) and is_alone(decided, x - 1) {
    true
  } else {
    none
  }
}

// There's no loop so far, and every cell that has been met can still get out.
spec fn is_viable(decided: Layout) -> Bool {
  2 <= decided.openings.size <= 2 * decided.garden.cell_count()
    and decided.is_enclosed()
    and decided.is_forest()
    and every cell in 0..newest(decided) + 1 { has_way_out(decided, cell) }
}

spec fn has_way_out(decided: Layout, cell: Int) -> Bool {
  any column in 0..decided.garden.width { reaches(decided, cell, column) }
}

spec fn is_under_way(decided: Layout) -> Bool {
  2 <= decided.openings.size < 2 * decided.garden.cell_count() and decided.is_enclosed()
}

// ### Deciding a wall

proof fn wall_is_at(garden: Garden, wall: Wall) {
  spec position = garden.position(wall)

  require garden.has(wall)

  claim position < 2 * garden.cell_count() and position / 2 % garden.width == wall.x
  claim (position % 2 == 0) == (wall.side == :north)
  claim is_in_last_row(garden, position / 2) == (wall.y == garden.height - 1)
  claim layout.is_inner(garden, position) == not wall.is_outer()
}

// A north wall brings a new cell into its column, and a west wall in the last row ends a column.
proof fn frontier_moves(decided: Layout, is_open: Bool) {
  spec (after, x) = (decided.then(is_open), next_column(decided))
  spec (cell, is_north) = (decided.openings.size / 2, decided.openings.size % 2 == 0)

  require is_under_way(decided)

  claim 0 <= x < decided.garden.width and is_live(decided, x)
  claim cell_in(decided, x) == if is_north { cell - decided.garden.width } else { cell }
  claim if not is_north and x > 0 {
    is_live(decided, x - 1) and cell_in(decided, x - 1) == cell - 1
  }

  claim every column in 0..decided.garden.width {
    cell_in(after, column) == if column == x { cell } else { cell_in(decided, column) }
  }

  claim every column in 0..decided.garden.width {
    ends = not is_north and is_in_last_row(decided.garden, cell) and column == x - 1
    is_live(after, column) == (is_live(decided, column) and not ends)
  }
}

proof fn new_cell_is_alone(decided: Layout, cell: Int) {
  require 2 * cell >= decided.openings.size
  decreases decided.openings.size
  claim every other in -decided.garden.width..cell { decided.group(other) < cell }
  claim decided.group(cell) == cell

  if not decided.openings.is_empty() {
    new_cell_is_alone(decided.first(decided.openings.size - 1), cell)
  }
}

proof fn hedge_keeps_in(decided: Layout) {
  require decided.is_enclosed(), decided.openings.size <= 2 * decided.garden.cell_count()
  decreases decided.openings.size
  claim every cell in -decided.garden.width..decided.garden.cell_count() {
    (decided.group(cell) < 0) == (cell < 0)
  }

  if not decided.openings.is_empty() { hedge_keeps_in(decided.first(decided.openings.size - 1)) }
}

proof fn groups_after(decided: Layout, is_open: Bool, cell: Int) {
  spec one = decided.group(layout.cell_before(decided.garden, decided.openings.size))
  spec (own, other) = (decided.group(cell), decided.group(decided.openings.size / 2))
  claim decided.then(is_open).group(cell)
    == if is_open and (own == one or own == other) { min(one, other) } else { own }
}

// Whether two columns are joined once the next wall is decided, as the rings work it out.
spec fn will_join(decided: Layout, is_open: Bool, a: Int, b: Int) -> Bool {
  (position, x) = (decided.openings.size, next_column(decided))
  if a == b { return true }
  if position % 2 == 0 {
    return are_joined(decided, a, b) and (is_open or (a != x and b != x))
  }

  if is_in_last_row(decided.garden, position / 2) and (a == x - 1 or b == x - 1) { return false }
  are_joined(decided, a, b)
    or (is_open and are_joined(decided, a, x - 1) and are_joined(decided, b, x))
    or (is_open and are_joined(decided, a, x) and are_joined(decided, b, x - 1))
}

proof fn columns_after(decided: Layout, is_open: Bool) {
  require is_under_way(decided), forced(decided) != (not is_open)
  claim every a in 0..decided.garden.width {
    every b in 0..decided.garden.width {
      are_joined(decided.then(is_open), a, b) == will_join(decided, is_open, a, b)
    }
  } by {
    groups_after(decided, is_open, cell_in(decided.then(is_open), a))
    groups_after(decided, is_open, cell_in(decided.then(is_open), b))
  }

  frontier_moves(decided, is_open)
  new_cell_is_alone(decided, newest(decided) + 1)
}

// ### Any answers about the unforced walls make a maze

proof fn stays_viable(decided: Layout, is_open: Bool) {
  require is_viable(decided), is_under_way(decided), forced(decided) != (not is_open)
  claim is_viable(decided.then(is_open))

  after = decided.then(is_open)
  frontier_moves(decided, is_open)
  new_cell_is_alone(decided, newest(decided) + 1)
  prove every cell in 0..newest(decided) + 1 {
    every column in 0..decided.garden.width {
      if reaches(decided, cell, column) { has_way_out(after, cell) }
    }
  } by {
    keeps_way_out(decided, is_open, cell, column)
  }
}

proof fn keeps_way_out(decided: Layout, is_open: Bool, cell: Int, column: Int) {
  require is_under_way(decided), forced(decided) != (not is_open)
  require 0 <= cell <= newest(decided), reaches(decided, cell, column)
  claim has_way_out(decided.then(is_open), cell)

  (after, x) = (decided.then(is_open), next_column(decided))
  frontier_moves(decided, is_open)
  if is_live(after, column) and cell_in(after, column) == cell_in(decided, column) {
    // The wall leaves the cell's way out alone.
    prove reaches(after, cell, column)
  } else if is_open {
    // The way out goes on through the opening.
    prove reaches(after, cell, x)
  } else {
    // The hedge wasn't forced to be open, so another column is joined to this one.
    hedge_keeps_in(decided)
    prove every other in 0..decided.garden.width {
      if other != column and are_joined(decided, column, other) { reaches(after, cell, other) }
    }
  }
}

proof fn ends_as_maze(decided: Layout) {
  require is_viable(decided), decided.is_complete()
  claim decided.is_maze()

  layout.groups_tell_a_maze(decided)
}

// ### Every maze has the forced answers

pub proof fn maze_has_forced_answer(decided: Layout, whole: Layout) {
  require whole.is_maze(), whole.extends(decided), 2 <= decided.openings.size < whole.openings.size
  claim forced(decided) != (not whole.openings[decided.openings.size])

  position = decided.openings.size
  layout.groups_tell_a_maze(whole)
  if whole.openings[position] {
    layout.forest_was_forest(whole, position + 1)
    prove whole.first(position + 1).first(position) == decided
  } else if forced(decided) == true {
    earlier = layout.cell_before(decided.garden, position)
    prove every at in position..whole.openings.size { is_clear_of(decided, earlier, at) } by {
      last_way_out(decided, at)
    }

    stays_sealed(decided, whole, whole.openings.size)
  }
}

// Whether a wall would leave this cell's group as it is, unless it's the next wall and is open.
spec fn is_clear_of(decided: Layout, cell: Int, position: Int) -> Bool {
  earlier = layout.cell_before(decided.garden, position)
  decided.group(position / 2) != decided.group(cell)
    and if position > decided.openings.size and layout.is_inner(decided.garden, position) {
      decided.group(earlier) != decided.group(cell)
    }
}

proof fn last_way_out(decided: Layout, position: Int) {
  spec cell = layout.cell_before(decided.garden, decided.openings.size)

  require is_under_way(decided), forced(decided) == true
  require decided.openings.size <= position < 2 * decided.garden.cell_count()

  claim is_clear_of(decided, cell, position)

  if position / 2 > newest(decided) { new_cell_is_alone(decided, position / 2) }

  earlier = layout.cell_before(decided.garden, position)
  if earlier > newest(decided) {
    new_cell_is_alone(decided, earlier)
  } else if position > decided.openings.size and layout.is_inner(decided.garden, position) {
    undecided_wall_is_live(decided, position)
  }
}

// The column of one of the latest `width` cells.
spec fn column_of(decided: Layout, cell: Int) -> Int {
  column = cell - newest(decided) + newest_column(decided)
  if column < 0 { column + decided.garden.width } else { column }
}

proof fn undecided_wall_is_live(decided: Layout, position: Int) {
  spec cell = layout.cell_before(decided.garden, position)

  require 2 <= decided.openings.size <= position < 2 * decided.garden.cell_count()
  require layout.is_inner(decided.garden, position), cell <= newest(decided)

  claim is_live(decided, column_of(decided, cell))
    and cell_in(decided, column_of(decided, cell)) == cell
}

proof fn stays_sealed(decided: Layout, whole: Layout, count: Int) {
  spec position = decided.openings.size
  spec cell = layout.cell_before(decided.garden, position)

  require whole.extends(decided), whole.is_enclosed(), not whole.is_open(position)
  require position <= count <= whole.openings.size
  require every at in position..count { is_clear_of(decided, cell, at) }
  decreases count

  claim every other in 0..whole.openings.size {
    (whole.first(count).group(other) == whole.first(count).group(cell))
      == (decided.group(other) == decided.group(cell))
  }

  if count > position { stays_sealed(decided, whole, count - 1) }
}
