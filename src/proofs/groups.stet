// A test for a maze that goes wall by wall, and the proof that it agrees with the one about routes.
// Each opening has to join two different groups of cells, and there has to be one group at the end.
part of layout

// The first of the cells that this one is joined to.
pub spec fn Layout.group(self, cell: Int) -> Int {
  decreases @openings.size

  is_open = @openings.last() else return cell
  position = @openings.size - 1
  before = @first(position)
  (one, other) = (before.group(cell_before(@garden, position)), before.group(position / 2))
  own = before.group(cell)
  if is_open and (own == one or own == other) { min(one, other) } else { own }
}

// Whether the next wall is between cells that aren't joined yet.
pub spec fn Layout.can_open(self) -> Bool {
  position = @openings.size
  is_inner(@garden, position) and @group(cell_before(@garden, position)) != @group(position / 2)
}

pub spec fn Layout.is_forest(self) -> Bool {
  decreases @openings.size

  is_open = @openings.last() else return true
  before = @first(@openings.size - 1)
  before.is_forest() and (not is_open or before.can_open())
}

pub spec fn Layout.is_one_group(self) -> Bool {
  every cell in 0..@garden.cell_count() { @group(cell) == @group(0) }
}

pub proof fn groups_tell_a_maze(layout: Layout) {
  require layout.is_complete()
  claim layout.is_maze() == (layout.is_forest() and layout.is_one_group())

  if layout.is_forest() { forest_has_no_loop(layout) } else { other_layout_has_loop(layout) }
  if layout.is_one_group() {
    prove every from in 0..layout.garden.cell_count() {
      every to in 0..layout.garden.cell_count() { layout.has_route(from, to) }
    } by {
      group_has_routes(layout, from, to)
    }
  }

  if layout.has_all_routes() {
    prove every cell in 0..layout.garden.cell_count() { layout.group(cell) == layout.group(0) } by {
      routes_are_in_groups(layout, cell, 0)
    }
  }
}

pub proof fn forest_was_forest(layout: Layout, count: Int) {
  require layout.is_forest(), 0 <= count <= layout.openings.size
  decreases layout.openings.size
  claim layout.first(count).is_forest()

  if count < layout.openings.size {
    forest_was_forest(layout.first(layout.openings.size - 1), count)
  }
}

// ### Cells are in one group just if there's a route between them

// The next wall's opening is the only step that deciding it can add.
proof fn steps_after(before: Layout, is_open: Bool, from: Int, to: Int) {
  about before.then(is_open).is_step(from, to)
  claim before.then(is_open).is_step(from, to)
    == (before.is_step(from, to) or (is_open and before.is_next_wall(from, to)))
}

spec fn Layout.is_next_wall(self, from: Int, to: Int) -> Bool {
  (earlier, later) = (cell_before(@garden, @openings.size), @openings.size / 2)
  (from == earlier and to == later) or (from == later and to == earlier)
}

proof fn step_is_in_group(layout: Layout, from: Int, to: Int) {
  require layout.is_step(from, to)
  decreases layout.openings.size
  claim layout.group(from) == layout.group(to)

  before = layout.first(layout.openings.size - 1)
  if before.is_step(from, to) { step_is_in_group(before, from, to) }
}

proof fn steps_are_in_group(layout: Layout, cells: [Int], from: Int, to: Int) {
  require 0 <= from <= to < cells.size
  require every i in from + 1..to + 1 { layout.is_step(cells[i - 1], cells[i]) }
  decreases to
  claim layout.group(cells[from]) == layout.group(cells[to])

  if from < to {
    steps_are_in_group(layout, cells, from, to - 1)
    step_is_in_group(layout, cells[to - 1], cells[to])
  }
}

proof fn route_is_in_group(layout: Layout, route: Route) {
  require layout.is_route(route)
  claim layout.group(route.start()) == layout.group(route.end())

  steps_are_in_group(layout, route.cells, 0, route.cells.size - 1)
}

proof fn routes_are_in_groups(layout: Layout, from: Int, to: Int) {
  require layout.has_route(from, to)
  claim layout.group(from) == layout.group(to)

  prove every route: Route {
    if layout.is_route(route) { layout.group(route.start()) == layout.group(route.end()) }
  } by {
    route_is_in_group(layout, route)
  }
}

proof fn route_is_kept(before: Layout, is_open: Bool, route: Route) {
  require before.is_route(route)
  claim before.then(is_open).is_route(route)
}

proof fn route_exists(layout: Layout, route: Route) {
  require layout.is_route(route)
  claim layout.has_route(route.start(), route.end())
}

proof fn group_has_routes(layout: Layout, from: Int, to: Int) {
  require layout.group(from) == layout.group(to)
  decreases layout.openings.size
  claim layout.has_route(from, to)

  if layout.openings.is_empty() {
    route_exists(layout, Route { cells: [from] })
    return
  }

  position = layout.openings.size - 1
  (before, is_open) = (layout.first(position), layout.openings[position])
  prove layout == before.then(is_open)
  if before.group(from) == before.group(to) {
    group_has_routes(before, from, to)
    prove every route: Route {
      if before.is_route(route) { layout.is_route(route) }
    } by {
      route_is_kept(before, is_open, route)
    }

    return
  }

  (earlier, later) = (cell_before(layout.garden, position), position / 2)
  (near, far) = if before.group(from) == before.group(later) {
    (later, earlier)
  } else {
    (earlier, later)
  }

  group_has_routes(before, from, near)
  group_has_routes(before, far, to)
  opening_makes_route(before, from, near, far, to)
}

proof fn opening_makes_route(before: Layout, from: Int, near: Int, far: Int, to: Int) {
  require before.has_route(from, near), before.is_next_wall(near, far), before.has_route(far, to)
  require before.group(near) != before.group(far)
  claim before.then(true).has_route(from, to)

  prove every head: Route {
    every tail: Route {
      if before.is_route(head)
          and head.joins(from, near)
          and before.is_route(tail)
          and tail.joins(far, to) {
        before.then(true).has_route(from, to)
      }
    }
  } by {
    routes_link_up(before, head, tail)
  }
}

proof fn routes_link_up(before: Layout, head: Route, tail: Route) {
  require before.is_route(head),
    before.is_route(tail),
    before.is_next_wall(head.end(), tail.start())
  require before.group(head.end()) != before.group(tail.start())
  claim before.then(true).is_route(Route { cells: head.cells + tail.cells })

  prove every i, cell in head.cells { before.group(cell) == before.group(head.end()) } by {
    steps_are_in_group(before, head.cells, i, head.cells.size - 1)
  }

  prove every i, cell in tail.cells { before.group(cell) == before.group(tail.start()) } by {
    steps_are_in_group(before, tail.cells, 0, i)
  }
}

// ### There's a loop just if some opening was between cells that were joined already

proof fn forest_has_no_loop(layout: Layout) {
  require layout.is_forest()
  claim layout.has_no_loop()

  prove every one: Route {
    every other: Route { not layout.is_loop(one, other) }
  } by {
    routes_agree(layout, one, other)
  }
}

// A route either keeps off the last opening, or crosses it once. Its ends tell which.
proof fn routes_agree(layout: Layout, one: Route, other: Route) {
  require layout.is_forest(), layout.is_route(one), layout.is_route(other)
  require other.joins(one.start(), one.end())
  decreases layout.openings.size
  claim one == other

  if layout.openings.is_empty() { return }

  position = layout.openings.size - 1
  (before, is_open) = (layout.first(position), layout.openings[position])
  route_splits(before, is_open, one)
  route_splits(before, is_open, other)
  if before.group(one.start()) == before.group(one.end()) {
    routes_agree(before, one, other)
  } else {
    routes_agree(before, before.head_of(one), before.head_of(other))
    routes_agree(before, before.tail_of(one), before.tail_of(other))
  }
}

// How many of a route's cells come before it first goes through an undecided wall.
spec fn Layout.reach(self, cells: [Int], from: Int) -> Int {
  require from >= 1
  decreases cells.size - from
  claim min(from, cells.size) <= result <= cells.size
  claim every i in from..result { @is_step(cells[i - 1], cells[i]) }
  claim if result < cells.size { not @is_step(cells[result - 1], cells[result]) }

  if from >= cells.size { return cells.size }
  if @is_step(cells[from - 1], cells[from]) { @reach(cells, from + 1) } else { from }
}

spec fn Layout.head_of(self, route: Route) -> Route {
  Route { cells: route.cells[..@reach(route.cells, 1)] }
}

spec fn Layout.tail_of(self, route: Route) -> Route {
  Route { cells: route.cells[@reach(route.cells, 1)..] }
}

proof fn route_splits(before: Layout, is_open: Bool, route: Route) {
  spec (head, tail) = (before.head_of(route), before.tail_of(route))

  require before.then(is_open).is_route(route), not is_open or before.can_open()

  claim if before.group(route.start()) == before.group(route.end()) {
    before.is_route(route)
  } else {
    before.is_route(head)
      and before.is_route(tail)
      and route.cells == head.cells + tail.cells
      and route.joins(head.start(), tail.end())
      and before.is_next_wall(head.end(), tail.start())
      and before.group(head.end()) == before.group(route.start())
      and before.group(tail.start()) == before.group(route.end())
  }

  (cells, at) = (route.cells, before.reach(route.cells, 1))
  steps_are_in_group(before, cells, 0, at - 1)
  if at < cells.size { steps_are_in_group(before, cells, at, cells.size - 1) }
}

proof fn other_layout_has_loop(layout: Layout) {
  require layout.is_enclosed(), not layout.is_forest()
  decreases layout.openings.size
  claim not layout.has_no_loop()

  position = layout.openings.size - 1
  (before, is_open) = (layout.first(position), layout.openings[position])
  prove layout == before.then(is_open)
  if before.is_forest() { opening_makes_loop(before) } else { other_layout_has_loop(before) }
}

proof fn opening_makes_loop(before: Layout) {
  require before.is_enclosed(), is_inner(before.garden, before.openings.size), not before.can_open()
  claim not before.then(true).has_no_loop()

  (earlier, later) = (cell_before(before.garden, before.openings.size), before.openings.size / 2)
  direct = Route { cells: [earlier, later] }
  group_has_routes(before, earlier, later)
  prove not before.is_step(direct.cells[0], direct.cells[1])
  prove not before.is_route(direct) and before.then(true).is_route(direct)
  prove every around: Route {
    if before.is_route(around) and around.joins(earlier, later) {
      before.then(true).is_loop(direct, around)
    }
  } by {
    route_is_kept(before, true, around)
  }
}
