// Why swapping a maze's rows with its columns gives a maze: each route has a mirror image.
part of layout

pub proof fn transposed_maze_is_maze(layout: Layout) {
  require layout.is_maze()
  claim layout.transposed().is_maze()

  turned = layout.transposed()
  transposing_twice(layout)
  prove every from in 0..turned.garden.cell_count() {
    every to in 0..turned.garden.cell_count() { turned.has_route(from, to) }
  } by {
    mirror_swaps(turned.garden, from)
    mirror_swaps(turned.garden, to)
    mirror_has_route(layout, mirror(turned.garden, from), mirror(turned.garden, to))
  }

  prove every one: Route {
    every other: Route { not turned.is_loop(one, other) }
  } by {
    mirror_is_loop(turned, one, other)
  }
}

pub proof fn transposing_twice(layout: Layout) {
  require layout.is_complete()
  claim layout.transposed().is_complete() and layout.transposed().transposed() == layout

  turned = layout.transposed()
  prove every at, is_open in turned.openings {
    if is_open { is_inner(turned.garden, at) }
  }

  prove every at, is_open in layout.openings { turned.transposed().openings[at] == is_open } by {
    mirror_swaps(layout.garden, at / 2)
  }
}

proof fn mirror_swaps(garden: Garden, cell: Int) {
  spec image = mirror(garden, cell)
  claim mirror(garden.transposed(), image) == cell
  claim if 0 <= cell < garden.cell_count() {
    0 <= image < garden.cell_count()
      and (image >= garden.height) == (cell % garden.width > 0)
      and (image % garden.height > 0) == (cell >= garden.width)
  }
}

proof fn mirror_keeps_neighbors(garden: Garden, cell: Int) {
  require 0 <= cell < garden.cell_count()
  claim if cell >= garden.width {
    mirror(garden, cell - garden.width) == mirror(garden, cell) - 1
  }

  claim if cell % garden.width > 0 {
    mirror(garden, cell - 1) == mirror(garden, cell) - garden.height
  }
}

proof fn mirror_is_step(layout: Layout, from: Int, to: Int) {
  require layout.is_complete(), layout.is_step(from, to)
  claim layout.transposed().is_step(mirror(layout.garden, from), mirror(layout.garden, to))

  later = max(from, to)
  mirror_swaps(layout.garden, later)
  mirror_keeps_neighbors(layout.garden, later)
}

spec fn Route.mirrored(self, garden: Garden) -> Route {
  Route { cells: @cells.map(cell => mirror(garden, cell)) }
}

proof fn mirror_is_route(layout: Layout, route: Route) {
  spec image = route.mirrored(layout.garden)

  require layout.is_complete(), layout.is_route(route)

  claim layout.transposed().is_route(image)
  claim image.joins(mirror(layout.garden, route.start()), mirror(layout.garden, route.end()))
  claim image.mirrored(layout.garden.transposed()) == route

  prove every i, cell in route.cells { mirror(layout.garden.transposed(), image.cells[i]) == cell }

  prove every i in 1..image.cells.size {
    layout.transposed().is_step(image.cells[i - 1], image.cells[i])
  } by {
    mirror_is_step(layout, route.cells[i - 1], route.cells[i])
  }
}

proof fn mirror_has_route(layout: Layout, from: Int, to: Int) {
  require layout.is_complete(), layout.has_route(from, to)
  claim layout.transposed().has_route(mirror(layout.garden, from), mirror(layout.garden, to))

  prove every route: Route {
    if layout.is_route(route) {
      layout.transposed()
        .has_route(mirror(layout.garden, route.start()), mirror(layout.garden, route.end()))
    }
  } by {
    mirror_is_route(layout, route)
  }
}

proof fn mirror_is_loop(layout: Layout, one: Route, other: Route) {
  require layout.is_complete(), layout.is_loop(one, other)
  claim layout.transposed().is_loop(one.mirrored(layout.garden), other.mirrored(layout.garden))

  mirror_is_route(layout, one)
  mirror_is_route(layout, other)
}
