test "the walls of a small garden, in order" {
  garden = Garden { width: 3, height: 2 }
  var cells = List<(Size, Size)>()
  garden.each_wall(wall => cells.push(garden.cells_beside(wall)))
  expect cells == [(0, 1), (1, 2), (0, 3), (1, 4), (3, 4), (2, 5), (4, 5)]
}

test "a garden may have 4,000,000 cells, whatever its shape" {
  (width, height) = each((2_000, 2_000), (1, 4_000_000), (4_000_000, 1), (3, 1_333_333))
  expect Garden.sized(width, height) == Garden { width, height }
  expect Garden.sized(width + 1, height) is none
  expect Garden.sized(width, height + 1) is none
  expect Garden.sized(Int.max_value(), Int.max_value()) is none
}
