test "the walls of a small garden, in order" {
  garden = Garden { width: 3, height: 2 }
  var cells = List<(Size, Size)>()
  garden.each_wall(wall => cells.push(garden.cells_beside(wall)))
  expect cells == [(0, 1), (1, 2), (0, 3), (1, 4), (3, 4), (2, 5), (4, 5)]
  expect garden.wall_count() == cells.size
}

test "a garden may have as many posts as can be numbered" {
  expect Garden.sized(65_535, 65_535)?.post_count() == max_posts
  expect Garden.sized(65_535, 65_536) is none
  expect Garden.sized(max_posts - 1, max_posts - 1) is none
}
