import ./kirchhoff
import ./nursery

test "each probability is the exact share of the mazes that remain" (seed: Int) {
  for (width, height) in [(1, 4), (4, 1), (2, 7), (3, 3), (4, 5), (5, 4), (7, 3), (9, 2)] {
    garden = Garden { width, height }
    maze = nursery.grow(garden, seed)
    var inverse = InverseLaplacian.new(garden), decided = List<Bool>()
    garden.each_wall(wall => {
      share = F64(kirchhoff.count_mazes(garden, decided + [true]))
        / F64(kirchhoff.count_mazes(garden, decided))
      decided.push(inverse.decide(wall, probability => {
        expect (probability - share).abs() < 1e-13
        maze.is_open(wall)
      }))
    })
  }
}

test "errors don't build up: a large maze's probabilities multiply to one over the count" {
  (width, height) = each((30, 30), (2, 3000))
  garden = Garden { width, height }
  maze = nursery.grow(garden, 1)
  var inverse = InverseLaplacian.new(garden), information = 0.0
  garden.each_wall(wall => {
    _ = inverse.decide(wall, probability => {
      information -= (if maze.is_open(wall) { probability } else { 1.0 - probability }).ln()
      maze.is_open(wall)
    })
  })

  expect (information - kirchhoff.log_maze_count(garden)).abs() < 1e-9
}
