import random
import ./kirchhoff
import ./samples { SmallLength }

test "it asks about just the walls that can go either way, with their exact chances" (seed: Int) {
  var rng = random.new(seed), asked = List<(Wall, Int)>()
  garden = Garden { width: 1 + rng.below(5), height: 1 + rng.below(5) }
  maze = walk(garden, (wall, chance) => {
    asked.push((wall, chance))
    rng.chance(0.5)
  })

  var expected = List<(Wall, Int)>(), decided = List<Bool>()
  for wall in samples.walls_of(garden) {
    remaining = kirchhoff.count_mazes(garden, decided)
    open = kirchhoff.count_mazes(garden, decided + [true])
    if 0 < open < remaining {
      expected.push((wall, ((open << 32) + remaining / 2) / remaining))
    }

    decided.push(maze.is_open(wall))
  }

  expect asked == expected
}

test "any answers make a maze that has them" (width: SmallLength, height: SmallLength, seed: Int) {
  var rng = random.new(seed)
  for openness in [0.0, 0.2, 0.8, 1.0] {
    var answers = List<(Wall, Bool)>()
    maze = walk(Garden { width, height }, (wall, _) => {
      is_open = rng.chance(openness)
      answers.push((wall, is_open))
      is_open
    })

    expect answers.all(((wall, is_open)) => maze.is_open(wall) == is_open)
  }
}
