import graph { UnionFind }
import random
import ./kirchhoff
import ./samples { SmallLength }

test "it asks about just the walls that can go either way, with their exact chances" (seed: Int) {
  var rng = random.new(seed), asked = List<(Wall, Int)>()
  garden = Garden { width: 1 + rng.below(5), height: 1 + rng.below(5) }
  maze = walk(garden, (wall, chance) => {
    asked.push((wall, chance))
    rng.chance(0.5)
  })

  var expected = List<(Wall, Int)>(), decided = List<Bool>()
  for wall in samples.walls_of(garden) {
    remaining = kirchhoff.count_mazes(garden, decided)
    open = kirchhoff.count_mazes(garden, decided + [true])
    if 0 < open < remaining {
      expected.push((wall, ((open << 32) + remaining / 2) / remaining))
    }

    decided.push(maze.is_open(wall))
  }

  expect asked == expected
}

test "any answers make a maze that has them" (width: SmallLength, height: SmallLength, seed: Int) {
  var rng = random.new(seed)
  for openness in [0.0, 0.2, 0.8, 1.0] {
    var answers = List<(Wall, Bool)>()
    maze = walk(Garden { width, height }, (wall, _) => {
      is_open = rng.chance(openness)
      answers.push((wall, is_open))
      is_open
    })

    expect answers.all(((wall, is_open)) => maze.is_open(wall) == is_open)
  }
}

// The plain version of a Frontier: all the cells that are joined by openings so far, and the posts
// that are joined by hedges.
type Links { garden: Garden, cells: UnionFind, posts: UnionFind }

fn Links.new(garden: Garden) -> Links {
  var posts = UnionFind.new()
  for post in 0..garden.post_count() {
    if garden.is_outer_post(post) { _ = posts.union(0, post) }
  }

  Links { garden, cells: UnionFind.new(), posts }
}

// An opening between joined cells would make a loop, and a hedge between joined posts would seal
// cells off. Returns none if the wall can be either.
fn Links.forced_answer(edit self, wall: Wall) -> Bool? {
  if are_joined(edit @cells, @garden.cells_beside(wall)) { return false }
  if are_joined(edit @posts, @garden.posts_of(wall)) { return true }
  none
}

fn Links.record(edit self, wall: Wall, is_open: Bool) {
  (one, other) = if is_open { @garden.cells_beside(wall) } else { @garden.posts_of(wall) }
  edit sets = if is_open { @cells } else { @posts }
  _ = sets.union(one, other)
}

fn are_joined(edit sets: UnionFind, pair: (Size, Size)) -> Bool {
  sets.find(pair.0) == sets.find(pair.1)
}

test "a frontier finds the same forced walls as the plain version" (
  width: SmallLength,
  height: SmallLength,
  seed: Int,
) {
  garden = Garden { width, height }
  var rng = random.new(seed)
  for openness in [0.0, 0.2, 0.5, 0.8, 1.0] {
    var frontier = Frontier.new(garden), links = Links.new(garden)
    garden.each_wall(wall => {
      forced = links.forced_answer(wall)
      expect frontier.forced_answer(wall) == forced
      is_open = forced else rng.chance(openness)
      frontier.record(wall, is_open)
      links.record(wall, is_open)
    })
  }
}
