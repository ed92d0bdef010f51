import graph { UnionFind }
import random
import ./garden { Side }
import ./samples { SmallLength }

// A slow model of a Frontier: all the cells that are joined by openings so far, and the posts that
// are joined by hedges.
type Links { garden: Garden, cells: UnionFind, posts: UnionFind }

fn Links.new(garden: Garden) -> Links {
  var posts = UnionFind.new()
  for post in 0..garden.post_count() {
    if garden.is_outer_post(post) { _ = posts.union(0, post) }
  }

  Links { garden, cells: UnionFind.new(), posts }
}

// An opening between joined cells would make a loop, and a hedge between joined posts would seal
// cells off. Returns none if the wall can be either.
fn Links.forced_answer(edit self, wall: Wall) -> Bool? {
  if are_joined(edit @cells, @garden.cells_beside(wall)) { return false }
  if are_joined(edit @posts, @garden.posts_of(wall)) { return true }
  none
}

fn Links.record(edit self, wall: Wall, is_open: Bool) {
  (one, other) = if is_open { @garden.cells_beside(wall) } else { @garden.posts_of(wall) }
  edit sets = if is_open { @cells } else { @posts }
  _ = sets.union(one, other)
}

fn are_joined(edit sets: UnionFind, pair: (Size, Size)) -> Bool {
  sets.find(pair.0) == sets.find(pair.1)
}

test "the forced walls are the model's, and any other answers make a maze" (
  width: SmallLength,
  height: SmallLength,
  seed: Int,
) {
  garden = Garden { width, height }
  var rng = random.new(seed)
  for openness in [0.0, 0.2, 0.5, 0.8, 1.0] {
    var frontier = Frontier.new(garden), links = Links.new(garden), answers = List<(Wall, Bool)>()
    for cell in 1..garden.cell_count() {
      for side in Side.all {
        wall = Wall { x: cell % width, y: cell / width, side }
        expected = if wall.is_outer() { false } else { links.forced_answer(wall) }
        expect frontier.forced_answer(wall) == expected
        is_open = expected else rng.chance(openness)
        frontier.record(wall, is_open)
        links.record(wall, is_open)
        answers.push((wall, is_open))
      }
    }

    maze = frontier.finish()
    expect answers.all(((wall, is_open)) => maze.is_open(wall) == is_open)
  }
}
