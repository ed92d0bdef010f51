// The walk over a garden's walls. Encoding and decoding both take this one, so they meet the same
// chances, rounded in the same way.
import graph { UnionFind }
import ./coder { Chance }
import ./garden { Garden, Wall }
import ./laplacian
import ./maze { Maze }

// Asks `is_open` about each wall that could still go either way, with its chance of being open, and
// returns the maze that the answers make.
//
// Whether a wall is forced is settled exactly, and never by its probability, so rounding can't rule
// out a possible wall or allow an impossible one.
pub fn walk(garden: Garden, is_open: nonblocking fn(Wall, Chance) -> Bool) -> Maze {
  var links = Links.new(garden), answers = List<Bool>()
  laplacian.decide_walls(garden, (wall, probability) => {
    answer = links.forced_answer(wall) else is_open(wall, coder.to_chance(probability))
    links.record(wall, answer)
    answers.push(answer)
    answer
  })

  var used = 0
  Maze.build(garden, _ => {
    used += 1
    answers[used - 1]
  }) catch _ {
    panic("any answers about the unforced walls make a maze")
  }
}

// The cells that are joined by openings so far, and the posts that are joined by hedges.
type Links { garden: Garden, cells: UnionFind, posts: UnionFind }

fn Links.new(garden: Garden) -> Links {
  var posts = UnionFind.new()
  for post in 0..garden.post_count() {
    if garden.is_outer_post(post) { _ = posts.union(0, post) }
  }

  Links { garden, cells: UnionFind.new(), posts }
}

// An opening between joined cells would make a loop, and a hedge between joined posts would seal
// cells off. Returns none if the wall can be either.
fn Links.forced_answer(edit self, wall: Wall) -> Bool? {
  if are_joined(edit @cells, @garden.cells_beside(wall)) { return false }
  if are_joined(edit @posts, @garden.posts_of(wall)) { return true }
  none
}

fn Links.record(edit self, wall: Wall, is_open: Bool) {
  (one, other) = if is_open { @garden.cells_beside(wall) } else { @garden.posts_of(wall) }
  edit sets = if is_open { @cells } else { @posts }
  _ = sets.union(one, other)
}

fn are_joined(edit sets: UnionFind, pair: (Size, Size)) -> Bool {
  sets.find(pair.0) == sets.find(pair.1)
}
