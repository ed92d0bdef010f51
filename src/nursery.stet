// Grows sample mazes.
import random
import ./garden { Garden }
import ./maze { Maze }

// Wilson's algorithm, which makes every maze equally likely. It's run on the hedges and not on the
// routes, since a walk then ends as soon as it meets the outer hedge, even in a long, thin garden.
pub fn grow(garden: Garden, seed: Int) -> Maze {
  var rng = random.new(seed)
  var is_hedged = List.filled_by(garden.post_count(), post => garden.is_outer_post(post))

  // For each inner post, the next one along its hedge toward the outside.
  var next = List.filled_by(garden.post_count(), post => u32(post))
  steps = [-1, 1, -garden.post(0, 1), garden.post(0, 1)]
  for start in 0..garden.post_count() {
    // Only the last step from each post is kept, which erases the walk's loops.
    var post: Int = start
    while not is_hedged[post] {
      next[post] = u32(post + steps[rng.below(4)])
      post = next[post]
    }

    post = start
    while not is_hedged[post] {
      is_hedged[post] = true
      post = next[post]
    }
  }

  Maze.build(garden, wall => {
    (one, other) = garden.posts_of(wall)
    next[one] != other and next[other] != one
  }) catch _ {
    panic("hedges that branch from the outer one to every post make a maze")
  }
}
