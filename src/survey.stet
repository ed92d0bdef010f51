// The walk over a garden's walls. Encoding and decoding both take this one, so they meet the same
// chances, rounded in the same way.
import ./coder { Chance }
import ./frontier { Frontier }
import ./garden { Garden, Wall }
import ./laplacian
import ./maze { Maze }

// Asks `is_open` about each wall that could still go either way, with its chance of being open, and
// returns the maze that the answers make.
//
// Whether a wall is forced is settled exactly, and never by its probability, so rounding can't rule
// out a possible wall or allow an impossible one.
pub fn walk(garden: Garden, is_open: nonblocking fn(Wall, Chance) -> Bool) -> Maze {
  var frontier = Frontier.new(garden)
  laplacian.decide_walls(garden, (wall, probability) => {
    answer = frontier.forced_answer(wall) else is_open(wall, coder.to_chance(probability))
    frontier.record(wall, answer)
    answer
  })

  frontier.finish()
}
