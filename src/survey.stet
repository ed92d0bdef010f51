// The walk over a garden's walls. Encoding and decoding both take this one, so they meet the same
// chances, rounded in the same way.
import ./coder { Chance }
import ./garden { Garden, Wall }
import ./laplacian
import ./maze { Maze }
import ./rings { Rings }

// Asks `is_open` about each wall that could still go either way, with its chance of being open, and
// returns the maze that the answers make.
//
// Whether a wall is forced is settled exactly, and never by its probability, so rounding can't rule
// out a possible wall or allow an impossible one.
pub fn walk(garden: Garden, is_open: nonblocking fn(Wall, Chance) -> Bool) -> Maze {
  var frontier = Frontier.new(garden), answers = List<Bool>()
  answers.reserve(garden.wall_count())
  laplacian.decide_walls(garden, (wall, probability) => {
    answer = frontier.forced_answer(wall) else is_open(wall, coder.to_chance(probability))
    frontier.record(wall, answer)
    answers.push(answer)
    answer
  })

  var used = 0
  Maze.build(garden, _ => {
    used += 1
    answers[used - 1]
  }) catch _ {
    panic("any answers about the unforced walls make a maze")
  }
}

// Which of the cells that still have an undecided wall are joined by openings. There's at most one
// such cell in each column.
type Frontier { last_row: Size, rings: Rings }

fn Frontier.new(garden: Garden) -> Frontier {
  Frontier { last_row: garden.height - 1, rings: Rings.new(u32(garden.width)) }
}

// An opening between joined cells would make a loop. A hedge would seal cells off if this is the
// earlier cell's last wall, and it's alone in its ring. Returns none if the wall can be either.
fn Frontier.forced_answer(self, wall: Wall) -> Bool? {
  match wall.side {
    :north => if @rings.is_alone(wall.x) { return true }
    :west => {
      if @rings.joins_west(wall.x) { return false }
      if wall.y == @last_row and @rings.is_alone(wall.x - 1) { return true }
    }
  }

  none
}

// A new cell takes the place of the one to its north, and so that one's ring too if they're joined.
fn Frontier.record(edit self, wall: Wall, is_open: Bool) {
  match wall.side {
    :north => if not is_open { @rings.leave(wall.x) }
    :west => {
      if is_open { @rings.merge_west(wall.x) }
      if wall.y == @last_row { @rings.leave(wall.x - 1) }
    }
  }
}
