// The walk over a garden's walls. Encoding and decoding both take this one, so they meet the same
// chances, rounded in the same way.
import ./coder { Chance }
import ./garden { Garden, Wall }
import ./laplacian
import ./maze { Maze }

// Asks `is_open` about each wall that could still go either way, with its chance of being open, and
// returns the maze that the answers make.
//
// Whether a wall is forced is settled exactly, and never by its probability, so rounding can't rule
// out a possible wall or allow an impossible one.
pub fn walk(garden: Garden, is_open: nonblocking fn(Wall, Chance) -> Bool) -> Maze {
  var frontier = Frontier.new(garden), answers = List<Bool>()
  answers.reserve(garden.wall_count())
  laplacian.decide_walls(garden, (wall, probability) => {
    answer = frontier.forced_answer(wall) else is_open(wall, coder.to_chance(probability))
    frontier.record(wall, answer)
    answers.push(answer)
    answer
  })

  var used = 0
  Maze.build(garden, _ => {
    used += 1
    answers[used - 1]
  }) catch _ {
    panic("any answers about the unforced walls make a maze")
  }
}

// Which of the cells that still have an undecided wall are joined by openings. There's at most one
// such cell in each column. Joined cells form a ring, from west to east and back around. Routes
// can't cross, so cells in neighboring columns are joined just if one follows the other in a ring.
type Frontier { last_row: Size, next: List<u32>, previous: List<u32> }

fn Frontier.new(garden: Garden) -> Frontier {
  alone = List.filled_by(garden.width, x => u32(x))
  Frontier { last_row: garden.height - 1, next: alone, previous: alone }
}

// An opening between joined cells would make a loop. A hedge would seal cells off if this is the
// earlier cell's last wall, and it's alone in its ring. Returns none if the wall can be either.
fn Frontier.forced_answer(self, wall: Wall) -> Bool? {
  x = wall.x
  match wall.side {
    :north => if @next[x] == x { return true }
    :west => {
      if @next[x - 1] == x { return false }
      if wall.y == @last_row and @next[x - 1] == x - 1 { return true }
    }
  }

  none
}

// A new cell takes the place of the one to its north, and so that one's ring too if they're joined.
fn Frontier.record(edit self, wall: Wall, is_open: Bool) {
  x = wall.x
  match wall.side {
    :north => if not is_open { @leave_ring(x) }
    :west => {
      if is_open {
        @link(@previous[x], @next[x - 1])
        @link(x - 1, x)
      }

      if wall.y == @last_row { @leave_ring(x - 1) }
    }
  }
}

fn Frontier.leave_ring(edit self, x: Size) {
  @link(@previous[x], @next[x])
  @link(x, x)
}

fn Frontier.link(edit self, from: Size, to: Size) {
  @next[from] = u32(to)
  @previous[to] = u32(from)
}
