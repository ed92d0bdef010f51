// Finds the walls that are forced, exactly, as they're decided in order.
part proofs/frontier

import ./garden { Garden, Wall }
import ./layout { Layout }
import ./maze { Maze }
import ./rings { Rings }

// The walls so far, and which of the cells that still have an undecided wall are joined by
// openings. There's at most one such cell in each column.
pub type Frontier { garden: Garden, openings: List<Bool>, rings: Rings }
  claim is_viable(Layout { garden: @garden, openings: @openings })
  claim tracks(@rings, Layout { garden: @garden, openings: @openings })

pub spec fn Frontier.layout(self) -> Layout { Layout { garden: @garden, openings: @openings } }

pub fn Frontier.new(garden: Garden) -> Frontier {
  claim result.layout() == Layout.start(garden)

  var openings: List<Bool> = [false, false]
  openings.reserve(2 * garden.cell_count() - 2)
  Frontier { garden, openings, rings: Rings.new(u32(garden.width)) }
}

// An opening between joined cells would make a loop. A hedge would seal cells off if this is the
// earlier cell's last wall, and it's alone in its ring. Returns none if the wall can be either.
pub fn Frontier.forced_answer(self, wall: Wall) -> Bool? {
  require @is_next(wall)
  claim result == forced(@layout())

  // No maze that has the walls so far is ruled out.
  claim if result is some(answer) {
    every whole: Layout {
      if whole.extends(@layout().then(not answer)) { not whole.is_maze() }
    }
  }

  proof wall_is_at(@garden, wall)
  prove every whole: Layout {
    if forced(@layout()) is some(answer) and whole.extends(@layout().then(not answer)) {
      not whole.is_maze()
    }
  } by {
    maze_has_forced_answer(@layout(), whole)
  }

  if wall.is_outer() { return false }
  match wall.side {
    :north => if @rings.is_alone(wall.x) { return true }
    :west => {
      if @rings.joins_west(wall.x) { return false }
      if wall.y == @garden.height - 1 and @rings.is_alone(wall.x - 1) { return true }
    }
  }

  none
}

// A new cell takes the place of the one to its north, and so that one's ring too if they're joined.
pub fn Frontier.record(edit self, wall: Wall, is_open: Bool) {
  require @is_next(wall)
  proved require forced(@layout()) != (not is_open)
  claim @layout() == (old self).layout().then(is_open)

  proof wall_is_at(@garden, wall)
  proof stays_viable(@layout(), is_open)
  proof columns_after(@layout(), is_open)
  @openings.push(is_open)
  match wall.side {
    :north => if not is_open { @rings.leave(wall.x) }
    :west => if wall.x > 0 {
      if is_open { @rings.merge_west(wall.x) }
      if wall.y == @garden.height - 1 { @rings.leave(wall.x - 1) }
    }
  }
}

pub fn Frontier.finish(take self) -> Maze {
  require @openings.size == 2 * @garden.cell_count()
  claim result.layout() == @layout()

  // Any answers about the unforced walls make a maze.
  claim never panics

  proof ends_as_maze(@layout())
  Maze.from_openings(@garden, take @openings) catch _ { panic("a forced wall was missed") }
}

fn Frontier.is_next(self, wall: Wall) -> Bool {
  @garden.has(wall) and @garden.position(wall) == @openings.size
}
