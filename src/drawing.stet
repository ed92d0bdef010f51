// Draws a maze with unbroken lines, which are easier to follow than a plan's.
import ./garden { Wall }
import ./maze { Maze }

// Indexed by the hedges that meet at a post: 1 for north, 2 for east, 4 for south and 8 for west.
const junctions = " ╵╶╰╷│╭├╴╯─┴╮┤┬┼".char_list()

pub fn draw(maze: Maze) -> Text {
  var picture = ""
  for y in 0..=maze.garden.height {
    for x in 0..=maze.garden.width {
      (north, south) = (runs_south(maze, x, y - 1), runs_south(maze, x, y))
      (west, east) = (runs_east(maze, x - 1, y), runs_east(maze, x, y))
      picture.push_char(junctions[Int(north) + 2 * Int(east) + 4 * Int(south) + 8 * Int(west)])
      if x < maze.garden.width {
        picture.add(if east { "───" } else { "   " })
      }
    }

    picture.push('\n')
    if y == maze.garden.height { break }
    for x in 0..maze.garden.width {
      picture.add(if runs_south(maze, x, y) { "│   " } else { "    " })
    }

    picture.add("│\n")
  }

  picture
}

// Whether a hedge runs east from post (x, y).
fn runs_east(maze: Maze, x: Int, y: Int) -> Bool {
  0 <= x < maze.garden.width
    and (y == maze.garden.height or not maze.is_open(Wall { x, y, side: :north }))
}

// Whether a hedge runs south from post (x, y).
fn runs_south(maze: Maze, x: Int, y: Int) -> Bool {
  0 <= y < maze.garden.height
    and (x == maze.garden.width or not maze.is_open(Wall { x, y, side: :west }))
}
