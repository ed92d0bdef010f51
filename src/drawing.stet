// Draws a maze with unbroken lines, which are easier to follow than a plan's.
import ./maze { Maze }
import ./printing

// Indexed by the hedges that meet at a post: 1 for north, 2 for east, 4 for south and 8 for west.
const junctions = "·╵╶╰╷│╭├╴╯─┴╮┤┬┼".char_list()

pub fn draw(maze: Maze) -> Text {
  var picture = ""
  for y in 0..=maze.garden.height {
    for x in 0..=maze.garden.width {
      (north, south) = (maze.runs_south(x, y - 1), maze.runs_south(x, y))
      (west, east) = (maze.runs_east(x - 1, y), maze.runs_east(x, y))
      picture.push_char(junctions[Int(north) + 2 * Int(east) + 4 * Int(south) + 8 * Int(west)])
      if x < maze.garden.width {
        picture.add(if east { "───" } else { "   " })
      }
    }

    picture.push('\n')
    if y == maze.garden.height { break }
    for x in 0..maze.garden.width {
      picture.add(if maze.runs_south(x, y) { "│   " } else { "    " })
    }

    if maze.has_gate(:east, y) { printing.end_at_gate(edit picture) } else { picture.add("│\n") }
  }

  picture
}
