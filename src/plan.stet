// Reads and writes plans, which look like this:
//
//   +  +--+--+
//   |     |  |
//   +--+  +  +
//   |
//   +--+--+--+
//
// This one has a gate in the north hedge, and one in the east.
import ./garden { Garden, Wall }
import ./maze { Maze }
import ./plan_text { Line, Reader }

// The columns and lines from one post to the next.
const cell_columns = 3
const cell_lines = 2

// Lines and columns are those of the text that was given, and count from 1.
pub type Misdrawn =
  | bad_shape
  | too_large
  | uneven(line: Int, first_line: Int)
  | unexpected(line: Int, column: Int)

pub Misdrawn is Shown {
  fn text(self) -> LogLine {
    match self {
      :bad_shape => "a plan of W by H cells needs 2H + 1 lines of 3W + 1 characters"
      :too_large => garden.size_rule
      :uneven(line, first_line) => "line {line} isn't the same length as line {first_line}"
      :unexpected(line, column) => "line {line}, column {column}: expected a grid of +, -- and |"
    }
  }
}

pub fn write(maze: Maze) -> Text {
  claim never panics

  var plan = ""
  for y in 0..=maze.garden.height {
    for x in 0..maze.garden.width {
      plan.add(if maze.runs_east(x, y) { "+--" } else { "+  " })
    }

    plan.add("+\n")
    if y == maze.garden.height { break }
    for x in 0..maze.garden.width {
      plan.add(if maze.runs_south(x, y) { "|  " } else { "   " })
    }

    if maze.has_gate(:east, y) { end_at_gate(edit plan) } else { plan.add("|\n") }
  }

  plan
}

// Ends a line without the blanks that an east gate leaves.
pub fn end_at_gate(edit text: Text) {
  while text.bytes.last() == ' ' { _ = text.pop() }
  text.push('\n')
}

// Ignores an indent, blanks at the ends of lines, and extra blank lines.
pub fn read(plan: [u8]) -> Maze {
  claim never panics

  var reader = Reader(plan)
  line_count = reader.line_count()
  first = reader.next()
  garden = measure(first, line_count)
  var gates = List.filled(garden.place_count(), false)
  var openings = List.filled(2 * garden.cell_count(), false)
  for row in 0..line_count {
    line = if row == 0 { first } else { reader.next() }
    scan_line(line, row, garden, edit gates, edit openings)
    if line.marks.size > first.marks.size { fail Misdrawn.uneven(line.number, first.number) }
  }

  // The walls are judged without the gates, so no gate can change the verdict.
  Maze.build(garden, wall => openings[garden.position(wall)]).with_gates(gates)
}

fn measure(first_line: Line, line_count: Size) -> Garden {
  claim if succeeds { line_count == result.height * cell_lines + 1 }

  // The first line gives the width, so each of its bytes has to be a column.
  if first_line.marks.find_where(byte => byte >= 0x80) is some(at) {
    fail unexpected_at(first_line, if at % cell_columns == 2 { at - 1 } else { at })
  }

  width = cells_in(first_line.marks.size, cell_columns)
  height = cells_in(line_count, cell_lines)
  Garden.sized(width, height) else fail Misdrawn.too_large
}

// The number of cells in a span of columns or lines, which starts and ends with a post.
fn cells_in(span: Size, step: Size) -> Size {
  if span <= step or span % step != 1 { fail Misdrawn.bad_shape }
  span / step
}

// Marks the line's gates and openings, and fails at its first wrong column. A short line is read as
// if it still had its trailing blanks, so a line of cells has an east gate, and a line of posts
// lacks a post.
fn scan_line(line: Line, row: Size, garden: Garden, edit gates: [Bool], edit openings: [Bool]) {
  require row <= garden.height * cell_lines
  require gates.size == garden.place_count(), openings.size == 2 * garden.cell_count()

  is_outer = row == 0 or row == garden.height * cell_lines
  has_posts = row % cell_lines == 0
  y = row / cell_lines
  for x in 0..=garden.width {
    at = x * cell_columns
    is_last = x == garden.width
    mark = byte_at(line.marks, at)
    fits = if has_posts { mark == '+' } else { mark is '|' | ' ' }
    if not fits { fail unexpected_at(line, at) }
    if x > 0 and not is_last {
      if not has_posts {
        openings[garden.position(Wall { x, y, side: :west })] = mark == ' '
      }
    } else if mark == ' ' {
      gates[garden.place(if is_last { :east } else { :west }, y)] = true
    }

    if is_last { break }

    (left, right) = (byte_at(line.marks, at + 1), byte_at(line.marks, at + 2))
    if has_posts and left == '-' and right == '-' { continue }
    if left != ' ' or right != ' ' { fail unexpected_at(line, at + 1) }
    if is_outer {
      gates[garden.place(if row == 0 { :north } else { :south }, x)] = true
    } else if has_posts {
      openings[garden.position(Wall { x, y, side: :north })] = true
    }
  }
}

// `at` counts the line's marks from 0.
fn unexpected_at(line: Line, at: Size) -> Misdrawn {
  :unexpected(line.number, line.indent_size + at + 1)
}

fn byte_at(line: [u8], column: Size) -> u8 { line.get(column) else ' ' }
