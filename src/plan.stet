// Reads and writes plans, which look like this:
//
//   +  +--+--+
//   |     |  |
//   +--+  +  +
//   |
//   +--+--+--+
//
// This one has a gate in the north hedge, and one in the east.
import ./garden { Border, Garden, Wall }
import ./layout { Layout }
import ./maze { Maze }
import ./plan_text { Line, Misdrawn, Reader, has_posts }
import ./printing

// The columns and lines from one post to the next.
const cell_columns = 3
const cell_lines = 2

pub fn write(maze: Maze) -> Text {
  claim never panics

  var plan = ""
  for y in 0..=maze.garden.height {
    for x in 0..maze.garden.width {
      plan.add(if maze.runs_east(x, y) { "+--" } else { "+  " })
    }

    plan.add("+\n")
    if y == maze.garden.height { break }
    for x in 0..maze.garden.width {
      plan.add(if maze.runs_south(x, y) { "|  " } else { "   " })
    }

    if maze.has_gate(:east, y) { printing.end_at_gate(edit plan) } else { plan.add("|\n") }
  }

  plan
}

// Ignores an indent, blanks at the ends of lines, and extra blank lines. A text that's misdrawn is
// refused at the first place where it can no longer become a plan.
pub fn read(plan: [u8]) -> Maze {
  claim never panics

  reader = Reader(plan)
  line_count = reader.line_count()
  first = reader.first_line()
  width = width_of(first)

  // A line such as a heading says nothing of the width, so its fault comes before the size.
  if not gives_width(first) { check_line(first, width, first.number) }
  garden = measure(width, line_count) else fail Misdrawn.too_large
  var gaps = Gaps(garden)

  // The garden has every row that's finished, so any more lines are wrong or stop too soon.
  last_index = garden.height * cell_lines
  last = reader.each_line(line => {
    check_line(line, garden.width, first.number)
    if line.index <= last_index { gaps.record(line) }
  })

  if last.index != last_index { fail Misdrawn.stops_after(last.number) }
  gaps.into_maze()
}

// The least width that has room for a line's marks.
fn width_of(line: Line) -> Size { max((line.marks.size - 1).ceil_div(cell_columns), 1) }

// Whether a first line is near enough to a line of posts to judge the size by.
fn gives_width(line: Line) -> Bool {
  line.marks.size == line_size(width_of(line)) and line.marks.is_ascii() and line.marks.has('+')
}

fn line_size(width: Size) -> Size { width * cell_columns + 1 }

// The garden that a text has if it's well drawn, or none if that's too large. A last row that isn't
// finished doesn't count.
fn measure(width: Size, line_count: Size) -> Garden? {
  require width >= 1
  claim if result is some(garden) and line_count > cell_lines {
    0 <= line_count - (garden.height * cell_lines + 1) < cell_lines
  }

  Garden.sized(width, max((line_count - 1) / cell_lines, 1))
}

// Fails at the line's first wrong column. A short line is read as if it still had its trailing
// blanks, so a line of cells has an east gate, and a line of posts lacks a post.
fn check_line(line: Line, width: Size, first_number: Int) {
  for x in 0..=width {
    at = x * cell_columns
    mark = byte_at(line.marks, at)
    fits = if has_posts(line.index) { mark == '+' } else { mark is '|' | ' ' }
    if not fits { fail unexpected_at(line, at) }
    if x == width { break }

    (left, right) = (byte_at(line.marks, at + 1), byte_at(line.marks, at + 2))
    if has_posts(line.index) and left == '-' and right == '-' { continue }
    if left != ' ' or right != ' ' { fail unexpected_at(line, at + 1) }
  }

  if line.marks.size > line_size(width) { fail Misdrawn.too_long(line.number, first_number) }
}

// The gates and openings in the lines that have been read so far.
type Gaps { garden: Garden, gates: List<Bool>, openings: List<Bool> }
  claim @gates.size == @garden.place_count()
  claim Layout { garden: @garden, openings: @openings }.is_complete()

fn Gaps.new(garden: Garden) -> Gaps {
  Gaps { garden, gates: garden.no_gates(), openings: List.filled(2 * garden.cell_count(), false) }
}

// Takes a line that has been checked.
fn Gaps.record(edit self, line: Line) {
  require line.index <= @garden.height * cell_lines

  (garden, marks, y) = (@garden, line.marks, line.index / cell_lines)
  if not has_posts(line.index) {
    if is_gap(marks, 0) { @gates[garden.place(:west, y)] = true }
    if is_gap(marks, garden.width * cell_columns) { @gates[garden.place(:east, y)] = true }
    for x in 1..garden.width {
      @openings[garden.position(Wall { x, y, side: :west })] = is_gap(marks, x * cell_columns)
    }
  } else if y == 0 or y == garden.height {
    border: Border = if y == 0 { :north } else { :south }
    for x in 0..garden.width {
      if is_gap(marks, x * cell_columns + 1) { @gates[garden.place(border, x)] = true }
    }
  } else {
    for x in 0..garden.width {
      @openings[garden.position(Wall { x, y, side: :north })] = is_gap(marks, x * cell_columns + 1)
    }
  }
}

// The walls are judged without the gates, so no gate can change the verdict.
fn Gaps.into_maze(take self) -> Maze {
  Maze.from_openings(@garden, take @openings).with_gates(take @gates)
}

fn is_gap(line: [u8], column: Size) -> Bool { byte_at(line, column) == ' ' }

// `at` counts the line's marks from 0.
fn unexpected_at(line: Line, at: Int) -> Misdrawn {
  :unexpected(line.number, line.indent_size + at + 1)
}

fn byte_at(line: [u8], column: Int) -> u8 { line.get(column) else ' ' }
