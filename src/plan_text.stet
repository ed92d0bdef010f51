// Finds a plan's own lines in a text that may have blank lines added anywhere.
//
// Blank lines can't all be dropped. A line of cells is empty if it has no hedges and a gate at each
// end, and then it's told from an extra line by the lines of posts on both sides of it.

// One of the plan's lines, without the blanks at its end.
pub data Line {
  number: Size,  // In the text, counting from 1.
  marks: [u8],
}

// Goes down the lines of a plan.
pub type Reader { rest: [u8], lines_passed: Size = 0, are_posts_due: Bool = true }

pub fn Reader.new(text: [u8]) -> Reader {
  var reader = Reader { rest: text.trim_end() }
  _ = reader.skip_blank_lines()
  reader
}

pub fn Reader.line_count(take self) -> Size {
  var count = 0
  while not @rest.is_empty() {
    _ = @next()
    count += 1
  }

  count
}

// Past the end of the plan, every line is empty.
pub fn Reader.next(edit self) -> Line {
  stands_for_a_line = @skip_blank_lines() and @is_out_of_turn()
  @are_posts_due = not @are_posts_due
  if stands_for_a_line { return Line { number: @lines_passed, marks: [] } }

  (line, rest) = @rest.cut('\n')
  @rest = rest else []
  @lines_passed += 1
  Line { number: @lines_passed, marks: line.trim_end() }
}

// Returns whether there were any.
fn Reader.skip_blank_lines(edit self) -> Bool {
  blanks = @rest[..@rest.size - @rest.trim_start().size]
  last_end = blanks.find_last('\n') else return false
  @lines_passed += blanks.count(byte => byte == '\n')
  @rest = @rest[last_end + 1..]
  true
}

// Whether the next line has cells where posts are due, or the other way round. It goes by most of
// the line's marks, so that a wrong one is still reported where it is.
fn Reader.is_out_of_turn(self) -> Bool {
  line = @rest.cut('\n').0
  post_marks = line.count(byte => byte is '+' | '-')
  cell_marks = line.count(byte => byte == '|')
  if @are_posts_due { cell_marks > post_marks } else { post_marks > cell_marks }
}
