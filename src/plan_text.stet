// Finds a plan's own lines in a text that may be indented, and have blank lines added anywhere.
//
// Blank lines can't all be dropped. A line of cells is empty if it has no hedges and a gate at each
// end, and then it's told from an extra line by the lines of posts on both sides of it.

const indenting = ascii_set(" \t")

// A line that isn't blank, and doesn't begin with the plan's indent.
pub data Misindented { line: Int }

pub Misindented is Shown {
  fn text(self) -> LogLine {
    "line {@line} doesn't begin with the same spaces and tabs as the plan's first line"
  }
}

// One of the plan's lines, without the indent or the blanks at its end.
pub data Line {
  number: Int,  // In the text, counting from 1.
  indent_size: Size,
  marks: [u8],
}

// Goes down the lines of a plan.
pub type Reader {
  rest: [u8],
  indent: [u8] = [],
  breaks_passed: Size = 0,
  are_posts_due: Bool = true,
}
  // Each line break was a byte of the text, so counting them can't overflow.
  claim @breaks_passed + @rest.size <= Size.largest()

pub fn Reader.new(text: [u8]) -> Reader {
  var reader = Reader { rest: text.trim_end() }
  _ = reader.skip_blank_lines()
  Reader { ..reader, indent: indent_of(reader.rest) }
}

// Takes a text that starts with the plan's first line.
fn indent_of(text: [u8]) -> [u8] {
  blanks = text[..text.skip(0, indenting)]
  if text.get(blanks.size) == '+' { return blanks }

  // The plan will be refused. A blank may be where the first post belongs, so the last line has to
  // show where that is.
  last_line = text.cut_last('\n').1 else text
  var size = 0
  while size < blanks.size and last_line.get(size) == blanks[size] { size += 1 }
  blanks[..size]
}

// Fails at the first line that's Misindented.
pub fn Reader.line_count(take self) -> Size {
  var count = 0
  while not @rest.is_empty() {
    _ = @next()
    count += 1
  }

  count
}

// A text with no plan in it gives an empty line.
pub fn Reader.next(edit self) -> Line {
  stands_for_a_line = @skip_blank_lines() and @is_out_of_turn()
  @are_posts_due = not @are_posts_due
  if stands_for_a_line {
    return Line { number: @breaks_passed, indent_size: 0, marks: [] }
  }

  (line, rest) = @rest.cut('\n')
  number = @breaks_passed + 1
  @rest = rest else []
  if rest is not none { @breaks_passed += 1 }
  marks = line.strip_prefix(@indent) else fail Misindented { line: number }
  Line { number, indent_size: @indent.size, marks: marks.trim_end() }
}

// Returns whether there were any.
fn Reader.skip_blank_lines(edit self) -> Bool {
  var line_start = 0
  for at, byte in @rest {
    if not byte.is_space() { break }
    if byte == '\n' {
      line_start = at + 1
      @breaks_passed += 1
    }
  }

  @rest = @rest[line_start..]
  line_start > 0
}

// Whether the next line has cells where posts are due, or the other way round. It goes by most of
// the line's marks, so that a wrong one is still reported where it is.
fn Reader.is_out_of_turn(self) -> Bool {
  var post_marks = 0, cell_marks = 0
  for byte in @rest {
    match byte {
      '\n' => break
      '+' | '-' => post_marks += 1
      '|' => cell_marks += 1
      else => {}
    }
  }

  if @are_posts_due { cell_marks > post_marks } else { post_marks > cell_marks }
}
