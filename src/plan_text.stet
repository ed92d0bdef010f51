// Finds a plan's own lines in a text that may be indented, and have blank lines added anywhere.
//
// Blank lines can't all be dropped. A line of cells is empty if it has no hedges and a gate at each
// end, and then it's told from an extra line by the lines of posts on both sides of it.
import ./garden

const indenting = ascii_set(" \t")

// Why a text isn't a plan. Lines and columns are those of the text, and count from 1.
pub type Misdrawn =
  | blank
  | misindented(line: Int)
  | too_large
  | stops_after(line: Int)
  | too_long(line: Int, first_line: Int)
  | unexpected(line: Int, column: Int)

pub Misdrawn is Shown {
  fn text(self) -> LogLine {
    match self {
      :blank => "a plan of W by H cells needs 2H + 1 lines of 3W + 1 characters"
      :misindented(line) =>
        "line {line} doesn't begin with the same spaces and tabs as the plan's first line"
      :too_large => garden.size_rule
      :stops_after(line) => "it stops too soon, after line {line}"
      :too_long(line, first_line) => "line {line} isn't the same length as line {first_line}"
      :unexpected(line, column) => "line {line}, column {column}: expected a grid of +, -- and |"
    }
  }
}

// One of the plan's lines, without the indent or the blanks at its end.
pub data Line {
  number: Int,  // In the text, counting from 1.
  indent_size: Size,
  has_posts: Bool,  // Whether it should have, going by its turn.
  marks: [u8],
}

// Goes down the lines of a plan.
pub type Reader {
  rest: [u8],
  indent: [u8] = [],
  breaks_passed: Size = 0,
  are_posts_due: Bool = true,
}
  // Each line break was a byte of the text, so counting them can't overflow.
  claim @breaks_passed + @rest.size <= Size.largest()

pub fn Reader.new(text: [u8]) -> Reader {
  var reader = Reader { rest: text.trim_end() }
  _ = reader.skip_blank_lines()
  Reader { ..reader, indent: indent_of(reader.rest) }
}

// Takes a text that starts with the plan's first line.
fn indent_of(text: [u8]) -> [u8] {
  blanks = text[..text.skip(0, indenting)]
  if text.get(blanks.size) == '+' { return blanks }

  // The plan will be refused. A blank may be where the first post belongs, so the last line has to
  // show where that is.
  last_line = text.cut_last('\n').1 else text
  var size = 0
  while size < blanks.size and last_line.get(size) == blanks[size] { size += 1 }
  blanks[..size]
}

pub fn Reader.is_done(self) -> Bool { @rest.is_empty() }

// The number of lines to judge a plan's size by. It's exact for a text that's well drawn. Fails at
// the first line that lacks the indent.
pub fn Reader.line_count(take self) -> Size {
  var count = 0
  while not @is_done() {
    is_after_blank = @skip_blank_lines()
    marks = @next_marks()
    if is_after_blank and is_out_of_turn(marks, count % 2 == 0) { count += 1 }
    count += 1
  }

  count
}

// Whether a line plainly has cells where posts are due, or the other way round. One with marks of
// both kinds hasn't, so that a wrong mark doesn't make a plan too large.
fn is_out_of_turn(marks: [u8], are_posts_due: Bool) -> Bool {
  if are_posts_due {
    not marks.has('+') and marks.has('|')
  } else {
    marks.starts_with("+") and not marks.has('|')
  }
}

// The lines have posts and cells by turns. Where cells are due after a blank line, either kind may
// come, and only a line of posts can start with a `+`.
pub fn Reader.next(edit self) -> Line {
  has_posts = @are_posts_due
  @are_posts_due = not has_posts
  if @skip_blank_lines() and not has_posts and @rest.get(@indent.size) == '+' {
    return Line { number: @breaks_passed, indent_size: 0, has_posts, marks: [] }
  }

  number = @breaks_passed + 1
  Line { number, indent_size: @indent.size, has_posts, marks: @next_marks() }
}

// Passes the line that starts here.
fn Reader.next_marks(edit self) -> [u8] {
  (line, rest) = @rest.cut('\n')
  number = @breaks_passed + 1
  @rest = rest else []
  if rest is not none { @breaks_passed += 1 }
  marks = line.strip_prefix(@indent) else fail Misdrawn.misindented(number)
  marks.trim_end()
}

// Returns whether there were any.
fn Reader.skip_blank_lines(edit self) -> Bool {
  var line_start = 0
  for at, byte in @rest {
    if not byte.is_space() { break }
    if byte == '\n' {
      line_start = at + 1
      @breaks_passed += 1
    }
  }

  @rest = @rest[line_start..]
  line_start > 0
}
