// Finds a plan's own lines in a text that may be indented, and have blank lines added anywhere.
//
// Blank lines can't all be dropped. A line of cells is empty if it has no hedges and a gate at each
// end, and then it's told from an extra line by the lines of posts on both sides of it.
import ./garden

const indenting = ascii_set(" \t")

// Why a text isn't a plan. Lines and columns are those of the text, and count from 1.
pub type Misdrawn =
  | blank
  | misindented(line: Int)
  | too_large
  | stops_after(line: Int)
  | too_long(line: Int, first_line: Int)
  | unexpected(line: Int, column: Int)

pub Misdrawn is Shown {
  fn text(self) -> LogLine {
    match self {
      :blank => "a plan of W by H cells needs 2H + 1 lines of 3W + 1 characters"
      :misindented(line) =>
        "line {line} doesn't begin with the same spaces and tabs as the plan's first line"
      :too_large => garden.size_rule
      :stops_after(line) => "it stops too soon, after line {line}"
      :too_long(line, first_line) => "line {line} isn't the same length as line {first_line}"
      :unexpected(line, column) => "line {line}, column {column}: expected a grid of +, -- and |"
    }
  }
}

// One of the plan's lines, without the indent or the blanks at its end.
pub data Line {
  number: Int,  // In the text, counting from 1.
  index: Size,  // In the plan, counting from 0.
  indent_size: Size,
  marks: [u8],
}

fn Line.trimmed(self) -> Line { Line { ..self, marks: @marks.trim_end() } }

// Whether a plan's line should have posts, or else cells. They come by turns.
pub fn has_posts(index: Size) -> Bool { index % 2 == 0 }

// What a run of blank lines stands for: whether it's read as a line of the plan, and whether it's
// counted as one in judging the size.
//
// The two have to agree in a well-drawn plan. They differ only before a line that will be refused,
// where the reading has to find the first fault, and the count has to guess what was meant.
table Blanks  | is_read: Bool | is_counted: Bool {
  extra       | false         | false
  empty_row   | true          | true
  mixed_marks | true          | false  // A wrong mark mustn't make a plan too large.
  lost_posts  | false         | true
}

// Takes the marks that come after the blank lines, and the index of the line that's due.
fn blanks_before(marks: [u8], index: Size) -> Blanks {
  if has_posts(index) {
    if not marks.has('+') and marks.has('|') { :lost_posts } else { :extra }
  } else if marks.starts_with("+") {
    if marks.has('|') { :mixed_marks } else { :empty_row }
  } else {
    :extra
  }
}

// Goes down the lines of a plan. Each public method starts from the top.
pub type Reader { rest: [u8], indent: [u8] = [], breaks_passed: Size = 0 }
  // Each line break was a byte of the text, so counting them can't overflow.
  claim @breaks_passed + @rest.size <= Size.largest()

pub fn Reader.new(text: [u8]) -> Reader {
  var reader = Reader { rest: text.trim_end() }
  if reader.rest.is_empty() { fail Misdrawn.blank }
  _ = reader.skip_blank_lines()
  Reader { ..reader, indent: indent_of(reader.rest) }
}

// Takes a text that starts with the plan's first line.
fn indent_of(text: [u8]) -> [u8] {
  blanks = text[..text.skip(0, indenting)]
  if text.get(blanks.size) == '+' { return blanks }

  // The plan will be refused. A blank may be where the first post belongs, so the last line has to
  // show where that is.
  last_line = text.cut_last('\n').1 else text
  var size = 0
  while size < blanks.size and last_line.get(size) == blanks[size] { size += 1 }
  blanks[..size]
}

pub fn Reader.first_line(take self) -> Line { @next_line(0).trimmed() }

// The number of lines to judge a plan's size by. It's exact for a text that's well drawn. Fails at
// the first line that lacks the indent.
pub fn Reader.line_count(take self) -> Size {
  @walk(blanks => blanks.is_counted, _ => {}).index + 1
}

// Shows `visit` each of the plan's lines, and returns the last.
pub fn Reader.each_line(take self, visit: fn(Line) fails Misdrawn) -> Line {
  @walk(blanks => blanks.is_read, line => visit(line.trimmed())).trimmed()
}

fn Reader.walk(edit self, is_line: fn(Blanks) -> Bool, visit: fn(Line) fails Misdrawn) -> Line {
  var line = @next_line(0)
  visit(line)
  while not @rest.is_empty() {
    // Each of the plan's lines is a line of the text, so the index can't overflow.
    invariant @rest.is_empty() or line.index < @breaks_passed

    is_after_blank = @skip_blank_lines()
    line = @next_line(line.index + 1)
    if is_after_blank and is_line(blanks_before(line.marks, line.index)) {
      visit(Line { ..line, number: line.number - 1, marks: [] })
      line.index += 1
    }

    visit(line)
  }

  line
}

// Passes the line that starts here. It's left untrimmed, since counting has no need of that.
fn Reader.next_line(edit self, index: Size) -> Line {
  (line, rest) = @rest.cut('\n')
  number = @breaks_passed + 1
  @rest = rest else []
  if rest is not none { @breaks_passed += 1 }
  marks = line.strip_prefix(@indent) else fail Misdrawn.misindented(number)
  Line { number, index, indent_size: @indent.size, marks }
}

// Returns whether there were any.
fn Reader.skip_blank_lines(edit self) -> Bool {
  claim @breaks_passed >= old @breaks_passed + Int(result)

  var line_start = 0
  for at, byte in @rest {
    if not byte.is_space() { break }
    if byte == '\n' {
      line_start = at + 1
      @breaks_passed += 1
    }
  }

  @rest = @rest[line_start..]
  line_start > 0
}
