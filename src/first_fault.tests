// Checks that a refusal names the first place at which a text can no longer become a well-drawn
// plan.
import random
import ./garden { Garden }
import ./nursery
import ./plan { read, write }
import ./plan_samples { NarrowLength, paste, random_lines, verdict_on }
import ./samples { SmallLength }

// ### Examples

test "a misdrawn plan is refused, with the place" {
  expect read("") fails :blank
  expect read(each("+", "+\n|\n+", "+--\n|\n+--")) fails :unexpected(1, 4)
  expect read("+-+\n| |\n+-+") fails :unexpected(1, 2)
  expect read("+--+") fails :stops_after(1)
  expect read("+--+\n|  |") fails :stops_after(2)
  expect read("+--+\n|  |\n+--+--+") fails :too_long(3, 1)
  expect read("+--+\n|--|\n+--+") fails :unexpected(2, 2)
  expect read("+--+\n|  +\n+--+") fails :unexpected(2, 4)
  expect read("+--+\n|   |\n+--+") fails :too_long(2, 1)
  expect read("+- +\n|  |\n+--+") fails :unexpected(1, 2)
  expect read(" --+\n|  |\n+--+") fails :unexpected(1, 1)
  expect read("   +\n|  |\n+--+") fails :misindented(2)
  expect read("+--+--+\n|     |\n+--+") fails :unexpected(3, 7)
  expect read("+--+\n|  |\n\n|  |\n+--+") fails :unexpected(4, 1)
}

test "a character of several bytes is named, and not its line's length" {
  expect read("\u{feff}+--+\n|  |\n+--+") fails :unexpected(1, 1)
  expect read("+--+\n|\u{ad} |\n+--+") fails :unexpected(2, 2)
}

test "blank lines count in a message" {
  expect read("\n\n+--+\n\n|--|\n\n+--+") fails :unexpected(5, 2)
  expect read("\n\n+--+\n\n+  |\n\n+--+") fails :unexpected(5, 4)
  expect read("\n\n+--+\n\n|  |\n\n|  +") fails :unexpected(7, 1)
  expect read("\n\n+--+\n\n\n\n|--+") fails :unexpected(7, 2)
  expect read("\n\n+-\u{ad}+\n\n|  |\n\n+--+") fails :unexpected(3, 2)
  expect read("\n\n+--+\n\n|   |\n\n+--+") fails :too_long(5, 3)
}

test "the indent counts in a message, and any more of it is a fault" {
  expect read("\t +--+\n\t |  |\n\t  +--+") fails :unexpected(3, 3)
  expect read("\t +--+\n\t \t|  |\n\t +--+") fails :unexpected(2, 3)
  expect read("+--+\n    |  |\n    +--+") fails :too_long(2, 1)
  expect read("\t  --+\n\t |  |\n\t +--+") fails :unexpected(1, 3)
  expect read("\u{c}+--+\n\u{c}|  |\n\u{c}+--+") fails :unexpected(1, 1)
  expect read("  >> +--+\n  >> |  |\n  >> +--+") fails :unexpected(1, 3)
}

// ### One wrong character

// The column that's named for a wrong character, given its offset in the line. Either of the two
// characters between posts is named by the first.
fn column_named(offset: Int) -> Int {
  if offset % 3 == 2 { offset } else { offset + 1 }
}

test "a wrong character is reported where it is" (
  width: SmallLength,
  height: SmallLength,
  seed: Int,
  pick: u16,
) {
  garden = Garden { width, height }
  var lines = write(nursery.grow(garden, seed)).lines().map(line => copy line)
  row = Int(pick) % lines.size
  line = copy lines[row]
  for column in 0..line.size {
    for wrong in [" ", "x", "\u{ad}", "│"] {
      lines[row] = line[..column] + wrong + line[column + 1..]

      // A blank in place of a bar is a loop or a gate.
      if wrong == " " and line[column] is ' ' | '|' { continue }

      expect verdict_on(lines.join("\n")) == :misdrawn(:unexpected(row + 1, column_named(column)))
    }
  }
}

test "a wrong character in a pasted plan is reported where it is in the text" (
  width: NarrowLength,
  height: SmallLength,
  seed: Int,
) {
  var rng = random.new(seed)
  var lines = random_lines(width, height, edit rng)
  row = rng.below(lines.size)
  line = lines[row].pad_end(3 * width + 1)
  for column in 0..line.size {
    for wrong in ["x", ">", "│"] {
      lines[row] = line[..column] + wrong + line[column + 1..]
      pasted = paste(lines, edit rng)
      expect verdict_on(pasted.text)
        == :misdrawn(:unexpected(pasted.numbers[row], pasted.indent.size + column_named(column)))
    }
  }
}

// ### Any damage

// The model keeps every kind of line that could come next, and never picks among them.
data Shape { has_posts: Bool, width: Int }

// Where the marks stop being a line of this shape, counting from 0.
fn Shape.misfit(self, marks: Str) -> Int? {
  corners: List<Str> = if @has_posts { ["+"] } else { ["|", " "] }
  sides: List<Str> = if @has_posts { ["--", "  "] } else { ["  "] }
  size = 3 * @width + 1
  line = marks.pad_end(size)
  for at in 0..size by 3 {
    if not corners.has(line[at..at + 1]) { return at }
    if at + 1 < size and not sides.has(line[at + 1..at + 3]) { return at + 1 }
  }

  if line.size > size { size } else { none }
}

// What may follow a line of this shape. A blank line may be an empty line of cells.
fn Shape.followers(self, is_after_blank: Bool) -> List<Shape> {
  other = Shape { ..self, has_posts: not @has_posts }
  if @has_posts and is_after_blank { [other, self] } else { [other] }
}

// The spaces and tabs before the first `+`, or with no `+` there, those that the last line shares.
fn model_indent(first: Str, last: Str) -> Str {
  var indent = first[..first.skip(0, ascii_set(" \t"))]
  if first[indent.size] == '+' { return indent }
  while not last.starts_with(indent) { indent = indent[..indent.size - 1] }
  indent
}

// Takes a small text in ASCII that isn't blank.
fn model_refusal(text: Str) -> Text? {
  var lines = List<(Int, Str)>()
  for index, line in text.lines() {
    if not line.is_blank() { lines.push((index + 1, line)) }
  }

  (first, last) = (lines[0], lines[lines.size - 1])
  indent = model_indent(first.1, last.1)
  if lines.first_where(line => not line.1.starts_with(indent)) is some((number, _)) {
    return "line {number} doesn't begin with the same spaces and tabs as the plan's first line"
  }

  var before: (Int, Shape)? = none
  for (number, line) in lines {
    marks = line[indent.size..].trim_end()
    shapes = match before {
      some((above, shape)) => shape.followers(number > above + 1)
      none => List.filled_by(marks.size, i => Shape { has_posts: true, width: i + 1 })
    }

    shape = shapes.max_by(option => option.misfit(marks) else Int.max_value())
      else panic("some shape can come next")
    if shape.misfit(marks) is some(at) {
      if number > first.0 and at > 3 * shape.width {
        return "line {number} isn't the same length as line {first.0}"
      }

      return "line {number}, column {indent.size + at + 1}: expected a grid of +, -- and |"
    }

    before = (number, shape)
  }

  if lines.size > 1 and before is some((_, shape)) and shape.has_posts { return none }
  "it stops too soon, after line {last.0}"
}

const strays = ["+", "-", "|", " ", "\t", "x", "---", "> ", ""]

// Makes one slip in a line, or loses, doubles or adds one.
fn slip(edit lines: List<Text>, edit rng: random.Rng) {
  row = rng.below(lines.size)
  line = copy lines[row]
  at = rng.below(line.size + 1)
  mark = strays[rng.below(strays.size)]
  match rng.below(8) {
    0 => lines[row] = line[..at] + mark + line[at..]
    1 | 2 => lines[row] = line[..at] + mark + line[min(at + max(mark.size, 1), line.size)..]
    3 => lines[row] = line[..at]
    4 => if lines.size > 1 { _ = lines.remove(row) }
    5 => lines.insert(row, line)
    6 => lines.insert(rng.below(lines.size + 1), ["My maze:", "Thanks", ""][rng.below(3)])
    else => lines.truncate(row + 1)
  }
}

type FewCells = Int where 1 <= it <= 4

test "a damaged plan is refused at its first fault, as in the model" (
  width: FewCells,
  height: FewCells,
  seed: Int,
) {
  var rng = random.new(seed)
  garden = Garden { width, height }
  maze = nursery.grow(garden, seed).with_gates(samples.random_gates(garden, seed))
  for _ in 0..20 {
    indent = ["", "", "  ", "\t"][rng.below(4)]
    var lines = write(maze).lines().map(line => indent + line)
    for _ in 0..rng.below(4) { slip(edit lines, edit rng) }

    endings = ["\n", " \r\n", "\n\n", "\n \n\n"]
    ending_count = 1 + rng.below(endings.size)
    text = lines.map(line => line + endings[rng.below(ending_count)]).join("")
    if not text.is_blank() {
      expect (text, verdict_on(text).drawing_message()) == (text, model_refusal(text))
    }
  }
}

fn can_become_a_plan(text: Str) -> Bool { verdict_on("{text}\n\n+--+--+") is not :misdrawn(_) }

// This uses no model. It goes only by which texts are accepted.
test "no ending can mend the line that's named, and some ending mends the lines above it" {
  var text = "+--+--+", first_wrong: Int? = none, last_drawn = 1
  for number in 2..=5 {
    line = each("", "+  +--+", "|     |", "   |", "|  ---|", "   +", "+  |", "+--+", "|      |")
    text.add("\n{line}")
    if not line.is_empty() { last_drawn = number }
    if first_wrong is none and not can_become_a_plan(text) { first_wrong = number }
  }

  message = verdict_on(text).drawing_message() else return
  match first_wrong {
    some(number) => expect message.starts_with("line {number}")
    none => expect message == "it stops too soon, after line {last_drawn}"
  }
}
