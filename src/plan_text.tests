// What pasting may do to a plan: its line endings, blank lines and indent.
import random
import ./plan { read, write }
import ./plan_samples {
  NarrowLength, paste, random_lines, small_gated_plan, small_plan, verdict_on,
}
import ./samples { SmallLength }

test "pasting a plan never changes its maze, its loop or its sealed-off cell" (
  width: NarrowLength,
  height: SmallLength,
  seed: Int,
) {
  var rng = random.new(seed)
  lines = random_lines(width, height, edit rng)
  plan = lines.join("\n") + "\n"
  verdict = verdict_on(plan)
  expect verdict is :flawed(_) or (verdict is :accepted(maze) and write(maze) == plan)
  expect verdict_on(paste(lines, edit rng).text) == verdict
}

test "line endings and trailing blanks don't matter" {
  expect read(small_plan.replace("\n", " \r\n") + "\n\n") == read(small_plan)
  expect read(small_plan.trim_end()) == read(small_plan)
}

// ### Blank lines

test "blank lines may come before a plan and between its lines" {
  blank = each("\n", "\r\n", " \t\u{c}\n", "\n\n\n")
  plan = each(small_plan, small_gated_plan)
  expect read(blank + plan) == read(plan)
  expect read(plan.replace("\n", "\n" + blank)) == read(plan)
  expect read(blank) fails :blank
}

test "blank lines between two lines of posts are one empty line of cells" {
  gap = each("\n\n", "\n\n\n", "\n\n \n\n")
  expect write(read(["", "+--+", "+  +", "|  |", "+  +", "+--+", ""].join(gap)))
    == "+--+\n\n+  +\n|  |\n+  +\n\n+--+\n"
  expect read(["+--+--+", "+  +  +", "+--+--+"].join(gap)) fails :loop_through(1, 1)

  // A blank line somewhere else doesn't make up for a line that's missing.
  expect read("+--+\n+  +" + gap + "|  |\n+--+") fails :unexpected(2, 1)
}

// ### The indent

test "an indent is no part of a plan" {
  indent = each(" ", "   ", "    ", "\t", " \t ", " ".repeat(1000))
  plan = each(small_plan, small_gated_plan, "+  +\n\n+  +\n")
  expect read(indent + plan.replace("\n", "\n" + indent)) == read(plan)

  // An editor may take the indent off a blank line.
  expect read("{indent}+  +\n\n{indent}+  +") == read("+  +\n\n+  +")
}

test "a line that doesn't begin with the very same indent is refused" {
  other = each("", " ", "\t", "  ", "\t ", "         ", "> \t")
  expect read("\n \t+--+\n\n{other}|  |\n \t+--+") fails :misindented(4)

  // A sign-off is named for its indent, before any fault above it.
  expect read("  +--+\n  |{each("  ", "xx")}|\n  +--+\nThanks") fails :misindented(4)
}

test "a line that lacks some of the indent is named" (
  width: NarrowLength,
  height: SmallLength,
  seed: Int,
) {
  var rng = random.new(seed)
  pasted = paste(random_lines(width, height, edit rng), edit rng)
  for number in pasted.numbers[1..] {
    // It lacks a tab, since a west gate's spaces could stand in for a space.
    var lines = pasted.text.lines().map(line => "\t{line}")
    lines[number - 1] = lines[number - 1][1..]
    if lines[number - 1].is_blank() { continue }
    expect read(lines.join("\n")) fails :misindented(number)
  }
}
