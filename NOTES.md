# Notes

## Open questions
- Which column should a refusal give where the fault is a blank, such as a space in place of a `+`,
  a tab inside a line, or a line of posts that ends early? To the letter, a run of blanks only goes
  wrong at the next mark or at the line's end, since the line might have stopped there. For now it's
  the column of the wrong blank or of the missing post, which is the place to mend. The line is the
  same either way.
- Should lines that are no part of a plan count toward its size? They do, since the size is judged
  before the drawing. So a plan at the very limit, with two or more lines of sign-off, is told that
  it's too large and not where they are. That bends rule 7.

## Rules that must always hold
1. Within the limit of rule 7, my maze has just one inscription, and keeps it, with gates or
   without. That decodes to the very same walls and gates, on any machine and with any later
   version.
2. Rounding never rules out a wall, an opening or a gate that some maze could have.
3. Apart from its header, my inscription is within a letter or so of the logarithm of the number of
   possible mazes of its size with as many gates, whichever maze I planted and wherever its gates
   are. G gates add to the header at most one letter, and as many as a width of G takes.
4. A plan with a loop or a sealed-off cell is refused, and every other well-drawn plan within the
   limit is accepted. Opening or closing gates never changes which, since no route goes outside.
5. Letters that aren't the inscription of any maze are refused, and never crash the program.
6. A grown maze is a true maze, and no maze of its size is favored, beyond what a 64-bit seed can
   reach. A seed grows the same inner walls with gates as without.
7. No garden of more than 4,000,000 cells is ever grown, read or decoded, and none within that limit
   is refused for its size.
8. Putting a byte-order mark before a text that has none, or no-break spaces in place of any of its
   spaces, never changes the answer or the refusal.
9. Indenting a good plan, or adding blank lines to it, never changes its inscription or its picture.
   A plan with a loop or a sealed-off cell gets the same refusal, however it's indented or spaced.
10. Every gate that I name is opened, or the command is refused.
11. Unless a text is blank or too large, a refusal for how it's drawn names the line of its first
    fault, or before that, the first line that lacks the indent.

## Other rules
- Case, spaces, tabs, form feeds and line endings in an inscription are ignored. Apart from that, a
  maze has just one inscription, and any other ending is refused.
- Blanks at the ends of a plan's lines and CR LF endings are ignored. A short line of cells, even an
  empty one, is read as if filled out with spaces, and so has an east gate. A short line of posts is
  refused, and so is any line that's too long.
- A blank line has only spaces, tabs, form feeds and CRs, and needs no indent. Blank lines are
  ignored, except between two lines of posts, where they're one empty line of cells. They're never
  named as a fault. Where a line of posts is missing between two lines of cells, the second of those
  is named.
- A plan's indent is the spaces and tabs before its first `+`. Every line that isn't blank has to
  begin with the very same ones, so a tab never matches spaces. Any further spaces are part of the
  plan, as at a west gate. A line that lacks the indent is reported before any other fault.
- If a plan's first line doesn't start with a `+` after its spaces and tabs, the plan is refused. In
  looking for the fault, its indent is taken to be as many of them as the last line starts with too.
- No line of a printed plan or picture ends in a blank, so a line of cells may be empty.
- In a plan or an inscription, one UTF-8 byte-order mark at the very start is ignored, and a UTF-8
  no-break space means just what a space means in its place. Any other mark, any other character
  outside ASCII and any byte that isn't valid UTF-8 are refused. Neither character is ever printed,
  unless a message quotes a file's name or another word of the command line that has one.
- A fault's place counts from 1 at the top left of the text as it was given. A no-break space is one
  column, and the leading mark is none. A wholly blank text is told what shape a plan has.
- Any of the outer hedge's 2(W + H) places may be a gate, from none to all. Half a gap or a missing
  `+` is refused.
- `--gates` refuses an empty list, or the first name that's malformed, repeated or off the garden,
  with exit code 2 and nothing on standard output. The message quotes the name as it was typed. A
  name's number is just digits, with no sign or spaces, and N01 is the same gate as N1.
- An empty list among several `--gates` is refused as an empty name, as it is in `N1,`. Of several
  `--seed`s, the last counts.
- An inscription has no check letter by default. The owner has settled that the fewest letters come
  first. So a wrong letter may well spell a different maze, with no warning. A missing or extra one
  is usually refused, but not always: DCIDJ is a 4 by 3 maze, and DDCIDJ is a 4 by 4 one.
- A garden one cell wide has only one maze without gates, whose code is the single letter A. With
  more than one letter after such a header, the letters are read as a gated maze's, and any refusal
  is about that reading.
- An inscription whose header has more gates than its garden has places is refused.
- A garden that's too large is refused with a message that gives the limit as 4,000,000, and with
  nothing on standard output.
- An inscription's size is judged from its header, whether or not enough letters follow. A header
  that's cut short has too few letters, unless a side's digits are already past the limit. A
  character that isn't a letter or white space is reported first, wherever it is.
- A plan's size is judged from its first line and its number of lines, without the indent or the
  extra blank lines, before its walls are checked. Its text is still read whole first, since it may
  have any number of blanks. A last row that isn't finished doesn't count. A first line gives no
  width, and is refused at its first fault, unless it's 3W + 1 characters of ASCII with a `+` among
  them.
- `grow` with no `--seed` grows a different maze each time.
