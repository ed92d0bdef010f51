# Notes

## Rules that must always hold
1. Within the limit of rule 7, my maze has just one inscription, and keeps it, with gates or
   without. That decodes to the very same walls and gates, on any machine and with any later
   version.
2. Rounding never rules out a wall, an opening or a gate that some maze could have.
3. Apart from its header, my inscription is within a letter or so of the logarithm of the number of
   possible mazes of its size with as many gates, whichever maze I planted and wherever its gates
   are. G gates add to the header at most one letter, and as many as a width of G takes.
4. A plan with a loop or a sealed-off cell is refused, and every other well-drawn plan within the
   limit is accepted. Opening or closing gates never changes which, since no route goes outside.
5. Letters that aren't the inscription of any maze are refused, and never crash the program.
6. A grown maze is a true maze, and no maze of its size is favored, beyond what a 64-bit seed can
   reach. A seed grows the same inner walls with gates as without.
7. No garden of more than 4,000,000 cells is ever grown, read or decoded, and none within that limit
   is refused for its size. README.md says how the size of a plan or an inscription is judged.
8. Putting a byte-order mark before a text that has none, or no-break spaces in place of any of its
   spaces, never changes the answer or the refusal.
9. Indenting a good plan, or adding blank lines to it, never changes its inscription or its picture.
   A plan with a loop or a sealed-off cell gets the same refusal, however it's indented or spaced.
10. Every gate that I name is opened, or the command is refused.
11. Unless a text is blank or too large, a refusal for how it's drawn names the line of its first
    fault, or before that, the first line that lacks the indent.

## Other rules
- A short line of cells, even an empty one, is read as if filled out with spaces, and so has an east
  gate. A short line of posts is refused, and so is any line that's too long, half a gap or a
  missing `+`.
- A plan whose first line doesn't start with a `+` after its spaces and tabs is refused. In looking
  for the fault, its indent is taken to be as many of them as the last line starts with too.
- No line of a printed plan or picture ends in a blank.
- Case, spaces, tabs, form feeds and line endings in an inscription are ignored. Any other character
  that isn't a letter is reported before any other fault, wherever it is.
- An inscription with a missing or an extra letter is usually refused, but not always: DCIDJ is a 4
  by 3 maze, and DDCIDJ is a 4 by 4 one.
- The code of a garden one cell wide with no gates is the letter A. With more than one letter after
  such a header, any refusal is about reading the letters as a gated maze's.
- An inscription whose header has more gates than the 2(W + H) places in its outer hedge is refused.
- `--gates` refuses an empty list, or the first name that's malformed, repeated or off the garden,
  with exit code 2 and nothing on standard output. The message quotes the name as it was typed. A
  name's number is just digits, with no sign or spaces, and N01 is the same gate as N1. An empty
  list among several is refused as an empty name, as it is in `N1,`.
- `grow` with no `--seed` grows a different maze each time, and of several seeds the last counts.
