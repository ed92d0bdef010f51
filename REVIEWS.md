# Reviews

## 2027-01-07, at 39aff33

One small bug, in a refusal's message. No good plan was refused, no maze came back changed, and
nothing crashed.

### Bug: blank lines can make a refusal name the wrong place, or none

This happens when a line of cells comes after a blank line, and has more stray `-` or `+` marks than
it has hedges, as where someone has traced a route on the plan. The plan is still refused.

| Given to `encode` by `printf` | The right answer | What it says |
|-|-|-|
| `+--+--+\n\n\|  ---\|\n\n+--+--+\n` | line 3, column 4 | line 3, column 1, where the `\|` is right |
| `+--+--+\n\n\|  ---\|\n+--+--+\n` | line 3, column 4 | "a plan of W by H cells needs 2H + 1 lines of 3W + 1 characters", which it has |
| `+--+\n\n   +\n\n+--+\n` | line 3, column 4 | line 3, column 1, which is a west gate |

Without its blank lines, each of these is rightly refused at line 2, column 4. NOTES.md says that
blank lines are ignored unless the plan would otherwise lack a line, and that a message names the
first fault. These plans lack no line. The second message is the one that the ticket complains of.

### For the owner to decide

In the first four, a damaged plan is also the exact text of another good maze. So `encode` gives
that maze's inscription, with exit code 0 and no warning. README.md warns of the third alone.
1. **A plan cut short after a line of posts** may be a shorter maze with south gates.
   `grow 6 4 --seed 1 | head -7` encodes as AFCCZOZAPZY, a 6 by 3 maze. Of 300 such cuts of 6 by 4
   plans, 68 were accepted.
2. **Two plans in one file,** with a blank line between them, are one maze if the first has one
   south gate and the second one north gate. `grow 6 4 --gates N1,S6` with seeds 1 and 2 encodes as
   AFIDCPZNVOYQVHAFRZGCJNM, a 6 by 9 maze.
3. **A double-spaced plan that has lost a line of cells.** `grow 6 4 --seed 6 | sed 2d | sed G`
   encodes as AFDBALFUJWCA, and not FDEAGXZJ. Without `sed G` it's refused. Of 400 such losses, 37
   were accepted.
4. **A plan whose lines have lost their leading spaces** may have its west gate read as an east one,
   with that row's hedges moved. `grow 6 4 --seed 7 --gates W2 | sed 's/^ *//'` encodes as
   AFDAGVLLUVE, and not AFDABQGGQJV. That happened for 7 of 30 seeds.
5. **`--gates` given twice** keeps only the last list. `grow 2 2 --gates N1 --gates S1` opens just
   S1, and says nothing of N1.
6. **A miscopied letter,** which the owner has already settled. Of 500 one-letter changes to a 30 by
   30 inscription, 137 decoded to another maze.

### What was tried
- 5,000 random mazes up to 40 by 40, with any share of gates, against a model in Python: the round
  trip, the length against the exact floor, the picture, changed walls, a wrong character and a
  miscopied inscription. Each plan was also pasted with an indent, blank lines, CR LF, a byte-order
  mark and no-break spaces.
- Twelve patterns, such as combs, serpentines and rings, at 400 by 400 and 60 by 8,000, and a grown
  800 by 800, which took a minute each way. All came back, within a letter of the floor.
- Codes of one or two repeated letters, for thin gardens at the limit of 4,000,000 cells.
- Widths 182 to 201, where the cores start to share the first pass, on one, two and four cores.
- Every byte as a blank, an indent or a part of an inscription. Odd command lines, a folder, closed
  input and output, and a full disk. That `grow` is even over the 2 by 3 and 4 by 2 mazes.

Not tried: encoding a square near the limit, or another processor.
