# Reviews

## 2027-01-07, at 39aff33

One small bug, in a refusal's message. No good plan was refused, no maze came back changed, and
nothing crashed.

### Bug: blank lines can make a refusal name the wrong place, or none

This happens when a line of cells comes after a blank line, and has more stray `-` or `+` marks than
it has hedges, as where someone has traced a route on the plan. The plan is still refused.

| Given to `encode` by `printf` | The right answer | What it says |
|-|-|-|
| `+--+--+\n\n\|  ---\|\n\n+--+--+\n` | line 3, column 4 | line 3, column 1, where the `\|` is right |
| `+--+--+\n\n\|  ---\|\n+--+--+\n` | line 3, column 4 | "a plan of W by H cells needs 2H + 1 lines of 3W + 1 characters", which it has |
| `+--+\n\n   +\n\n+--+\n` | line 3, column 4 | line 3, column 1, which is a west gate |

Without its blank lines, each of these is rightly refused at line 2, column 4. NOTES.md says that
blank lines are ignored unless the plan would otherwise lack a line, and that a message names the
first fault. These plans lack no line. The second message is the one that the ticket complains of.

### For the owner to decide

In the first four, a damaged plan is also the exact text of another good maze. So `encode` gives
that maze's inscription, with exit code 0 and no warning. README.md warns of the third alone.
1. **A plan cut short after a line of posts** may be a shorter maze with south gates.
   `grow 6 4 --seed 1 | head -7` encodes as AFCCZOZAPZY, a 6 by 3 maze. Of 300 such cuts of 6 by 4
   plans, 68 were accepted.
2. **Two plans in one file,** with a blank line between them, are one maze if the first has one
   south gate and the second one north gate. `grow 6 4 --gates N1,S6` with seeds 1 and 2 encodes as
   AFIDCPZNVOYQVHAFRZGCJNM, a 6 by 9 maze.
3. **A double-spaced plan that has lost a line of cells.** `grow 6 4 --seed 6 | sed 2d | sed G`
   encodes as AFDBALFUJWCA, and not FDEAGXZJ. Without `sed G` it's refused. Of 400 such losses, 37
   were accepted.
4. **A plan whose lines have lost their leading spaces** may have its west gate read as an east one,
   with that row's hedges moved. `grow 6 4 --seed 7 --gates W2 | sed 's/^ *//'` encodes as
   AFDAGVLLUVE, and not AFDABQGGQJV. That happened for 7 of 30 seeds.
5. **`--gates` given twice** keeps only the last list. `grow 2 2 --gates N1 --gates S1` opens just
   S1, and says nothing of N1.
6. **A miscopied letter,** which the owner has already settled. Of 500 one-letter changes to a 30 by
   30 inscription, 137 decoded to another maze.

### What was tried
- 5,000 random mazes up to 40 by 40, with any share of gates, against a model in Python: the round
  trip, the length against the exact floor, the picture, changed walls, a wrong character and a
  miscopied inscription. Each plan was also pasted with an indent, blank lines, CR LF, a byte-order
  mark and no-break spaces.
- Twelve patterns, such as combs, serpentines and rings, at 400 by 400 and 60 by 8,000, and a grown
  800 by 800, which took a minute each way. All came back, within a letter of the floor.
- Codes of one or two repeated letters, for thin gardens at the limit of 4,000,000 cells.
- Widths 182 to 201, where the cores start to share the first pass, on one, two and four cores.
- Every byte as a blank, an indent or a part of an inscription. Odd command lines, a folder, closed
  input and output, and a full disk. That `grow` is even over the 2 by 3 and 4 by 2 mazes.

Not tried: encoding a square near the limit, or another processor.

## 2027-01-07, at 6f29f24

No new bug. This review looked where the one above didn't. The code hasn't changed since, so that
one's bug and its questions are still open.

### For the owner to decide

1. **More damaged plans are the exact text of another maze,** so `encode` gives that maze's
   inscription, with exit code 0 and no warning. The counts are for seeds 1 to 200 of `grow 6 4`.

   | The damage | An example | It encodes as | And not | Accepted |
   |-|-|-|-|-:|
   | A line of cells loses its end | `--seed 1`, `sed '4s/.$//'` | AFDAHHETZYD | FDPNRJYP | 200 |
   | The east column is cropped | `--seed 2`, `cut -c1-16` | AEDAKAWXUH | FDYPTNJD | 104 |
   | The top row is lost | `--seed 1`, `sed 1,2d` | AFCEXPRCJFP | FDPNRJYP | 61 |

   The first is NOTES.md's rule that a short line of cells has an east gate. README.md's advice, to
   decode and compare with the plan, doesn't catch these if it's the damaged copy that's compared.
2. **A large inscription of plainly the wrong length takes as long to refuse as to decode.**
   `grow 1000 1000 --seed 1` encodes as 357,417 letters. Given just the first 200,000, `decode` took
   four minutes on a busy machine to say "it has too few letters". A 600 by 600 inscription that's
   given twice takes 15 s to refuse. README.md does warn that large squares are slow.
3. **Some slips in pasting still get the message that the ticket complains of,** "a plan of W by H
   cells needs 2H + 1 lines of 3W + 1 characters", which names no line. With `grow 6 4 --seed 1`,
   they include "My maze:" above the plan, "Thanks" below it, `> ` before each line, and one `-`
   missing from line 1.
4. **Two neighboring letters that change places** gave another maze in 343 of 1,369 tries. The owner
   has already settled that there's no check letter.

### What was tried
- The largest square, `grow 2000 2000 --seed 5 --gates N1,S2000`. Encoding took 66 minutes on a busy
  machine, and 711 MB. Its code has 1,430,733 letters, for a floor of 1,430,732.02.
- Other arithmetic. Under valgrind, which has no AVX-512, four gardens up to 200 by 200 got the same
  letters. So did a gated 200 by 150 in the JavaScript build, which also grew and decoded it alike,
  and a 600 by 600 in the release build.
- 60,000 small plans, many gated or pasted, each with one to three slips, such as a line lost,
  doubled, moved or cut. Each verdict matched a model in Python, and so did each line named for its
  indent. Each cell that was named was truly on a loop, or sealed off.
- 350 mazes of repeating patterns, from 150 by 150 to 3 by 100,000, looking for one that's slow or
  long. Ten more at the limit, 2 to 33 cells wide, whose pattern changes along the way. None was
  much slower than the rest, and all were within a letter of the floor.
- 1,500 inscriptions with a letter lost or doubled, cut at either end, reversed or given twice.
- Eight runs at once, a run beside four busy cores, and more threads than cores.
- Links, named pipes, a terminal, slow and nonblocking pipes, odd file names, a file rewritten during
  a run, a limit on the output's size, signals, extreme seeds, and output piped back into
  the wrong command.

Not tried: decoding the largest square, or a processor that isn't x86-64. The Wasm build wouldn't
start, since the engine here is too old for it.
