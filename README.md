# gatepost

`gatepost` is a command for a gardener who wants a hedge maze's whole plan carved on its gatepost.
It turns the plan into a short inscription in the letters A to Z, and turns the inscription back
into the very same plan. It also draws pictures of plans, and grows sample mazes.

A maze has exactly one route between any two cells, so a plan with a loop or a sealed-off cell is
refused. Apart from a small header, an inscription is about as short as it can be. A garden thirty
cells on a side takes 310 letters, of which 4 are the header.

## Making an inscription

Build the program from this folder with `stet build -o tmp/gatepost`. Then write your maze's plan in
a file, drawn as `grow` prints it. This example grows a maze 6 cells wide and 4 tall, encodes its
plan, and decodes the inscription again.

    $ tmp/gatepost grow 6 4 --seed 1 | tee tmp/plan
    +--+--+--+--+--+--+
    |  |  |  |     |  |
    +  +  +  +  +--+  +
    |              |  |
    +--+--+  +--+  +  +
    |           |     |
    +  +--+  +--+--+  +
    |  |        |     |
    +--+--+--+--+--+--+
    $ tmp/gatepost encode tmp/plan
    FDPNRJYP
    $ echo FDPNRJYP | tmp/gatepost decode
    +--+--+--+--+--+--+
    |  |  |  |     |  |
    +  +  +  +  +--+  +
    |              |  |
    +--+--+  +--+  +  +
    |           |     |
    +  +--+  +--+--+  +
    |  |        |     |
    +--+--+--+--+--+--+

`draw` prints a picture of a plan, which is easier to follow.

    $ tmp/gatepost draw tmp/plan
    ╭───┬───┬───┬───────┬───╮
    │   │   │   │       │   │
    │   ╵   ╵   ╵   ╶───┤   │
    │                   │   │
    ├───────╴   ╶───╮   ╵   │
    │               │       │
    │   ╭───╴   ╶───┼───╴   │
    │   │           │       │
    ╰───┴───────────┴───────╯

`encode`, `decode` and `draw` read a file, or standard input if there's none. The exit code is 1 if
a plan or an inscription is refused, and 2 for a wrong command line or a failure to read or write.

## Before you carve

**A damaged plan may be another maze.** Any damage that leaves the exact text of a good maze is
accepted with no warning, and you get that maze's inscription or picture. For example,
`grow 6 4 --seed 1 | head -7` encodes as AFCCZOZAPZY, a 6 by 3 maze with south gates. It can happen
when:
- The plan is cut short, or has lost its top row or its east column. It's then a smaller maze, with
  gates where it was cut.
- A line has lost its last `|`, which opens an east gate.
- A line has lost its leading spaces, which closes a west gate, opens an east one and may move that
  row's hedges.
- A double-spaced plan has lost a line of cells, which leaves an open row with a gate at each end.
- Two plans are in one file, and are read as one taller maze.

So before carving, decode the inscription, and **check its size and its gates against the original,
and not against the pasted copy.** A damaged copy will match its own inscription. Compare the inner
hedges too, since slips that close one way and open another can leave a good maze with the same size
and gates.

The fewest letters come first, so there's no check letter, and a miscopied inscription can also
decode to a different maze. Decode what was carved, and compare it with the original plan.

## Gates

A maze may have gates in its outer hedge, any number from none to all. `--gates` names each by its
side, N, E, S or W, and its cell's number along that side, counting from 1 at the west or the north.
Several lists mean what they would if joined by commas, so `--gates N1 --gates E4` opens both.

    $ tmp/gatepost grow 6 4 --seed 1 --gates N1,E4 | tee tmp/plan
    +  +--+--+--+--+--+
    |  |  |  |     |  |
    +  +  +  +  +--+  +
    |              |  |
    +--+--+  +--+  +  +
    |           |     |
    +  +--+  +--+--+  +
    |  |        |
    +--+--+--+--+--+--+
    $ tmp/gatepost encode tmp/plan
    AFDBPKPVNYSW
    $ echo AFDBPKPVNYSW | tmp/gatepost decode | tmp/gatepost draw
    ╷   ╭───┬───┬───────┬───╮
    │   │   │   │       │   │
    │   ╵   ╵   ╵   ╶───┤   │
    │                   │   │
    ├───────╴   ╶───╮   ╵   │
    │               │       │
    │   ╭───╴   ╶───┼───╴   ╵
    │   │           │
    ╰───┴───────────┴───────╴

No route goes through the outside, so two gates make no loop, and a gate doesn't save a sealed-off
cell. In a picture, a post that no hedge touches is a `·`. Two gates take a 30 by 30 maze from 310
letters to 315.

## Pasted text

Pasted text is fine. In a plan or an inscription, one UTF-8 byte-order mark at the very start is
ignored, and a no-break space counts as a space. Neither is ever printed, unless a message quotes a
word of the command line that has one. Any other byte outside ASCII is refused. A pasted plan may
also have:
- CR LF endings, and blanks at the ends of its lines.
- Any number of blank lines before it, between its lines or after it. A blank line has only spaces,
  tabs, form feeds and CRs. A row with no hedges across it and a gate at each end is drawn as an
  empty line, so blank lines between two lines of posts are read as one such row.
- An indent of any length, as the plans on this page do. That's the spaces and tabs before the first
  `+`. Every line that isn't blank has to begin with the very same ones, and one that doesn't is
  refused by its number. Any further spaces are part of the plan, as at a west gate. Quoting marks
  such as `>` are refused.

## What a refusal says

A misdrawn plan is refused at the first place, reading from the top, at which the text can no longer
become a well-drawn plan. A fault in the two columns between posts is given at the first of them,
and a line that's too long has no column. A blank that doesn't belong, or a missing post, is given
at its own column. A blank line is never named, so where a line of posts is missing, the line of
cells after it is. A text that stops too soon is named by its last line that isn't blank, and a
wholly blank one is told what shape a plan has. A line that lacks the indent is reported before any
other fault.

A message's line and column count from 1 in the text that you gave, with its blank lines and its
indent. A tab or a no-break space is one column, and a leading byte-order mark is none. A cell is
named by its place in the garden.

## The size limit

A garden can have at most 4,000,000 cells, its width times its height, whatever its shape. `grow`
refuses a larger one with exit code 2, and the other commands with 1. The message gives the limit,
and nothing goes to standard output. A square garden near the limit is very slow to encode and
decode, since the time grows as the fourth power of its side.

A plan's size is judged before its drawing, and lines that are no part of the plan count toward it.
So a plan at the very limit with a long sign-off is called too large. The width comes from the first
line, and the height from the number of lines, leaving out the indent, the extra blank lines and a
last row that isn't finished. A first line that isn't 3W + 1 characters of ASCII with a `+` among
them gives no width, so it's refused at its first fault instead.

An inscription's size is judged from its header, whether or not enough letters follow. A header
that's cut short has too few letters, unless a side's digits are already past the limit.

## How it works

An inscription is the garden's width and height (src/header.stet), and then an arithmetic code in
the letters A to Z (src/coder.stet). Both directions take the same walk over the walls, cell by
cell, north and then west (src/survey.stet). A wall that's forced, because the other answer would
make a loop or seal cells off, is found exactly and costs nothing. Any other is coded with its
probability from the inverse Laplacian, worked out in 64-bit floats and rounded to 32 bits, but
never to 0 or 1.

A number in the header is in bijective base 13: its last digit is A to M for 1 to 13, and any before
that are N to Z. With gates, the header is an A, the width, the height and the number of gates. So
AFDBPKPVNYSW is A, then F for 6, D for 4 and B for 2 gates, and then the code. A garden one cell
wide starts with A too, but without gates it has just one letter after its height, and a gated
header always has more there.

The code says where the gates are before it comes to the walls (src/gate_code.stet). It takes the
places along the north, south, west and east sides in turn, each from the west or the north. A
garden that's wider than it's tall is turned first, so its order is west, east, north and south.
Each place is a gate with a chance of the gates that are left out of the places that are left,
rounded to 32 bits, so that all choices of as many gates cost the same.

Only a window of the inverse is kept, about one row of cells wide (src/laplacian.stet), and a garden
is turned so that its rows are the shorter way. With `s` as the shorter side, each cell takes about
`s²` steps, in one vectorized pass over the window (src/window.stet). A new cell's row comes from
eliminating the empty garden backward (src/elimination.stet). That's done once on up to four cores
(src/crew.stet), keeping a few snapshots, and then again piece by piece, just ahead of the walk and
on other cores (src/blends.stet).

The order of the floating-point operations is part of the format, and src/plain.stet spells it
out. It doesn't depend on the number of cores or the width of the vectors.

Encoding and decoding take about the same time. On four cores of a recent Xeon, with AVX-512:

| Garden | Letters | Time | Memory |
|-|-:|-:|-:|
| 30 by 30 | 310 | 3 ms | 2 MB |
| 100 by 100 | 3,529 | 0.03 s | 3 MB |
| 400 by 200 | 28,480 | 0.65 s | 8 MB |
| 300 by 300 | 32,059 | 1.5 s | 12 MB |
| 500 by 500 | 89,223 | 11 s | 34 MB |
| 1,000,000 by 2 | 404,218 | 0.4 s | 32 MB |

A 300 by 300 garden takes 2.5 s on one core (`STET_CORES=1`), and 2.1 s on four with only AVX2.

## What's proved, and what's only tested

The proofs are about mazes and letters. That a plan's text is read, written and drawn as the right
maze is only tested, and so is how short an inscription is. The proofs also allow a run to stop at
one of the two checks below, or by running out of memory.

**These are proved,** for every garden within the limit:
- Whatever `encode` writes for a maze, `decode` accepts, and gives back the very same walls and
  gates, as long as both run the same program. Apart from case and white space, it accepts no other
  letters for that maze (src/inscription.stet). So a garden one cell wide with no gates is never
  taken for a gated one.
- Rounding never rules out a possible wall, unless it stops the run at the first check below. A wall
  is left out of the code only if no maze has the other answer (src/frontier.stet). For any other
  wall, the code has room for both answers, whatever their probabilities (src/coder.stet).
- A set of walls is accepted just if there's exactly one route between any two cells. That's true of
  every maze that's read, grown or decoded (src/maze.stet, and src/layout.stet for the definition).
- A maze can be given any gates, and they change none of its walls (src/maze.stet). That gates in a
  plan's text never change whether it's accepted is only tested.
- No command ever makes a garden of more than 4,000,000 cells, and no other width and height are
  refused as too large (src/garden.stet). Finding the width and height in a plan, or on `grow`'s
  command line, is only tested.
- No letters can crash decoding or make it run forever, and no maze can crash encoding
  (src/inscription.stet).
- No text can crash the reading of a plan, and no maze can crash the writing of one (src/plan.stet).
  No list of names can crash the reading of `--gates` (src/gate_names.stet).
- Tidying a pasted text gives the same result with or without a byte-order mark at its start, and
  with a no-break space in place of any space (src/pasted.stet). That each command tidies its input
  first is only tested.

**These are checked as it runs,** since no proof says what the probabilities come to. A failed check
would stop the program before it printed anything, and no input is known that fails one:
- Each wall, open or hedged as it is in the maze, has a probability of at least one in a billion. So
  a rank-one update never divides by zero, or by something that isn't a number (src/laplacian.stet).
- `encode` hasn't made a code so short that `decode` would refuse it unread.

**These are only tested:**
- The probabilities are right, against exact determinants, and they stay far from the
  limit above in the most lopsided mazes.
- The code has as many letters as the number of mazes has digits in base 26: for every maze up
  to 3 by 3, and for random and formal ones beyond that. Where that number is very near a power of
  26, as at 28 by 5,114, rounding makes some codes a letter longer or shorter.
- The same holds with gates, of the number of mazes times the ways to choose the gates: for
  every choice up to 2 by 3, for random ones, and for up to 8,000,000 gates (test/gates.sh).
- Another machine or a later version rounds in the same way. The tuned probabilities match those of
  src/plain.stet to the last bit, however the work is cut up, and on real threads up to 500 cells
  wide (test/last-bit.sh). Eight inscriptions, from 30 by 30 to 16 by 250,000, never change, and nor
  do thirteen with gates.
- `grow` always finds a maze, and makes each 3 by 3 maze equally often.
- An indent and blank lines never change a plan's maze, or its refusal for a loop or a
  sealed-off cell (src/plan_text.tests): for random plans, and for good ones at the limit
  (test/limit.sh).
- Plans are read, written and drawn rightly. The command line is read rightly too, so each name
  means the right gate, and every gate that's named is opened.
- A refusal names the right place: against a model, for small plans with up to three slips
  (src/first_fault.tests).
