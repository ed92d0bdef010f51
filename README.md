# gatepost

Compresses a hedge maze into an inscription for its gatepost, and rebuilds the plan from it. A garden
thirty cells on a side has about 26^305.6 possible mazes, and each takes 306 letters after a header
of 4.

    $ stet build -o tmp/gatepost
    $ tmp/gatepost grow 6 4 --seed 1 | tee tmp/plan
    +--+--+--+--+--+--+
    |  |  |  |     |  |
    +  +  +  +  +--+  +
    |              |  |
    +--+--+  +--+  +  +
    |           |     |
    +  +--+  +--+--+  +
    |  |        |     |
    +--+--+--+--+--+--+
    $ tmp/gatepost encode tmp/plan
    FDPNRJYP
    $ echo FDPNRJYP | tmp/gatepost decode | tmp/gatepost draw
    ╭───┬───┬───┬───────┬───╮
    │   │   │   │       │   │
    │   ╵   ╵   ╵   ╶───┤   │
    │                   │   │
    ├───────╴   ╶───╮   ╵   │
    │               │       │
    │   ╭───╴   ╶───┼───╴   │
    │   │           │       │
    ╰───┴───────────┴───────╯

`encode`, `decode` and `draw` read a file, or standard input if there's none. A plan is drawn as
`grow` prints it. The exit code is 1 if a plan or an inscription is refused, as for a loop or a
sealed-off cell, and 2 for a wrong command line or a failure to read or write.

## How it works

An inscription is the garden's width and height (src/header.stet), and then an arithmetic code in the
letters A to Z (src/coder.stet). Both directions take the same walk over the walls, cell by cell,
north and then west (src/survey.stet). A wall that's forced, because the other answer would make a
loop or seal cells off, is found exactly and costs nothing. Any other is coded with its probability
from the inverse Laplacian, worked out in 64-bit floats and rounded to 32 bits, but never to 0 or 1.

Only a window of the inverse is kept, about one row of cells wide (src/laplacian.stet), and a garden
is turned so that its rows are the shorter way. With `s` as the shorter side, each cell takes about
`s²` steps and `8s` bytes. On one core of a recent Xeon:

| Garden | Letters | Encode | Decode | Memory |
|-|-:|-:|-:|-:|
| 30 by 30 | 310 | 3 ms | 3 ms | under 15 MB |
| 100 by 100 | 3,529 | 0.1 s | 0.05 s | under 15 MB |
| 500 by 500 | 89,223 | 59 s | 30 s | 970 MB |
| 1,000,000 by 2 | 404,218 | 0.9 s | 0.4 s | 130 MB |

## How sure it is

**Proved:**
- Whatever chance a wall is given, the coder's split leaves room for both answers, and is in
  proportion to that chance to within one part in 26^12.
- The encoder's and the decoder's working numbers stay in their ranges.
- No letters can crash the reading of a header.

**Checked on every run:**
- `encode` decodes its own inscription, and prints it only if the very same maze comes back.
- Every maze that's read, grown or decoded is checked for loops and sealed-off cells.

**Only tested:**
- That `encode`'s check always passes, and that the code has as many letters as the number of mazes
  has digits in base 26: for every maze up to 3 by 3, and for random and formal ones beyond that.
- That the probabilities are right, and that just the forced walls go uncoded, against exact
  determinants.
- That the check for loops and sealed-off cells is right, on every layout up to 3 by 3.
- That a 30 by 30 and a 200 by 150 inscription never change, that damaged input is refused or spells
  a maze of its own, and that `grow` makes each 3 by 3 maze equally often.
- Reading, writing and drawing plans.
