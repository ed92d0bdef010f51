// Gaussian elimination on the empty garden, from the last cell back. Each cell is replaced by
// equivalent conductances among the cells that it's tied to. Nothing is subtracted, so no precision
// is lost to cancellation.
//
// The cells whose slots share a strip are eliminated together, as a panel. Their rank-one updates
// are then added to each block while it's in registers, still one at a time and in order.
import ./blocks { Line, Slots, band_rows, plus_product, set_line, strip_rows, strip_start, times }
import ./garden { Garden }

// A line for each row.
type Block = [Line; 8]

const zero_line: Line = [0.0; 8]
const zero_block: Block = [zero_line; 8]

// Cells whose slots are next to each other in one strip, starting at `first_lane` of it.
pub data Run { first_cell: Size, strip: Size, first_lane: Size, end_lane: Size }
  where first_lane < end_lane <= strip_rows

// The longest run that's among the cells from `start` up to `end`, and has the last of them.
pub fn last_run(slots: Slots, start: Size, end: Size) -> Run {
  require start < end

  slot = (end - 1) % slots
  end_lane = slot % strip_rows + 1
  count = min(end_lane, end - start)
  Run { first_cell: end - count, strip: slot / strip_rows, first_lane: end_lane - count, end_lane }
}

// The rows of a run's cells, with a block for each strip of columns and a line in it for each lane.
//
// Eliminating a cell adds `weights[i] * ties[j]` to each conductance (i, j), and then clears its
// own row and column. Here the clearing comes first, so each cell's entries are also cleared in
// the lines of those that were eliminated before it. `own_weights` has that block as it was.
pub type Panel {
  pub readonly run: Run,
  ties: List<Block>,
  weights: List<Block>,
  own_weights: Block,
  pub readonly resistances: Line,
}

pub fn Panel.new(slots: Slots) -> Panel {
  zeros = List.filled(blocks.strip_count(slots), zero_block)
  Panel {
    run: Run { first_cell: 0, strip: 0, first_lane: 0, end_lane: 1 },
    ties: zeros,
    weights: zeros,
    own_weights: zero_block,
    resistances: zero_line,
  }
}

// Gives each slot's share of the tie between a cell and the earlier ones.
pub simd fn Panel.read_weights(self, lane: Size, edit out: [F64]) {
  require lane < strip_rows, out.size == @weights.size * strip_rows

  for column, block in @weights { set_line(edit out, column, block[lane]) }
  set_line(edit out, @run.strip, @own_weights[lane])
}

// Eliminates the run's cells from one another. `ties` starts as their strip of the conductances.
simd fn Panel.factor(edit self, garden: Garden, slots: Slots) {
  Run { first_cell, strip, first_lane, end_lane } = @run
  edit ties = @ties[..]
  edit weights = @weights[..ties.size]
  for row in 0..band_rows {
    for k in band_rows..strip_rows { ties[strip][row][k] = ties[strip][k][row] }
  }

  for lane in reverse first_lane..end_lane {
    for earlier in reverse lane + 1..end_lane {
      update_lane(edit ties, weights, strip, lane, earlier)
    }

    for row in 0..strip_rows {
      (ties[strip][row][lane], weights[strip][row][lane]) = (0.0, 0.0)
    }

    cell = first_cell + lane - first_lane
    if cell >= garden.width { add_tie(edit ties, lane, (cell - garden.width) % slots) }
    if cell % garden.width > 0 { add_tie(edit ties, lane, (cell - 1) % slots) }

    var total = 0.0
    for block in ties {
      for tie in block[lane] { total += tie }
    }

    resistance = 1.0 / total
    for column, block in ties { weights[column][lane] = times(block[lane], [resistance; 8]) }
    @own_weights[lane] = weights[strip][lane]
    @resistances[lane] = resistance
  }
}

// Adds what eliminating the cell in lane `earlier` does to the row of the one in `lane`. The
// entries in later bands are mirror images, so their factors trade places.
inline fn update_lane(
  edit ties: [Block],
  weights: [Block],
  strip: Size,
  lane: Size,
  earlier: Size,
) {
  require strip < ties.size, weights.size == ties.size, lane < earlier < strip_rows

  (weight, tie) = (weights[strip][earlier][lane], ties[strip][earlier][lane])
  for edit block in ties[..strip] {
    block[lane] = plus_product(block[lane], [weight; 8], block[earlier])
  }

  var line = plus_product(ties[strip][lane], [weight; 8], ties[strip][earlier])
  mirrored = plus_product(ties[strip][lane], weights[strip][earlier], [tie; 8])
  for k in 0..8 {
    line[k] = if k / band_rows > lane / band_rows { mirrored[k] } else { line[k] }
  }

  ties[strip][lane] = line

  for column in strip + 1..ties.size {
    ties[column][lane] = plus_product(ties[column][lane], weights[column][earlier], [tie; 8])
  }
}

// A wall is a resistor of 1 ohm.
inline fn add_tie(edit ties: [Block], lane: Size, slot: Size) {
  ties[slot / strip_rows][lane][slot % strip_rows] += 1.0
}

// The conductances among the cells that are next to be eliminated.
pub type Conductances { slots: Slots, blocks: List<Block> }

pub fn Conductances.zeros(slots: Slots) -> Conductances {
  Conductances { slots, blocks: List.filled(strip_start(blocks.strip_count(slots)), zero_block) }
}

// Eliminates the cells from `start` up to `end`, the last first, and shows `visit` each panel.
pub fn Conductances.eliminate(edit self, garden: Garden, start: Size, end: Size, visit: fn(Panel)) {
  var panel = Panel.new(@slots), rest = end
  while start < rest {
    panel.run = last_run(@slots, start, rest)
    @read_strip(panel.run.strip, edit panel.ties)
    panel.factor(garden, @slots)
    visit(panel)
    @apply(panel)
    rest = panel.run.first_cell
  }
}

simd fn Conductances.read_strip(self, strip: Size, edit out: [Block]) {
  out[..strip + 1].copy_from(@blocks[strip_start(strip)..][..strip + 1])
  for other in strip + 1..out.size {
    block = @blocks[strip_start(other) + strip]
    edit mirror = out[other]
    for row in 0..8 {
      for k in 0..8 { mirror[row][k] = block[k][row] }
    }
  }
}

simd fn Conductances.apply(edit self, panel: Panel) {
  run = panel.run
  for strip, weights in panel.weights {
    edit strip_blocks = @blocks[strip_start(strip)..][..strip + 1]
    if strip == run.strip {
      for edit block in strip_blocks { block[run.first_lane..run.end_lane].fill(zero_line) }
    }

    if strip >= run.strip { clear_columns(edit strip_blocks[run.strip], run) }
    ties = panel.ties[..strip + 1]
    for column in 0..=strip {
      strip_blocks.prefetch(column + 2)
      add_updates(edit strip_blocks[column], run, weights, ties[column])
    }
  }
}

inline fn clear_columns(edit block: Block, run: Run) {
  for edit line in block {
    for k in 0..8 {
      line[k] = if run.first_lane <= k < run.end_lane { 0.0 } else { line[k] }
    }
  }
}

// Adds a rank-one update for each of the run's lanes, from the last to the first.
inline fn add_updates(edit block: Block, run: Run, down: Block, across: Block) {
  // Copying the block a line at a time keeps the sums in registers.
  var sums = [[0.0; 8]; 8]
  for row in 0..8 { sums[row] = block[row] }
  for lane in reverse run.first_lane..run.end_lane {
    for row in 0..8 {
      sums[row] = plus_product(sums[row], [down[lane][row]; 8], across[lane])
    }
  }

  for row in 0..8 { block[row] = sums[row] }
}
