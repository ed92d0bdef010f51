// Gaussian elimination on the empty garden, from the last cell back. Each cell is replaced by
// equivalent conductances among the cells that it's tied to. Nothing is subtracted, so no precision
// is lost to cancellation.
//
// The cells whose slots share a strip are eliminated together, as a panel. Their rank-one updates
// are then added to each block while it's in registers, still one at a time and in order.
part crew

import ./garden { Garden }
import ./tiling { Line, Slots, band_rows, plus_product, set_line, strip_rows, strip_start, times }

// A line for each row.
type Block = [Line; 8]

const max_strips = tiling.max_slots / strip_rows
const zero_line: Line = [0.0; 8]
const zero_block: Block = [zero_line; 8]

// Cells whose slots are next to each other in one strip, starting at `first_lane` of it.
pub data Run { first_cell: Size, strip: Size, first_lane: Size, end_lane: Size }
  where first_lane < end_lane <= strip_rows

// Whether a run is in these slots, and goes back as far as its strip does, or else to cell `start`.
spec fn Run.is_longest(self, slots: Slots, start: Int) -> Bool {
  @strip < tiling.strip_count(slots)
    and (@first_cell <= start or @first_cell % slots == @strip * strip_rows)
}

// The longest run that's among the cells from `start` up to `end`, and has the last of them.
fn last_run(slots: Slots, start: Size, end: Size) -> Run {
  require start < end
  claim start <= result.first_cell
    and result.first_cell + result.end_lane - result.first_lane == end
  claim result.strip == (end - 1) % slots / strip_rows and result.is_longest(slots, start)
  claim never panics

  slot = (end - 1) % slots
  end_lane = slot % strip_rows + 1
  count = min(end_lane, end - start)
  Run { first_cell: end - count, strip: slot / strip_rows, first_lane: end_lane - count, end_lane }
}

// The rows of a run's cells, with a block for each strip of columns and a line in it for each lane.
// A cell's weights are its ties times its resistance.
//
// Eliminating a cell adds `weights[i] * ties[j]` to each conductance (i, j), and then clears its
// own row and column. Here the clearing comes first, so each cell's entries are also cleared in
// the lines of those that were eliminated before it. `own_ties` has that block as it was.
pub type Panel {
  pub readonly run: Run,
  ties: List<Block>,
  own_ties: Block,
  pub readonly resistances: Line,
}

pub spec fn Panel.fits(self, slots: Slots) -> Bool {
  @ties.size == tiling.strip_count(slots) and @run.strip < @ties.size
}

fn Panel.new(slots: Slots) -> Panel {
  Panel {
    run: Run { first_cell: 0, strip: 0, first_lane: 0, end_lane: 1 },
    ties: List.filled(tiling.strip_count(slots), zero_block),
    own_ties: zero_block,
    resistances: zero_line,
  }
}

// Gives each slot's share of the tie between a cell and the earlier ones.
pub simd fn Panel.read_weights(self, lane: Size, edit out: [F64]) {
  require lane < strip_rows, out.size == @ties.size * strip_rows

  resistance = [@resistances[lane]; 8]
  for column, block in @ties { set_line(edit out, column, times(block[lane], resistance)) }
  set_line(edit out, @run.strip, times(@own_ties[lane], resistance))
}

inline fn Panel.weights_in(self, column: Size) -> Block {
  var weights = [[0.0; 8]; 8]
  for lane in 0..8 {
    weights[lane] = times(@ties[column][lane], [@resistances[lane]; 8])
  }

  weights
}

// Eliminates the run's cells from one another. `ties` starts as their strip of the conductances.
simd fn Panel.factor(edit self, garden: Garden, slots: Slots) {
  proved require @fits(slots)
  claim @fits(slots) and @run == old @run
  claim never panics

  Run { first_cell, strip, first_lane, end_lane } = @run
  edit ties = @ties[..]
  for row in 0..band_rows {
    for k in band_rows..strip_rows { ties[strip][row][k] = ties[strip][k][row] }
  }

  for lane in reverse first_lane..end_lane {
    for earlier in reverse lane + 1..end_lane {
      update_lane(edit ties, strip, lane, earlier, @resistances[earlier])
    }

    for row in 0..strip_rows { ties[strip][row][lane] = 0.0 }

    cell = first_cell + lane - first_lane
    if cell >= garden.width { add_tie(edit ties, lane, (cell - garden.width) % slots) }
    if cell % garden.width > 0 { add_tie(edit ties, lane, (cell - 1) % slots) }

    var total = 0.0
    for block in ties {
      for tie in block[lane] { total += tie }
    }

    @resistances[lane] = 1.0 / total
    @own_ties[lane] = ties[strip][lane]
  }
}

// Adds what eliminating the cell in lane `earlier` does to the row of the one in `lane`. The
// entries in later bands are mirror images, so their factors trade places.
inline fn update_lane(edit ties: [Block], strip: Size, lane: Size, earlier: Size, resistance: F64) {
  require strip < ties.size, lane < earlier < strip_rows

  tie = ties[strip][earlier][lane]
  direct = [tie * resistance; 8]
  for edit block in ties[..strip] {
    block[lane] = plus_product(block[lane], direct, block[earlier])
  }

  edit own = ties[strip]
  own[lane] = tiling.own_strip(
    lane,
    direct: plus_product(own[lane], direct, own[earlier]),
    mirrored: plus_product(own[lane], times(own[earlier], [resistance; 8]), [tie; 8]),
  )

  for edit block in ties[strip + 1..] {
    block[lane] = plus_product(block[lane], times(block[earlier], [resistance; 8]), [tie; 8])
  }
}

// A wall is a resistor of 1 ohm.
inline fn add_tie(edit ties: [Block], lane: Size, slot: Size) {
  ties[slot / strip_rows][lane][slot % strip_rows] += 1.0
}

// The conductances among the cells that are next to be eliminated.
pub type Conductances { pub readonly slots: Slots, strips: Strips }
  claim @strips.first == 0 and @strips.end == tiling.strip_count(@slots)

pub fn Conductances.zeros(slots: Slots) -> Conductances {
  claim result.slots == slots
  claim never panics

  Conductances { slots, strips: Strips.zeros(0, tiling.strip_count(slots)) }
}

pub fn Conductances.copy_from(edit self, other: Conductances) {
  require other.slots == @slots
  claim @slots == old @slots
  claim never panics

  @strips.blocks.copy_from(other.strips.blocks)
}

// Eliminates the cells from `start` up to `end`, the last first, and shows `visit` each panel.
pub fn Conductances.eliminate(edit self, garden: Garden, start: Size, end: Size, visit: fn(Panel)) {
  var panel = Panel.new(@slots), rest = end
  while start < rest {
    invariant panel.fits(@slots) and @slots == old @slots and rest <= end

    panel.run = last_run(@slots, start, rest)
    @strips.read_strip(panel.run.strip, edit panel.ties)
    panel.factor(garden, @slots)
    visit(panel)
    @strips.apply(panel)
    rest = panel.run.first_cell
  }
}

// The strips of the conductances from `first` up to `end`.
type Strips { first: Size, end: Size, blocks: List<Block> } where first <= end <= max_strips
  claim @blocks.size == strip_start(@end) - strip_start(@first)

fn Strips.zeros(first: Size, end: Size) -> Strips {
  require first <= end <= max_strips
  claim result.first == first and result.end == end
  claim never panics

  Strips { first, end, blocks: List.filled(strip_start(end) - strip_start(first), zero_block) }
}

inline fn Strips.start_of(self, strip: Size) -> Size { strip_start(strip) - strip_start(@first) }

// The columns of a strip's rows that are held here, directly or as mirror images.
fn Strips.columns_held(self, strip: Size) -> (Size, Size) {
  if strip < @first { (@first, @end) } else if strip < @end { (0, @end) } else { (0, 0) }
}

// Copies those columns to `out`.
simd fn Strips.read_strip(self, strip: Size, edit out: [Block]) {
  proved require @end <= out.size
  claim never panics

  if @first <= strip < @end {
    out[..strip + 1].copy_from(@blocks[@start_of(strip)..][..strip + 1])
  }

  for other in max(strip + 1, @first)..@end {
    block = @blocks[@start_of(other) + strip]
    edit mirror = out[other]
    for row in 0..8 {
      for k in 0..8 { mirror[row][k] = block[k][row] }
    }
  }
}

simd fn Strips.apply(edit self, panel: Panel) {
  proved require @end <= panel.ties.size
  claim @first == old @first and @end == old @end
  claim never panics

  run = panel.run
  for strip in @first..@end {
    start = @start_of(strip)
    edit strip_blocks = @blocks[start..][..strip + 1]
    if strip == run.strip {
      for edit block in strip_blocks { block[run.first_lane..run.end_lane].fill(zero_line) }
    }

    if strip >= run.strip { clear_columns(edit strip_blocks[run.strip], run) }
    (weights, ties) = (panel.weights_in(strip), panel.ties[..strip + 1])
    for column in 0..=strip {
      strip_blocks.prefetch(column + 2)
      add_updates(edit strip_blocks[column], run, weights, ties[column])
    }
  }
}

inline fn clear_columns(edit block: Block, run: Run) {
  for edit line in block {
    for k in 0..8 {
      line[k] = if run.first_lane <= k < run.end_lane { 0.0 } else { line[k] }
    }
  }
}

// Adds a rank-one update for each of the run's lanes, from the last to the first.
inline fn add_updates(edit block: Block, run: Run, down: Block, across: Block) {
  // Copying the block a line at a time keeps the sums in registers.
  var sums = [[0.0; 8]; 8]
  for row in 0..8 { sums[row] = block[row] }
  for lane in reverse run.first_lane..run.end_lane {
    for row in 0..8 {
      sums[row] = plus_product(sums[row], [down[lane][row]; 8], across[lane])
    }
  }

  for row in 0..8 { block[row] = sums[row] }
}
