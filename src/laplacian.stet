// Works out each wall's probability of being open, given the walls before it.
//
// Think of each undecided wall as a resistor of 1 ohm between its two cells, of an opening as a
// wire, and of a hedge as no connection. By the matrix-tree theorem, the share of the remaining
// mazes in which a wall is open equals the resistance between its cells. With the first cell
// grounded, and G as the inverse Laplacian, that's G[a][a] - 2 G[a][b] + G[b][b]. Deciding the wall
// changes G by a matrix of rank one (the Sherman-Morrison formula).
//
// Walls are decided in order, so only the entries of G among the latest `width + 1` cells are kept.
// Earlier cells are never asked about again. A later cell's walls are all undecided, so its row of
// G is a fixed blend of the rows before it, and can be filled in when its turn comes. That makes an
// update cost width^2 steps, where the whole inverse would take (width * height)^2.
//
// As in tiling.stet, the order of the floating-point operations is part of the format.
part proofs/laplacian

import ./blends { Segment }
import ./garden { Garden, Side, Wall }
import ./layout { Layout }
import ./tiling { Slots }
import ./window { Row, Update, Window }

// A cell's row in the window, its slot, is its number modulo the window's size.
pub type InverseLaplacian {
  pub readonly garden: Garden,
  slots: Slots,
  window: Window,
  newest: Row,

  // For each Side of the newest cell, its neighbor's row, and the update that the window is owed.
  neighbors: [Row; 2],
  updates: [Update; 2],

  // Whether some answer's probability was too small to divide by. No later one can be trusted.
  pub readonly is_spoiled: Bool = false,
}
  claim @garden.width < tiling.max_slots and @slots == tiling.slots_for(@garden.width)
  claim @window.slots == @slots and @newest.fits(@slots)
  claim @neighbors[0].fits(@slots) and @neighbors[1].fits(@slots)
  claim @updates[0].fits(@slots) and @updates[1].fits(@slots)

  // No infinity or NaN is ever used as a scale.
  claim every update in @updates { update.scale.abs() <= 1.01e9 }

// The first cell is grounded, so its row is all zeros.
pub fn InverseLaplacian.new(garden: Garden) -> InverseLaplacian {
  require garden.width < tiling.max_slots
  claim result.garden == garden
  claim never panics

  slots = tiling.slots_for(garden.width)
  zeros = List.filled(tiling.vector_size(slots), 0.0)
  (row, update) = (Row { slot: 0, values: zeros }, Update { vector: zeros, scale: 0.0 })
  InverseLaplacian {
    garden,
    slots,
    window: Window.zeros(slots),
    newest: row,
    neighbors: [row, row],
    updates: [update, update],
  }
}

// Brings the next cell into the window, in place of the oldest.
fn InverseLaplacian.admit(edit self, cell: Size, weights: [F64], resistance: F64) {
  require weights.size == tiling.vector_size(@slots)
  claim @garden == old @garden and @is_spoiled == old @is_spoiled
  claim never panics

  @window.multiply(@updates, weights, edit @newest.values)
  for edit update in @updates { update.scale = 0.0 }

  @neighbors[Int(Side.north)].slot = (cell - @garden.width).floor_mod(@slots)
  @neighbors[Int(Side.west)].slot = @newest.slot
  @newest.slot = cell % @slots
  @window.replace_row(edit @newest, resistance, weights, edit @neighbors)
}

// Returns the next wall's probability of being open, which is 0 in the outer hedge. Walls come in
// the order of their positions, from the second cell on. The segment has to have the wall's cell.
pub fn InverseLaplacian.measure(edit self, wall: Wall, segment: Segment) -> F64 {
  require @garden.has(wall), segment.start <= @garden.cell(wall.x, wall.y) < segment.end
  require segment.vector_size == tiling.vector_size(@slots)
  claim @garden == old @garden and @is_spoiled == old @is_spoiled
  claim never panics

  if wall.side == :north {
    cell = @garden.cell(wall.x, wall.y)
    @admit(cell, segment.weights_of(cell), segment.resistance_of(cell))
  }

  if wall.is_outer() { return 0.0 }

  // These are the voltages when one amp flows in at the neighbor and out at the newest cell.
  neighbor = @neighbors[Int(wall.side)]
  edit voltages = @updates[Int(wall.side)].vector
  subtract(neighbor.values, @newest.values, edit voltages)
  voltages[neighbor.slot] - voltages[@newest.slot]
}

// Records the answer for the wall that was just measured. It has to leave some maze possible.
pub fn InverseLaplacian.decide(edit self, wall: Wall, probability: F64, is_open: Bool) {
  claim @garden == old @garden
  claim @is_spoiled
    == (old @is_spoiled or (not wall.is_outer() and update_scale(probability, is_open) is none))
  claim never panics

  if wall.is_outer() { return }

  scale = update_scale(probability, is_open) else {
    @is_spoiled = true
    return
  }

  edit update = @updates[Int(wall.side)]
  update.scale = scale
  if wall.side == :north {
    @neighbors[Int(Side.west)].apply(update)
    @newest.apply(update)
  }
}

// In exact arithmetic, a possible answer has at least 1 / (width + 3) of the mazes that remain.
// That's far above this, since a garden's shorter side is at most 2,000.
const min_share = 1e-9

// One over the probability of the answer, negated for an opening. A forced wall's probability is 0
// or 1, so this returns none for the answer that it can't have, as it does for a NaN.
fn update_scale(probability: F64, is_open: Bool) -> F64? {
  // An infinity or a NaN would spread through the window, and silently spoil every later chance.
  claim if result is some(scale) { 0.49 <= scale.abs() <= 1.01e9 }
  claim if 1e-8 <= probability <= 1.0 - 1e-8 { result is not none }

  share = if is_open { probability } else { 1.0 - probability }
  if not (min_share <= share <= 2.0) { return none }
  if is_open { -1.0 / share } else { 1.0 / share }
}

simd fn subtract(left: [F64], right: [F64], edit out: [F64]) {
  require left.size == out.size, right.size == out.size

  for strip in 0..out.size / tiling.strip_rows {
    var line = tiling.line_at(left, strip)
    other = tiling.line_at(right, strip)
    for k in 0..8 { line[k] -= other[k] }
    tiling.set_line(edit out, strip, line)
  }
}
