// Works out each wall's probability of being open, given the walls before it.
//
// Think of each undecided wall as a resistor of 1 ohm between its two cells, of an opening as a
// wire, and of a hedge as no connection. By the matrix-tree theorem, the share of the remaining
// mazes in which a wall is open equals the resistance between its cells. With the first cell
// grounded, and G as the inverse Laplacian, that's G[a][a] - 2 G[a][b] + G[b][b]. Deciding the wall
// changes G by a matrix of rank one (the Sherman-Morrison formula).
//
// Walls are decided in order, so only the entries of G among the latest `width + 1` cells are kept.
// Earlier cells are never asked about again. A later cell's walls are all undecided, so its row of
// G is a fixed blend of the rows before it, and can be filled in when its turn comes. That makes an
// update cost width^2 steps, where the whole inverse would take (width * height)^2.
//
// As in blocks.stet, the order of the floating-point operations is part of the format.
import ./blends { Pacing }
import ./blocks { Slots }
import ./garden { Garden, Wall }
import ./window { Window }

// Gives `is_open` each wall and its probability of being open, in the order of `Garden.each_wall`.
// Each answer has to leave some maze possible.
pub fn decide_walls(garden: Garden, is_open: nonblocking fn(Wall, F64) -> Bool) {
  slots = (garden.width + 1).round_up(blocks.band_rows)
  var inverse = InverseLaplacian.new(slots)
  blends.each_segment(garden, slots, Pacing.suited_to(garden, slots), segment => {
    for cell in segment.start..segment.end {
      inverse.admit(cell, segment.weights_of(cell), segment.resistance_of(cell))
      garden.each_wall_of(cell % garden.width, cell / garden.width, wall => {
        inverse.decide(garden.cells_beside(wall), probability => is_open(wall, probability))
      })
    }
  })
}

// A cell's row in the window, its slot, is its number modulo the window's size.
type InverseLaplacian {
  slots: Slots,
  window: Window,

  // Scratch rows.
  voltages: List<F64>,
  row: List<F64>,
}

// The first cell is grounded, so its row is all zeros.
fn InverseLaplacian.new(slots: Slots) -> InverseLaplacian {
  zeros = List.filled(blocks.vector_size(slots), 0.0)
  InverseLaplacian { slots, window: Window.zeros(slots), voltages: zeros, row: zeros }
}

// Brings the next cell into the window, in place of the oldest.
fn InverseLaplacian.admit(edit self, cell: Size, weights: [F64], resistance: F64) {
  @window.multiply(weights, edit @row)

  var diagonal = resistance
  for slot, weight in weights { diagonal += weight * @row[slot] }
  @row[cell % @slots] = diagonal
  @window.write_row(cell % @slots, @row)
}

// Gives `is_open` the probability that the wall between two cells is open, and records its answer.
fn InverseLaplacian.decide(edit self, cells: (Size, Size), is_open: fn(F64) -> Bool) {
  (a, b) = (cells.0 % @slots, cells.1 % @slots)

  // These are the voltages when one amp flows in at a and out at b.
  @window.read_row(a, edit @voltages)
  @window.read_row(b, edit @row)
  for slot, edit voltage in @voltages { voltage -= @row[slot] }
  probability = @voltages[a] - @voltages[b]

  scale = if is_open(probability) { -1.0 / probability } else { 1.0 / (1.0 - probability) }
  @window.add_outer(@voltages, scale)
}
