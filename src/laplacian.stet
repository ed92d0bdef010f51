// Works out each wall's probability of being open, given the walls before it.
//
// Think of each undecided wall as a resistor of 1 ohm between its two cells, of an opening as a
// wire, and of a hedge as no connection. By the matrix-tree theorem, the share of the remaining
// mazes in which a wall is open equals the resistance between its cells. With the first cell
// grounded, and G as the inverse Laplacian, that's G[a][a] - 2 G[a][b] + G[b][b]. Deciding the wall
// changes G by a matrix of rank one (the Sherman-Morrison formula).
//
// Walls are decided in order, so only the entries of G among the latest `width + 1` cells are kept.
// Earlier cells are never asked about again. A later cell's walls are all undecided, so its row of
// G is a fixed blend of the rows before it, and can be filled in when its turn comes. That makes an
// update cost width^2 steps, where the whole inverse would take (width * height)^2.
//
// As in blocks.stet, the order of the floating-point operations is part of the format.
import ./blocks { Slots }
import ./elimination { Conductances }
import ./garden { Garden, Wall }
import ./window { Window }

// A cell's row in the window, its slot, is its number modulo the window's size.
pub type InverseLaplacian {
  garden: Garden,
  slots: Slots,
  blends: Blends,
  window: Window,
  newest_cell: Size,

  // Scratch rows.
  voltages: List<F64>,
  row: List<F64>,
}

// How each cell is tied to the earlier ones, directly or through later ones. `weights` has a row
// for each cell, with each slot's share of the tie, and `resistances` has that of the whole tie.
type Blends { weights: List<F64>, resistances: List<F64> }

pub fn InverseLaplacian.new(garden: Garden) -> InverseLaplacian {
  slots = (garden.width + 1).round_up(blocks.band_rows)
  zeros = List.filled(blocks.vector_size(slots), 0.0)
  InverseLaplacian {
    garden,
    slots,
    blends: eliminate(garden, slots),
    window: Window.zeros(slots),  // The first cell is grounded, so its row is all zeros.
    newest_cell: 0,
    voltages: zeros,
    row: zeros,
  }
}

// Gives `is_open` the wall's probability of being open, and records and returns its answer. Walls
// have to come in order, and each answer has to leave some maze possible.
pub fn InverseLaplacian.decide(edit self, wall: Wall, is_open: fn(F64) -> Bool) -> Bool {
  (earlier, later) = @garden.cells_beside(wall)
  if later != @newest_cell { @admit(later) }
  (a, b) = (earlier % @slots, later % @slots)

  // These are the voltages when one amp flows in at a and out at b.
  @window.read_row(a, edit @voltages)
  @window.read_row(b, edit @row)
  for slot, edit voltage in @voltages { voltage -= @row[slot] }
  probability = @voltages[a] - @voltages[b]

  answer = is_open(probability)
  @window.add_outer(@voltages, if answer { -1.0 / probability } else { 1.0 / (1.0 - probability) })
  answer
}

// Brings the next cell into the window, in place of the oldest.
fn InverseLaplacian.admit(edit self, cell: Size) {
  require cell == @newest_cell + 1

  weights = @blends.weights[cell * @row.size..][..@row.size]
  @window.multiply(weights, edit @row)

  var diagonal = @blends.resistances[cell]
  for slot, weight in weights { diagonal += weight * @row[slot] }
  @row[cell % @slots] = diagonal

  @window.write_row(cell % @slots, @row)
  @newest_cell = cell
}

fn eliminate(garden: Garden, slots: Slots) -> Blends {
  size = blocks.vector_size(slots)
  var weights = List.filled(garden.cell_count() * size, 0.0)
  var resistances = List.filled(garden.cell_count(), 0.0)
  var conductances = Conductances.zeros(slots)
  conductances.eliminate(garden, 1, garden.cell_count(), panel => {
    for lane in panel.run.first_lane..panel.run.end_lane {
      cell = panel.run.first_cell + lane - panel.run.first_lane
      panel.read_weights(lane, edit weights[cell * size..][..size])
      resistances[cell] = panel.resistances[lane]
    }
  })

  Blends { weights, resistances }
}
