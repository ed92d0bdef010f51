// The plain version of the probabilities, on whole square matrices and one step at a time. It
// spells out the order of the floating-point operations that the inscription format depends on, so
// the tuned code has to match it to the last bit. Only tests and scripts import it.
import ./garden { Garden }
import ./maze { Maze }

// Rows come in bands of four. Entry (i, j) is worked out in its own right unless j is in a later
// band than i, and then it's a copy of entry (j, i).
pub type Matrix { pub rows: List<List<F64>> }

pub fn Matrix.zeros(size: Size) -> Matrix {
  Matrix { rows: List.filled(size, List.filled(size, 0.0)) }
}

pub fn Matrix.write_row(edit self, row: Size, values: [F64]) {
  for i, value in values {
    @rows[row][i] = value
    @rows[i][row] = value
  }
}

pub fn Matrix.add_outer(edit self, vector: [F64], scale: F64) {
  for i, edit row in @rows {
    for j, edit entry in row {
      (down, across) = if j / 4 <= i / 4 { (i, j) } else { (j, i) }
      entry += vector[down] * scale * vector[across]
    }
  }
}

// A row is summed in four parts, from its own band and then the earlier ones. The later bands'
// terms are then added one by one.
pub fn Matrix.multiply(self, vector: [F64]) -> List<F64> {
  List.filled_by(vector.size, i => {
    (row, band_start) = (@rows[i], i / 4 * 4)
    var parts = [0.0; 4]
    for j in band_start..band_start + 4 { parts[j % 4] = row[j] * vector[j] }
    for j in 0..band_start { parts[j % 4] += row[j] * vector[j] }

    var sum = (parts[0] + parts[1]) + (parts[2] + parts[3])
    for j in band_start + 4..vector.size { sum += row[j] * vector[j] }
    sum
  })
}

pub data Blend { weights: List<F64>, resistance: F64 }

fn slot_count(garden: Garden) -> Size { (garden.width + 1).round_up(4) }

// Returns a blend for each cell. The first cell is grounded, and its blend is empty.
pub fn blends(garden: Garden) -> List<Blend> {
  slots = slot_count(garden)
  var all = List.filled(garden.cell_count(), Blend { weights: [], resistance: 0.0 })
  var conductances = Matrix.zeros(slots)
  for cell in reverse 1..garden.cell_count() {
    var ties = copy conductances.rows[cell % slots]
    ties[cell % slots] = 0.0
    if cell >= garden.width { ties[(cell - garden.width) % slots] += 1.0 }
    if cell % garden.width > 0 { ties[(cell - 1) % slots] += 1.0 }

    var total = 0.0
    for tie in ties { total += tie }
    resistance = 1.0 / total
    conductances.add_outer(ties, resistance)
    conductances.write_row(cell % slots, List.filled(slots, 0.0))
    all[cell] = Blend { weights: ties.map(tie => tie * resistance), resistance }
  }

  all
}

// Returns each wall's probability of being open, given the walls before it.
pub fn probabilities(maze: Maze) -> List<F64> {
  (slots, all_blends) = (slot_count(maze.garden), blends(maze.garden))
  var window = Matrix.zeros(slots), newest_cell = 0, found = List<F64>()
  maze.garden.each_wall(wall => {
    (earlier, later) = maze.garden.cells_beside(wall)
    (a, b) = (earlier % slots, later % slots)
    if later != newest_cell {
      blend = all_blends[later]
      var row = window.multiply(blend.weights), diagonal = blend.resistance
      for slot, weight in blend.weights { diagonal += weight * row[slot] }
      row[b] = diagonal
      window.write_row(b, row)
      newest_cell = later
    }

    voltages = List.filled_by(slots, slot => window.rows[a][slot] - window.rows[b][slot])
    probability = voltages[a] - voltages[b]
    scale = if maze.is_open(wall) { -1.0 / probability } else { 1.0 / (1.0 - probability) }
    window.add_outer(voltages, scale)
    found.push(probability)
  })

  found
}
