// Counts mazes exactly, as a determinant, by the matrix-tree theorem.
import math
import ./garden { Garden, Wall }

// The pairs of neighboring cells, in the order that their walls are decided.
fn neighbors(garden: Garden) -> List<(Int, Int)> {
  var pairs = List<(Int, Int)>()
  for cell in 0..garden.width * garden.height {
    if cell >= garden.width { pairs.push((cell - garden.width, cell)) }
    if cell % garden.width > 0 { pairs.push((cell - 1, cell)) }
  }

  pairs
}

// Counts the mazes whose first walls are open or not as `decided` says. The numbers fit for a
// garden of up to about 40 cells.
pub fn count_mazes(garden: Garden, decided: [Bool]) -> Int {
  pairs = neighbors(garden)

  // Cells that are joined by openings act as one, which is named after one of them.
  var group = List.filled_by(garden.width * garden.height, cell => Int(cell))
  for i, is_open in decided {
    if not is_open { continue }
    (kept, merged) = (group[pairs[i].0], group[pairs[i].1])
    if kept == merged { return 0 }
    group = group.map(name => if name == merged { kept } else { name })
  }

  names = Set.of(group).keys()
  var laplacian = List.filled(names.size, List.filled(names.size, 0))
  rows = group.filter_map(name => names.find(name))
  for (one, other) in pairs[decided.size..] {
    (a, b) = (rows[one], rows[other])
    laplacian[a][a] += 1
    laplacian[b][b] += 1
    laplacian[a][b] -= 1
    laplacian[b][a] -= 1
  }

  leading_determinant(laplacian, names.size - 1)
}

// Bareiss's elimination. A Laplacian is positive semidefinite, so a zero pivot means it's singular.
fn leading_determinant(take matrix: List<List<Int>>, size: Int) -> Int {
  var previous = 1
  for k in 0..size {
    if matrix[k][k] == 0 { return 0 }
    for i in k + 1..size {
      for j in k + 1..size {
        cross = i128(matrix[i][j]) * matrix[k][k] - i128(matrix[i][k]) * matrix[k][j]
        matrix[i][j] = Int(cross / previous)
      }
    }

    previous = matrix[k][k]
  }

  previous
}

// The natural logarithm of the number of mazes, from the known eigenvalues of a grid's Laplacian.
pub fn log_maze_count(garden: Garden) -> F64 {
  var total = -F64(garden.width * garden.height).ln()
  for i in 0..garden.width {
    for j in 0..garden.height {
      if i + j > 0 {
        total += (eigenvalue(i, garden.width) + eigenvalue(j, garden.height)).ln()
      }
    }
  }

  total
}

// The natural logarithm of the number of ways to choose `count` of the places.
pub fn log_ways_to_choose(places: Int, count: Int) -> F64 {
  var total = 0.0
  for i in 0..count { total += (F64(places - i) / F64(i + 1)).ln() }
  total
}

fn eigenvalue(i: Int, length: Int) -> F64 {
  (2.0 * (math.pi * F64(i) / F64(2 * length)).sin()).powi(2)
}

test "both counts agree with the published ones (OEIS A007341)" {
  for i, count in [1, 4, 192, 100_352, 557_568_000, 32_565_539_635_200] {
    garden = Garden { width: i + 1, height: i + 1 }
    expect count_mazes(garden, []) == count
    expect (log_maze_count(garden) - F64(count).ln()).abs() < 1e-12
  }
}
