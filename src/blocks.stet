// How the symmetric matrices are laid out for vector code.
//
// Only the lower triangle is stored, as 8 by 8 blocks, one strip of eight rows after another. A
// vector has room for a whole number of strips, and any spare slots at its end hold zeros.
//
// The inscription format groups rows more finely, in bands of four. An entry whose row and column
// are in the same band is worked out in its own right, and may differ from its mirror image in the
// last bit. plain.tests spells that out, along with the order of every floating-point operation.
// Regrouping a sum or fusing a multiplication can change what a carved inscription decodes to.

pub const band_rows = 4
pub const strip_rows = 8

// One vector register's worth.
pub type Line = [F64; 8]

// The size of a matrix: a whole number of bands.
pub type Slots = Size where it > 0 and it % band_rows == 0

pub fn strip_count(slots: Slots) -> Size { slots.ceil_div(strip_rows) }
pub fn vector_size(slots: Slots) -> Size { strip_count(slots) * strip_rows }

// The number of blocks before a strip.
pub inline fn strip_start(strip: Size) -> Size { strip * (strip + 1) / 2 }

pub inline fn line_at(vector: [F64], strip: Size) -> Line {
  require (strip + 1) * strip_rows <= vector.size

  var line = [0.0; 8]
  for k in 0..8 { line[k] = vector[strip * strip_rows + k] }
  line
}

pub inline fn set_line(edit vector: [F64], strip: Size, line: Line) {
  require (strip + 1) * strip_rows <= vector.size

  for k in 0..8 { vector[strip * strip_rows + k] = line[k] }
}

// Brings a row up to date with the rank-one update `down[i] * across[j]`. The entries in later
// bands are mirror images, so their factors trade places.
pub inline fn update_row(edit values: [F64], row: Size, down: [F64], across: [F64]) {
  require row < values.size, down.size == values.size, across.size == values.size

  split = (row / band_rows + 1) * band_rows
  (row_down, row_across) = (down[row], across[row])
  for j in 0..split { values[j] += row_down * across[j] }
  for j in split..values.size { values[j] += down[j] * row_across }
}

pub inline fn times(a: Line, b: Line) -> Line {
  var line = [0.0; 8]
  for k in 0..8 { line[k] = a[k] * b[k] }
  line
}

// The product is rounded before it's added.
pub inline fn plus_product(sum: Line, a: Line, b: Line) -> Line {
  var line = [0.0; 8]
  for k in 0..8 { line[k] = sum[k] + a[k] * b[k] }
  line
}
