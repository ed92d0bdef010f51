// How the symmetric matrices are laid out for vector code.
//
// Only the lower triangle is stored, as 8 by 8 blocks, one strip of eight rows after another. A
// vector has room for a whole number of strips, and any spare slots at its end hold zeros.
//
// The inscription format groups rows more finely, in bands of four. An entry whose row and column
// are in the same band is worked out in its own right, and may differ from its mirror image in the
// last bit. plain.stet spells that out, along with the order of every floating-point operation.
// Regrouping a sum or fusing a multiplication can change what a carved inscription decodes to.

pub const band_rows = 4
pub const strip_rows = 8

// One vector register's worth.
pub type Line = [F64; 8]

// This only bounds the arithmetic on indexes. A garden that's walked is always far narrower, since
// it's first turned so that its width is at most 2,000 (`is_wide` in inscription.stet).
pub const max_slots = 1 << 16

// The size of a matrix: a whole number of bands.
pub type Slots = Size where 0 < it <= max_slots and it % band_rows == 0

// Room for a cell, the one to its north, and all those between them.
pub fn slots_for(width: Size) -> Slots {
  require width < max_slots

  (width + 1).round_up(band_rows)
}

pub fn strip_count(slots: Slots) -> Size { slots.ceil_div(strip_rows) }
pub fn vector_size(slots: Slots) -> Size { strip_count(slots) * strip_rows }

// The number of blocks before a strip.
pub inline fn strip_start(strip: Size) -> Size { strip * (strip + 1) / 2 }

pub inline fn line_at(vector: [F64], strip: Size) -> Line {
  require (strip + 1) * strip_rows <= vector.size

  var line = [0.0; 8]
  for k in 0..8 { line[k] = vector[strip * strip_rows + k] }
  line
}

pub inline fn set_line(edit vector: [F64], strip: Size, line: Line) {
  require (strip + 1) * strip_rows <= vector.size

  for k in 0..8 { vector[strip * strip_rows + k] = line[k] }
}

// Puts together a row's line in its own strip, where any entries in a later band are mirror images.
pub inline fn own_strip(lane: Size, direct: Line, mirrored: Line) -> Line {
  var line = [0.0; 8]
  for k in 0..8 {
    line[k] = if k / band_rows > lane / band_rows { mirrored[k] } else { direct[k] }
  }

  line
}

pub inline fn times(a: Line, b: Line) -> Line {
  var line = [0.0; 8]
  for k in 0..8 { line[k] = a[k] * b[k] }
  line
}

// The product is rounded before it's added.
pub inline fn plus_product(sum: Line, a: Line, b: Line) -> Line {
  var line = [0.0; 8]
  for k in 0..8 { line[k] = sum[k] + a[k] * b[k] }
  line
}
