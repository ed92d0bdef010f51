// A symmetric matrix, for the conductances among cells.
//
// Only the lower triangle is stored, as 4 by 4 tiles, one band of four rows after another. That
// halves the work and leaves no ragged ends for the vector loops. A tile on the diagonal is stored
// whole.
//
// The order of the floating-point operations here is part of the inscription format. Regrouping a
// sum or fusing a multiplication can change what a carved inscription decodes to.

const lanes = 4

type Quad = [F64; lanes]
type Tile = [Quad; lanes]

pub type Symmetric { bands: Size, tiles: List<Tile> }

// The size is rounded up to a whole number of tiles.
pub fn Symmetric.zeros(min_size: Size) -> Symmetric {
  bands = min_size.ceil_div(lanes)
  Symmetric { bands, tiles: List.filled(band_start(bands), [[0.0; lanes]; lanes]) }
}

pub fn Symmetric.size(self) -> Size { @bands * lanes }

fn band_start(band: Size) -> Size { band * (band + 1) / 2 }

pub fn Symmetric.read_row(self, row: Size, edit out: [F64]) {
  require row < @size(), out.size == @size()

  (band, lane) = (row / lanes, row % lanes)
  for other in 0..=band {
    out[other * lanes..][..lanes].copy_from(@tiles[band_start(band) + other][lane])
  }

  for other in band + 1..@bands {
    for k, quad in @tiles[band_start(other) + band] { out[other * lanes + k] = quad[lane] }
  }
}

// Replaces a row, and so the matching column too.
pub fn Symmetric.write_row(edit self, row: Size, values: [F64]) {
  require row < @size(), values.size == @size()

  (band, lane) = (row / lanes, row % lanes)
  for other in 0..=band {
    @tiles[band_start(band) + other][lane] = quad_at(values, other)
  }

  for other in band..@bands {
    edit tile = @tiles[band_start(other) + band]
    for k in 0..lanes { tile[k][lane] = values[other * lanes + k] }
  }
}

// The rank-one update: adds `scale * vector[i] * vector[j]` to each entry (i, j).
pub simd fn Symmetric.add_outer(edit self, vector: [F64], scale: F64) {
  require vector.size == @size()

  for band in 0..@bands {
    var scaled = quad_at(vector, band)
    for k in 0..lanes { scaled[k] *= scale }
    for column, edit tile in @tiles[band_start(band)..][..band + 1] {
      across = quad_at(vector, column)
      for row in 0..lanes {
        for k in 0..lanes { tile[row][k] += scaled[row] * across[k] }
      }
    }
  }
}

inline fn quad_at(vector: [F64], band: Size) -> Quad {
  require (band + 1) * lanes <= vector.size

  var quad = [0.0; lanes]
  for k in 0..lanes { quad[k] = vector[band * lanes + k] }
  quad
}
