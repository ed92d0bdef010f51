// The symmetric matrix that holds a window of the inverse Laplacian. Most of the time goes here.
//
// A cell needs a product of the matrix with a vector, and then up to two rank-one updates. The
// updates are put off until the next product, so that one pass over the matrix does all three.
import ./blocks {
  Line, Slots, band_rows, line_at, plus_product, set_line, strip_rows, strip_start, times,
}

// A line holds two rows by four columns, since the format sums each row in four parts. A block is
// indexed by the pair of rows, and then by the band of columns.
type Block = [[Line; 2]; 4]

// Adds `down[i] * across[j]` to each entry (i, j).
type Update { down: List<F64>, across: List<F64> }

// Only the first `pending` updates count.
pub type Window { slots: Slots, blocks: List<Block>, updates: [Update; 2], pending: Size }
  where pending <= 2

pub fn Window.zeros(slots: Slots) -> Window {
  zeros = List.filled(blocks.vector_size(slots), 0.0)
  Window {
    slots,
    blocks: List.filled(strip_start(blocks.strip_count(slots)), [[[0.0; 8]; 2]; 4]),
    updates: [Update { down: zeros, across: zeros }, Update { down: zeros, across: zeros }],
    pending: 0,
  }
}

inline fn entry(block: Block, row: Size, column: Size) -> edit F64 {
  require row < strip_rows, column < strip_rows

  block[row / 2][column / 4][row % 2 * 4 + column % 4]
}

pub simd fn Window.read_row(self, row: Size, edit out: [F64]) {
  require row < @slots, out.size == blocks.vector_size(@slots)

  (strip, lane) = (row / strip_rows, row % strip_rows)
  for other, block in @blocks[strip_start(strip)..][..strip + 1] {
    edit values = out[other * strip_rows..][..strip_rows]
    for k in 0..8 { values[k] = entry(block, lane, k) }
  }

  if lane < band_rows {
    diagonal = @blocks[strip_start(strip) + strip]
    for k in 4..8 { out[strip * strip_rows + k] = entry(diagonal, k, lane) }
  }

  for other in strip + 1..out.size / strip_rows {
    block = @blocks[strip_start(other) + strip]
    edit values = out[other * strip_rows..][..strip_rows]
    for k in 0..8 { values[k] = entry(block, k, lane) }
  }

  for update in @updates[..@pending] {
    blocks.update_row(edit out, row, update.down, update.across)
  }
}

// Replaces a row, and so the matching column too. It has to follow a product directly.
pub simd fn Window.write_row(edit self, row: Size, values: [F64]) {
  require @pending == 0, row < @slots, values.size == blocks.vector_size(@slots)

  (strip, lane) = (row / strip_rows, row % strip_rows)
  for other, edit block in @blocks[strip_start(strip)..][..strip + 1] {
    line = values[other * strip_rows..][..strip_rows]
    for k in 0..8 { entry(edit block, lane, k) = line[k] }
  }

  for other in strip..values.size / strip_rows {
    edit block = @blocks[strip_start(other) + strip]
    line = values[other * strip_rows..][..strip_rows]
    for k in 0..8 { entry(edit block, k, lane) = line[k] }
  }
}

// The rank-one update: adds `scale * vector[i] * vector[j]` to each entry (i, j). At most two can
// come between one product and the next.
pub simd fn Window.add_outer(edit self, vector: [F64], scale: F64) {
  require @pending < 2, vector.size == blocks.vector_size(@slots)

  edit update = @updates[@pending]
  edit down = update.down[..vector.size]
  edit across = update.across[..vector.size]
  for i, value in vector { (down[i], across[i]) = (value * scale, value) }
  @pending += 1
}

// Sets `out` to the product of the matrix and the vector.
pub simd fn Window.multiply(edit self, vector: [F64], edit out: [F64]) {
  require vector.size == blocks.vector_size(@slots), out.size == vector.size

  // Adding zeros changes nothing.
  for edit update in @updates[@pending..] { update.down.fill(0.0) }
  @pending = 0

  whole_strips = @slots / strip_rows
  for strip in 0..whole_strips {
    sweep(edit @blocks[strip_start(strip)..], strip, 4, @updates, vector, edit out)
  }

  if @slots % strip_rows != 0 {
    sweep(edit @blocks[strip_start(whole_strips)..], whole_strips, 2, @updates, vector, edit out)
  }
}

// Updates the first `pairs` pairs of rows in a strip, and adds their part of the product to `out`.
inline fn sweep(
  edit strip_blocks: [Block],
  strip: Size,
  pairs: Size,
  updates: [Update; 2],
  vector: [F64],
  edit product: [F64],
) {
  require pairs <= 4, strip < strip_blocks.size

  end = (strip + 1) * strip_rows
  (first, second, weights) = (updates[0].across[..end], updates[1].across[..end], vector[..end])
  edit out = product[..end]
  first_down = by_pairs(line_at(updates[0].down, strip))
  second_down = by_pairs(line_at(updates[1].down, strip))
  weights_down = by_pairs(line_at(weights, strip))

  // Each row's four sums start in its own band.
  var sums = [[0.0; 8]; 4]
  for pair in 0..pairs {
    edit line = strip_blocks[strip][pair][pair / 2]
    band = 2 * strip + pair / 2
    line = plus_product(line, first_down[pair], band_twice(first, band))
    line = plus_product(line, second_down[pair], band_twice(second, band))
    sums[pair] = times(line, band_twice(weights, band))
  }

  // A block below the diagonal also stands for its mirror image, which adds to an earlier strip.
  for column in 0..strip {
    var mirrored = line_at(out, column)
    for pair in 0..pairs {
      var terms = [[0.0; 8]; 2]
      for half in 0..2 {
        band = 2 * column + half
        var line = strip_blocks[column][pair][half]
        line = plus_product(line, first_down[pair], band_twice(first, band))
        line = plus_product(line, second_down[pair], band_twice(second, band))
        strip_blocks[column][pair][half] = line
        sums[pair] = plus_product(sums[pair], line, band_twice(weights, band))
        terms[half] = times(line, weights_down[pair])
      }

      for row in 0..2 {
        terms_of_row = row_of(terms[0], terms[1], row)
        for k in 0..8 { mirrored[k] += terms_of_row[k] }
      }
    }

    set_line(edit out, column, mirrored)
  }

  // That leaves the corner of the diagonal block, where its second band meets its first.
  var corner = [[0.0; 8]; 4]
  for pair in 2..pairs {
    edit line = strip_blocks[strip][pair][0]
    line = plus_product(line, first_down[pair], band_twice(first, 2 * strip))
    line = plus_product(line, second_down[pair], band_twice(second, 2 * strip))
    sums[pair] = plus_product(sums[pair], line, band_twice(weights, 2 * strip))
    corner[pair] = times(line, weights_down[pair])
  }

  var totals = add_neighbors(add_neighbors(sums[0], sums[1]), add_neighbors(sums[2], sums[3]))
  for pair in 2..pairs {
    for row in 0..2 {
      terms_of_row = row_of(corner[pair], [0.0; 8], row)
      for k in 0..8 { totals[k] += terms_of_row[k] }
    }
  }

  set_line(edit out, strip, totals)
}

// Spreads a value for each of a strip's rows over that row's four lanes.
inline fn by_pairs(values: Line) -> [Line; 4] {
  var lines = [[0.0; 8]; 4]
  for pair in 0..4 {
    for k in 0..8 { lines[pair][k] = values[2 * pair + k / 4] }
  }

  lines
}

// A band of the vector, once for each row of a pair.
inline fn band_twice(vector: [F64], band: Size) -> Line {
  require (band + 1) * band_rows <= vector.size

  var line = [0.0; 8]
  for k in 0..8 { line[k] = vector[band * band_rows + k % 4] }
  line
}

// One row of a pair, across two bands of columns.
inline fn row_of(left: Line, right: Line, row: Size) -> Line {
  require row < 2

  var line = [0.0; 8]
  for k in 0..8 {
    line[k] = if k < 4 { left[4 * row + k] } else { right[4 * row + k - 4] }
  }

  line
}

// Adds up sixteen numbers two by two.
inline fn add_neighbors(low: Line, high: Line) -> Line {
  var evens = [0.0; 8], odds = [0.0; 8]
  for k in 0..8 {
    evens[k] = if k < 4 { low[2 * k] } else { high[2 * k - 8] }
  }

  for k in 0..8 {
    odds[k] = if k < 4 { low[2 * k + 1] } else { high[2 * k - 7] }
  }

  for k in 0..8 { evens[k] += odds[k] }
  evens
}
