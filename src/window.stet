// The symmetric matrix that holds a window of the inverse Laplacian. Most of the time goes here.
//
// A cell needs a product of the matrix with a vector, and then up to two rank-one updates. The
// updates are put off until the next product, so that one pass over the matrix does all three.
// Until then, the three rows that a cell's walls need are kept up to date by themselves.
import ./tiling {
  Line, Slots, band_rows, line_at, plus_product, set_line, strip_rows, strip_start, times,
}

// A line holds two rows by four columns, since the format sums each row in four parts. A block is
// indexed by the pair of rows, and then by the band of columns.
type PairedBlock = [[Line; 2]; 4]

pub type Window { pub readonly slots: Slots, blocks: List<PairedBlock> }
  claim @blocks.size == strip_start(tiling.strip_count(@slots))

pub fn Window.zeros(slots: Slots) -> Window {
  claim result.slots == slots
  claim never panics

  Window { slots, blocks: List.filled(strip_start(tiling.strip_count(slots)), [[[0.0; 8]; 2]; 4]) }
}

// A rank-one update, which adds `vector[i] * scale * vector[j]` to each entry (i, j). With a scale
// of 0, it changes nothing.
pub data Update { vector: List<F64>, scale: F64 }

// A copy of one of the matrix's rows.
pub data Row { slot: Size, values: List<F64> }

pub spec fn Update.fits(self, slots: Slots) -> Bool { @vector.size == tiling.vector_size(slots) }

pub spec fn Row.fits(self, slots: Slots) -> Bool {
  @slot < slots and @values.size == tiling.vector_size(slots)
}

// The entries in later bands are mirror images, so their factors trade places.
pub simd fn Row.apply(edit self, update: Update) {
  proved require @slot < @values.size == update.vector.size, @values.size % strip_rows == 0
  claim @slot == old @slot and @values.size == old @values.size
  claim never panics

  edit values = @values[..]
  (vector, scale, strip) = (update.vector[..values.size], [update.scale; 8], @slot / strip_rows)
  own = [vector[@slot]; 8]
  direct = times(own, scale)
  for other in 0..strip {
    set_line(
      edit values,
      other,
      plus_product(line_at(values, other), direct, line_at(vector, other)),
    )
  }

  (before, across) = (line_at(values, strip), line_at(vector, strip))
  set_line(
    edit values,
    strip,
    tiling.own_strip(
      @slot % strip_rows,
      direct: plus_product(before, direct, across),
      mirrored: plus_product(before, times(across, scale), own),
    ),
  )

  for other in strip + 1..values.size / strip_rows {
    down = times(line_at(vector, other), scale)
    set_line(edit values, other, plus_product(line_at(values, other), down, own))
  }
}

// Applies the updates, and then sets `out` to the product of the matrix and the vector.
pub simd fn Window.multiply(edit self, updates: [Update; 2], vector: [F64], edit out: [F64]) {
  require vector.size == tiling.vector_size(@slots), out.size == vector.size
  proved require updates[0].fits(@slots), updates[1].fits(@slots)
  claim @slots == old @slots
  claim never panics

  whole_strips = @slots / strip_rows
  for strip in 0..whole_strips {
    multiply_strip(edit @blocks[strip_start(strip)..], strip, 4, updates, vector, edit out)
  }

  if @slots % strip_rows != 0 {
    multiply_strip(
      edit @blocks[strip_start(whole_strips)..],
      whole_strips,
      2,
      updates,
      vector,
      edit out,
    )
  }
}

// Replaces a row, and so the matching column too, and reads two others. The new row's diagonal
// entry is first set to `base` plus the row's dot product with `weights`.
//
// Each addition in that sum waits for the last, and the reads and writes fill the gaps.
pub simd fn Window.replace_row(
  edit self,
  edit row: Row,
  base: F64,
  weights: [F64],
  edit others: [Row; 2],
) {
  require row.slot < @slots, others.all(other => other.slot < @slots)
  proved require row.fits(@slots), others[0].fits(@slots), others[1].fits(@slots)
  proved require weights.size == tiling.vector_size(@slots)
  claim @slots == old @slots
  claim row.fits(@slots) and others[0].fits(@slots) and others[1].fits(@slots)
  claim never panics

  var diagonal = base
  for strip in 0..tiling.strip_count(@slots) {
    line = line_at(row.values, strip)
    for term in times(line_at(weights, strip), line) { diagonal += term }
    @write_line(row.slot, strip, line)
    for k in 0..2 {
      set_line(edit others[k].values, strip, @read_line(others[k].slot, strip))
    }
  }

  row.values[row.slot] = diagonal
  (strip, lane) = (row.slot / strip_rows, row.slot % strip_rows)
  entry(edit @blocks[strip_start(strip) + strip], lane, lane) = diagonal
  for edit other in others { other.values[row.slot] = row.values[other.slot] }
}

// A row's entries in one strip of columns.
inline fn Window.read_line(self, row: Size, columns: Size) -> Line {
  (strip, lane) = (row / strip_rows, row % strip_rows)
  var line = [0.0; 8]
  if columns > strip {
    block = @blocks[strip_start(columns) + strip]
    for k in 0..8 { line[k] = entry(block, k, lane) }
  } else if columns < strip or lane >= band_rows {
    block = @blocks[strip_start(strip) + columns]
    for k in 0..8 { line[k] = entry(block, lane, k) }
  } else {
    block = @blocks[strip_start(strip) + strip]
    for k in 0..8 {
      line[k] = if k < 4 { entry(block, lane, k) } else { entry(block, k, lane) }
    }
  }

  line
}

inline fn Window.write_line(edit self, row: Size, columns: Size, line: Line) {
  (strip, lane) = (row / strip_rows, row % strip_rows)
  if columns <= strip {
    edit block = @blocks[strip_start(strip) + columns]
    for k in 0..8 { entry(edit block, lane, k) = line[k] }
  }

  if columns >= strip {
    edit block = @blocks[strip_start(columns) + strip]
    for k in 0..8 { entry(edit block, k, lane) = line[k] }
  }
}

inline fn entry(block: PairedBlock, row: Size, column: Size) -> edit F64 {
  require row < strip_rows, column < strip_rows

  block[row / 2][column / 4][row % 2 * 4 + column % 4]
}

// Updates the first `pairs` pairs of rows in a strip, and adds their part to `product`.
inline fn multiply_strip(
  edit strip_blocks: [PairedBlock],
  strip: Size,
  pairs: Size,
  updates: [Update; 2],
  vector: [F64],
  edit product: [F64],
) {
  require pairs <= 4, strip < strip_blocks.size

  end = (strip + 1) * strip_rows
  (first, second, weights) = (updates[0].vector[..end], updates[1].vector[..end], vector[..end])
  edit out = product[..end]
  first_down = by_pairs(times(line_at(first, strip), [updates[0].scale; 8]))
  second_down = by_pairs(times(line_at(second, strip), [updates[1].scale; 8]))
  weights_down = by_pairs(line_at(weights, strip))

  // Each row's four sums start in its own band.
  var sums = [[0.0; 8]; 4]
  for pair in 0..pairs {
    edit line = strip_blocks[strip][pair][pair / 2]
    band = 2 * strip + pair / 2
    line = plus_product(line, first_down[pair], band_twice(first, band))
    line = plus_product(line, second_down[pair], band_twice(second, band))
    sums[pair] = times(line, band_twice(weights, band))
  }

  // A block below the diagonal also stands for its mirror image, which adds to an earlier strip.
  for column in 0..strip {
    var mirrored = line_at(out, column)
    for pair in 0..pairs {
      var terms = [[0.0; 8]; 2]
      for half in 0..2 {
        band = 2 * column + half
        var line = strip_blocks[column][pair][half]
        line = plus_product(line, first_down[pair], band_twice(first, band))
        line = plus_product(line, second_down[pair], band_twice(second, band))
        strip_blocks[column][pair][half] = line
        sums[pair] = plus_product(sums[pair], line, band_twice(weights, band))
        terms[half] = times(line, weights_down[pair])
      }

      for row in 0..2 {
        terms_of_row = row_of(terms[0], terms[1], row)
        for k in 0..8 { mirrored[k] += terms_of_row[k] }
      }
    }

    set_line(edit out, column, mirrored)
  }

  // That leaves the corner of the diagonal block, where its second band meets its first.
  var corner = [[0.0; 8]; 4]
  for pair in 2..pairs {
    edit line = strip_blocks[strip][pair][0]
    line = plus_product(line, first_down[pair], band_twice(first, 2 * strip))
    line = plus_product(line, second_down[pair], band_twice(second, 2 * strip))
    sums[pair] = plus_product(sums[pair], line, band_twice(weights, 2 * strip))
    corner[pair] = times(line, weights_down[pair])
  }

  var totals = add_neighbors(add_neighbors(sums[0], sums[1]), add_neighbors(sums[2], sums[3]))
  for pair in 2..pairs {
    for row in 0..2 {
      terms_of_row = row_of(corner[pair], [0.0; 8], row)
      for k in 0..8 { totals[k] += terms_of_row[k] }
    }
  }

  set_line(edit out, strip, totals)
}

// Spreads a value for each of a strip's rows over that row's four lanes.
inline fn by_pairs(values: Line) -> [Line; 4] {
  var lines = [[0.0; 8]; 4]
  for pair in 0..4 {
    for k in 0..8 { lines[pair][k] = values[2 * pair + k / 4] }
  }

  lines
}

// A band of the vector, once for each row of a pair.
inline fn band_twice(vector: [F64], band: Size) -> Line {
  require (band + 1) * band_rows <= vector.size

  var line = [0.0; 8]
  for k in 0..8 { line[k] = vector[band * band_rows + k % 4] }
  line
}

// One row of a pair, across two bands of columns.
inline fn row_of(left: Line, right: Line, row: Size) -> Line {
  require row < 2

  var line = [0.0; 8]
  for k in 0..8 {
    line[k] = if k < 4 { left[4 * row + k] } else { right[4 * row + k - 4] }
  }

  line
}

// Adds up sixteen numbers two by two.
inline fn add_neighbors(low: Line, high: Line) -> Line {
  var evens = [0.0; 8], odds = [0.0; 8]
  for k in 0..8 {
    evens[k] = if k < 4 { low[2 * k] } else { high[2 * k - 8] }
  }

  for k in 0..8 {
    odds[k] = if k < 4 { low[2 * k + 1] } else { high[2 * k - 7] }
  }

  for k in 0..8 { evens[k] += odds[k] }
  evens
}
