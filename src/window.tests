import random
import ./plain

// A vector whose sums round differently if they're done in another order.
fn any_vector(slots: Slots, edit rng: random.Rng) -> List<F64> {
  List.filled_by(blocks.vector_size(slots), slot => if slot < slots { rng.float() } else { 0.0 })
}

test "the window agrees with a plain square matrix, to the last bit" (seed: Int) {
  var rng = random.new(seed)
  slots = band_rows * (1 + rng.below(7))
  var window = Window.zeros(slots), matrix = plain.Matrix.zeros(slots)
  var out = List.filled(blocks.vector_size(slots), 0.0)
  for _ in 0..6 {
    (written, values) = (rng.below(slots), any_vector(slots, edit rng))
    window.write_row(written, values)
    matrix.write_row(written, values[..slots])

    for _ in 0..rng.below(3) {
      (vector, scale) = (any_vector(slots, edit rng), rng.float() - 0.5)
      window.add_outer(vector, scale)
      matrix.add_outer(vector[..slots], scale)
    }

    for row in 0..slots {
      window.read_row(row, edit out)
      expect out[..slots] == matrix.rows[row]
    }

    weights = any_vector(slots, edit rng)
    window.multiply(weights, edit out)
    expect out[..slots] == matrix.multiply(weights[..slots])
    expect out[slots..].all(spare => spare == 0.0)
  }
}
