import random

type Step = add_outer | write_row

// Whole numbers keep the arithmetic exact, in whatever order it's done.
fn small_numbers(size: Size, edit rng: random.Rng) -> List<F64> {
  List.filled_by(size, _ => F64(rng.between(-9, 9)))
}

test "the tiles agree with a plain square matrix" (steps: List<Step>, seed: Int) {
  var rng = random.new(seed)
  var matrix = Symmetric.zeros(1 + rng.below(20))
  size = matrix.size()
  var plain = List.filled(size, List.filled(size, 0.0)), out = List.filled(size, 0.0)
  for step in steps {
    vector = small_numbers(size, edit rng)
    match step {
      :add_outer => {
        matrix.add_outer(vector, -3.0)
        for i in 0..size {
          for j in 0..size { plain[i][j] -= 3.0 * vector[i] * vector[j] }
        }
      }
      :write_row => {
        row = rng.below(size)
        matrix.write_row(row, vector)
        plain[row] = vector
        for i in 0..size { plain[i][row] = vector[i] }
      }
    }

    for row in 0..size {
      matrix.read_row(row, edit out)
      expect out == plain[row]
    }
  }
}
