import ./kirchhoff
import ./samples

// Expects the round trip, and a letter for each digit of the number of ways to choose the gates.
fn check(gates: [Bool]) {
  count = gates.count(is_gate => is_gate)
  code = write(gates).finish()
  var decoder = Decoder.new(code)
  expect read(edit decoder, gates.size, count) == gates
  expect decoder.finish() succeeds

  floor = kirchhoff.log_ways_to_choose(gates.size, count) / F64(26).ln()
  expect floor - 1e-6 < F64(code.size) <= floor + 1.0 + 1e-6
}

test "every choice among a few places comes back, from a code of the least length" {
  places = each(4, 6, 10)
  for bits in 0..1 << places {
    check(List.filled_by(places, place => (bits >> place) & 1 == 1))
  }
}

test "scattered gates come back, from a code of the least length" (seed: Int) {
  check(samples.random_gates(garden.Garden { width: 300, height: 200 }, seed))
}

test "gates that are all at one end come back, from a code of the least length" {
  count = each(0, 1, 2, 5_000, 9_998, 9_999, 10_000)
  gates = List.filled_by(10_000, place => place < count)
  check(gates)
  check(gates.reversed())
}

test "worked by hand" {
  // One gate in the last of four places has the interval from 3/4, and 20/26 is the first inside.
  expect write([false, false, false, true]).finish() == [20]
  expect write([true, false, false, false]).finish() == [0]
}
