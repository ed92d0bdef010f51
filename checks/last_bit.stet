// Checks the probabilities to the last bit, at widths where the work is shared among cores.
// test/last-bit.sh builds and runs it.
//
// If it fails, the format has changed under existing gateposts. Mend the code, and not the digests.
import codec
import error
import sha256
import /src/blends { Blends }
import /src/garden { Garden, Length }
import /src/laplacian { InverseLaplacian }
import /src/maze { Maze }
import /src/nursery
import /src/plain

// A crew first shares the work at 184 cells wide. These gardens end on a half strip or a whole one,
// with spare slots or none, and the tall ones need both sweeps.
const compared: List<(Length, Length)> = [
  (183, 4),
  (184, 40),
  (187, 10),
  (188, 10),
  (191, 70),
  (300, 10),
  (500, 4),
]

// The plain version is too slow for these, so they have the digests of its probabilities.
const pinned: List<(Length, Length, Text)> = [
  (200, 400, "ce443af48263f7f34e86a9b435ee274d"),
  (300, 300, "6367659ced4398c9902a28b3e4fd2e31"),
  (37, 9000, "af03ddee34e6258ed30c9cf70541ba4d"),
]

// Takes the same steps as a Survey.
fn probabilities(maze: Maze) -> List<F64> {
  var inverse = InverseLaplacian.new(maze.garden), pending = Blends.suited_to(maze.garden)
  var found = List<F64>(), has_more = true
  while has_more {
    has_more = pending.advance(
      segment => for position in 2 * segment.start..2 * segment.end {
        wall = maze.garden.wall_at(position)
        probability = inverse.measure(wall, segment)
        inverse.decide(wall, probability, maze.is_open(wall))
        if not wall.is_outer() { found.push(probability) }
      }
    )
  }

  found
}

fn digest(values: [F64]) -> Text {
  var bits = List<u8>()
  for value in values { bits.put_le64(value.bits()) }
  codec.hex(sha256.sha256(bits)[..16])
}

fn check(maze: Maze, expected: Str) {
  found = digest(probabilities(maze))
  if found != expected {
    fail error.other("{maze.garden.width} by {maze.garden.height} gives {found}, not {expected}")
  }
}

fn main() {
  for (width, height) in compared {
    maze = nursery.grow(Garden { width, height }, 1)
    check(maze, digest(plain.probabilities(maze)))
  }

  for (width, height, expected) in pinned {
    check(nursery.grow(Garden { width, height }, 1), expected)
  }
}
