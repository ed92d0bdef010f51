import ./garden { Border, Wall }
import ./gate_names
import ./kirchhoff
import ./nursery
import ./plan
import ./samples { SmallLength }

// Expects the round trip, and a code with one letter for each digit of the number of mazes.
fn check(maze: Maze) {
  inscription = encode(maze)
  expect decode(inscription) == maze

  ways =
    kirchhoff.log_ways_to_choose(2 * (maze.garden.width + maze.garden.height), maze.gate_count())
  floor = (kirchhoff.log_maze_count(maze.garden) + ways) / F64(26).ln()
  letters = F64(inscription.size - header.write(header_of(maze)).size)
  expect floor - 1e-6 < letters <= floor + 1.0 + 1e-6
}

test "every small maze comes back, from an inscription of the least length" {
  for maze in samples.all_mazes(Garden { width: each(1..=3), height: each(1..=3) }) { check(maze) }
}

test "a grown maze comes back, from an inscription of the least length" (
  width: SmallLength,
  height: SmallLength,
  seed: Int,
) {
  check(nursery.grow(Garden { width, height }, seed))
}

test "a tiny maze with any gates at all comes back, from an inscription of the least length" {
  garden = Garden { width: each(1..=2), height: each(1..=3) }
  for maze in samples.all_mazes(garden) {
    for bits in 0..1 << garden.place_count() {
      check(maze.with_gates(List.filled_by(garden.place_count(), at => (bits >> at) & 1 == 1)))
    }
  }
}

test "a grown maze with gates comes back, from an inscription of the least length" (
  width: SmallLength,
  height: SmallLength,
  seed: Int,
) {
  garden = Garden { width, height }
  check(nursery.grow(garden, seed).with_gates(samples.random_gates(garden, seed)))
}

test "two gates add at most five letters to a 30 by 30 maze's 310" {
  maze = nursery.grow(Garden { width: 30, height: 30 }, 1)
  expect encode(maze).size == 310
  expect encode(samples.with_gates_at(maze, [(each(Border.all), 0), (each(Border.all), 29)])).size
    <= 315
}

// Long hedges and long corridors give the most lopsided probabilities.
type Pattern = comb | upturned_comb | serpentine | rings

fn is_open_in(pattern: Pattern, garden: Garden, wall: Wall) -> Bool {
  is_north = wall.side == :north
  match pattern {
    :comb => is_north or wall.y == 0
    :upturned_comb => is_north or wall.y == garden.height - 1
    :serpentine => not is_north or wall.x == wall.y % 2 * (garden.width - 1)
    :rings => {
      // Each ring is cut, and joined to the one outside it, at its north-west corner.
      ring = ring_of(garden, wall.x, wall.y)
      other = ring_of(garden, wall.x - Int(not is_north), wall.y - Int(is_north))
      if is_north and wall.x == ring and wall.y <= ring + 1 {
        wall.y == ring
      } else {
        ring == other
      }
    }
  }
}

fn ring_of(garden: Garden, x: Int, y: Int) -> Int {
  min(min(x, garden.width - 1 - x), min(y, garden.height - 1 - y))
}

test "a formal maze comes back, from an inscription of the least length" {
  // Rings only make a maze in a square.
  pattern = each(Pattern.all)
  (width, height) = if pattern == :rings { (30, 30) } else { each((30, 30), (4, 200)) }
  garden = Garden { width, height }
  maze = Maze.build(garden, wall => is_open_in(pattern, garden, wall))
  check(maze)
  check(maze.transposed())
}

test "of all the short codes for a 3 by 3 garden, just its 192 mazes' own are accepted" {
  endings = [""] + List.filled_by(26, i => alphabet.spell([u8(i)]))
  var accepted = Set<Text>()
  for first in endings {
    for second in endings {
      for third in ["", "A", "Z"] {
        inscription = "CC{first}{second}{third}"
        maze = decode(inscription) catch _ { continue }
        expect encode(maze) == inscription
        accepted.add(inscription)
      }
    }
  }

  expect accepted.size == 192
}

test "of all the short inscriptions that start with ABA, just the mazes' own are accepted" {
  endings = [""] + List.filled_by(26, i => alphabet.spell([u8(i)]))
  var accepted = Set<Text>()
  for count in endings {
    for first in endings {
      for second in ["", "A", "Z"] {
        inscription = "ABA{count}{first}{second}"
        maze = decode(inscription) catch _ { continue }
        expect encode(maze) == inscription
        accepted.add(inscription)
      }
    }
  }

  // The 1 by 2 corridor has no gates, and the 2 by 1 has any but none of its six.
  expect accepted.size == 1 + 63
}

// Elsewhere a lost or extra letter can go unnoticed, as NOTES.md says.
test "a 7 by 5 code with a letter lost, added or changed is refused, or spells its own maze" (
  seed: Int,
  position: u8,
  letter: Letter,
) {
  inscription = encode(nursery.grow(Garden { width: 7, height: 5 }, seed))
  at = 2 + Int(position) % (inscription.size - 2)
  (before, stray) = (inscription[..at], alphabet.spell([letter]))
  expect decode("{before}{inscription[at + 1..]}") fails :too_short
  expect decode("{before}{stray}{inscription[at..]}") fails :too_long

  changed = "{before}{stray}{inscription[at + 1..]}"
  maze = decode(changed) catch :miscopied { return }
  expect encode(maze) == changed
}

test "nothing but the right letters decode to a maze" (seed: Int) {
  maze = nursery.grow(Garden { width: 4, height: 5 }, seed)
  inscription = encode(maze)
  expect decodes_to(inscription, maze)
  expect not decodes_to("{inscription}A", maze)
  for at in 0..inscription.size {
    other = if inscription[at] == 'B' { "C" } else { "B" }
    expect not decodes_to("{inscription[..at]}{other}{inscription[at + 1..]}", maze)
  }
}

// A code is longer than the logarithm, so this shows that encode's check of its length has room.
test "no garden has so few mazes that its codes would be refused as too short" {
  width = each(1, 2, 3, 7, 30, 300)
  for height in [1, 2, 3, 6, 11, 30, 300, 1000] {
    garden = Garden { width, height }
    expect F64(min_letters(garden)) <= 0.6 * kirchhoff.log_maze_count(garden) / F64(26).ln() + 1e-9
  }
}

fn spelled_header(garden: Garden, gate_count: Size) -> Text {
  alphabet.spell(header.write(Header { garden, gate_count }))
}

test "a vast garden with a short code is refused at once" {
  vast = spelled_header(Garden { width: 2_000, height: 2_000 }, each(0, 2))
  expect decode("{vast}HEDGE") fails :too_short
}

test "a vast corridor with the wrong code is refused at once" {
  (width, height) = each((1, 4_000_000), (4_000_000, 1))
  vast = spelled_header(Garden { width, height }, 0)
  expect decode(vast) fails :too_short
  expect decode("{vast}B") fails :miscopied

  // After a width of 1, these letters make a gated header, for 4,000,000 by 8.
  reason: Illegible = if width == 1 { :too_large } else { :too_long }
  expect decode("{vast}HEDGE") fails reason
  expect decode(spelled_header(Garden { width, height }, 8_000_002) + "HEDGE") fails :too_long
}

const carved_plan: [u8] = embed "../test/carved/thirty.plan"
const carved_inscription: [u8] = embed "../test/carved/thirty.inscription"

// If this fails, the format has changed under existing gateposts. Mend the code, and not the files.
test "an inscription that's already carved keeps its meaning" {
  expect decode(carved_inscription) == plan.read(carved_plan)
}

// If this fails, mend the code, and not the cases. Each has the inscription of its walls alone too.
test "a gated inscription that's already carved keeps its meaning" {
  (inscription, walls, names) = each(
    ("AAADA", "AAA", "N1,E1,S1,W1"),
    ("AACAE", "ACA", "S1"),
    ("ACABAA", "CAA", "W1,E1"),
    ("AFDBPKPVNYSW", "FDPNRJYP", "N1,E4"),
    ("ADFDDUFVPERLX", "DFZSLBTH", "N1,S4,W2,E6"),
    ("AEECIUHOTAKPW", "EEZRTXUKD", "N3,S3,W1"),
    ("ANABNAMOOGPVUEVPCP", "NABQGVCZM", "N1,N2,N3,N4,N5,N6,N7,N8,S2,S4,S6,S14,W2,E1"),
  )
  ungated = decode(walls)
  maze = ungated.with_gates(gate_names.read(ungated.garden, names))
  expect decode(inscription) == maze and encode(maze) == inscription
}
