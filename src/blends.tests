import ./plain

fn check(garden: Garden, pacing: Pacing) {
  (slots, expected) = ((garden.width + 1).round_up(tiling.band_rows), plain.blends(garden))
  var found = List<plain.Blend>(), next_cell = 1
  var blends = Blends.new(garden, slots, pacing), has_more = true
  while has_more {
    has_more = blends.advance(segment => {
      expect segment.start == next_cell
      next_cell = segment.end
      for cell in segment.start..segment.end {
        weights = copy segment.weights_of(cell)[..slots]
        found.push(plain.Blend { weights, resistance: segment.resistance_of(cell) })
      }
    })
  }

  expect found == expected[1..]
}

test "the blends come in order and match the plain version's, however many segments there are" {
  spacing = each(2, 3)
  for height in 1..=3 * spacing.pow(3) {
    check(Garden { width: 2, height }, Pacing { laps: 1, spacing })
  }
}

type Width = Int where 1 <= it <= 20
type Few = Int where 2 <= it <= 5

test "the pacing makes no difference" (width: Width, height: Width, laps: Few, spacing: Few) {
  check(Garden { width, height }, Pacing { laps: laps - 1, spacing })
}

test "a small garden is one segment, and a large one has few snapshots" {
  expect Pacing.suited_to(Garden { width: 30, height: 30 }, 32).laps * 32 >= 900
  expect Pacing.suited_to(Garden { width: 300, height: 300 }, 304) == Pacing { laps: 1, spacing: 7 }
}
