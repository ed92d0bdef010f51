import ./plain

type Width = Int where 1 <= it <= 27
type Height = Int where 1 <= it <= 4

test "panels match the plain version to the last bit, wherever the work is cut" (
  width: Width,
  height: Height,
  position: u8,
) {
  garden = Garden { width, height }
  (slots, expected) = ((width + 1).round_up(band_rows), plain.blends(garden))
  cut = 1 + Int(position) % garden.cell_count()
  var conductances = Conductances.zeros(slots), rest = garden.cell_count()
  var weights = List.filled(tiling.vector_size(slots), 0.0)
  for (start, end) in [(cut, garden.cell_count()), (1, cut)] {
    conductances.eliminate(garden, start, end, panel => {
      for lane in reverse panel.run.first_lane..panel.run.end_lane {
        rest -= 1
        panel.read_weights(lane, edit weights)
        expect weights[..slots] == expected[rest].weights
        expect weights[slots..].all(spare => spare == 0.0)
        expect panel.resistances[lane] == expected[rest].resistance
      }
    })
  }

  expect rest == 1
}

type CrewWidth = Int where 8 <= it <= 60

test "a crew's snapshots are those of one core, to the last bit" (
  width: CrewWidth,
  height: Height,
  picks: u8,
) {
  (garden, slots) = (Garden { width, height }, (width + 1).round_up(band_rows))
  var stops = List<Size>()
  for lap in reverse 1..garden.cell_count().ceil_div(slots) {
    if (Int(picks) >> lap) & 1 == 0 { stops.push(lap * slots) }
  }

  by_crew = take_snapshots_with_crew(garden, slots, stops)
  expect by_crew == take_snapshots_alone(garden, slots, stops)
  expect by_crew.size == stops.size
  for i, stop in stops {
    var expected = Conductances.zeros(slots)
    expected.eliminate(garden, stop, garden.cell_count(), _ => {})
    expect by_crew[i] == expected
  }
}
