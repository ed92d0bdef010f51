import random
import ./plain

// A vector whose sums round differently if they're done in another order.
fn any_vector(slots: Slots, edit rng: random.Rng) -> List<F64> {
  List.filled_by(tiling.vector_size(slots), slot => if slot < slots { rng.float() } else { 0.0 })
}

fn any_update(slots: Slots, edit rng: random.Rng) -> Update {
  scale = if rng.chance(0.25) { 0.0 } else { rng.float() - 0.5 }
  Update { vector: any_vector(slots, edit rng), scale }
}

test "the window agrees with a plain square matrix, to the last bit" (seed: Int) {
  var rng = random.new(seed)
  slots = band_rows * (1 + rng.below(7))
  var window = Window.zeros(slots), matrix = plain.Matrix.zeros(slots)
  for _ in 0..8 {
    var row = Row { slot: rng.below(slots), values: any_vector(slots, edit rng) }
    var others = [Row { ..row, slot: rng.below(slots) }, Row { ..row, slot: rng.below(slots) }]
    (base, weights) = (rng.float(), any_vector(slots, edit rng))
    var values = copy row.values[..slots], diagonal = base
    for slot, value in values { diagonal += weights[slot] * value }
    values[row.slot] = diagonal
    matrix.write_row(row.slot, values)
    window.replace_row(edit row, base, weights, edit others)

    var copies = [row, others[0], others[1]]
    updates = [any_update(slots, edit rng), any_update(slots, edit rng)]
    for update in updates {
      if update.scale != 0.0 { matrix.add_outer(update.vector[..slots], update.scale) }
      for edit copied in copies {
        copied.apply(update)
        expect copied.values[..slots] == matrix.rows[copied.slot]
      }
    }

    var out = List.filled(tiling.vector_size(slots), 0.0)
    window.multiply(updates, weights, edit out)
    expect out[..slots] == matrix.multiply(weights[..slots])
    expect out[slots..].all(spare => spare == 0.0)
  }
}
