// The probabilities as a function of the answers so far. It replays the real code, so it says
// nothing of what they are, but only that two walks with the same answers meet the same ones, to
// the last bit.
//
// To a proof, an optional result here is none just if the code that it replays wouldn't return.
part of laplacian

// The next wall's probability of being open.
pub spec fn probability_after(decided: Layout) -> F64 {
  opaque

  inverse = inverse_after(decided) else return 0.0
  (_, probability) = measured_after(decided, inverse) else return 0.0
  probability
}

spec fn inverse_after(decided: Layout) -> InverseLaplacian? {
  decreases decided.openings.size

  position = decided.openings.size - 1
  if position < 2 { return first_inverse(decided.garden) }
  before = decided.first(position)
  (inverse, probability) = try measured_after(before, try inverse_after(before))
  answered(inverse, try next_wall(before), probability, decided.openings[position])
}

spec fn measured_after(decided: Layout, inverse: InverseLaplacian) -> (InverseLaplacian, F64)? {
  measured(
    inverse,
    try next_wall(decided),
    try blends.segment_with(decided.garden, decided.openings.size / 2),
  )
}

spec fn next_wall(decided: Layout) -> Wall? {
  position = decided.openings.size
  if position < 2 * decided.garden.cell_count() { decided.garden.wall_at(position) } else { none }
}

fn first_inverse(garden: Garden) -> InverseLaplacian? { InverseLaplacian.new(garden) }

fn measured(
  take inverse: InverseLaplacian,
  wall: Wall,
  segment: Segment,
) -> (InverseLaplacian, F64)? {
  probability = inverse.measure(wall, segment)
  (inverse, probability)
}

fn answered(
  take inverse: InverseLaplacian,
  wall: Wall,
  probability: F64,
  is_open: Bool,
) -> InverseLaplacian? {
  inverse.decide(wall, probability, is_open)
  inverse
}

pub spec fn InverseLaplacian.is_replayed(self, decided: Layout) -> Bool {
  opaque

  decided.openings.size >= 2 and identical(inverse_after(decided), self)
}

// `before` is measured, which leaves `between`, and deciding the wall then leaves `after`.
pub proof fn step_is_replayed(
  decided: Layout,
  wall: Wall,
  segment: Segment,
  probability: F64,
  is_open: Bool,
  before: InverseLaplacian,
  between: InverseLaplacian,
  after: InverseLaplacian,
) {
  require before.is_replayed(decided), decided.is_at(wall), segment.is_replayed(decided.garden)
  require 2 * segment.start <= decided.openings.size < 2 * segment.end
  require identical(measured(before, wall, segment), (between, probability))
  require identical(answered(between, wall, probability, is_open), after)
  claim identical(probability, probability_after(decided))
  claim after.is_replayed(decided.then(is_open))

  prove next_wall(decided) == wall
  prove decided.then(is_open).first(decided.openings.size) == decided
}
