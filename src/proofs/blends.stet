// A garden's blends as a function of the garden alone, whatever their caller does meanwhile. It
// replays the real code.
//
// To a proof, an optional result here is none just if the code that it replays wouldn't return.
part of blends

pub spec fn segment_with(garden: Garden, cell: Int) -> Segment? {
  opaque

  (try blends_at(garden, cell)).current
}

// The blends, by the time that their current segment has this cell.
spec fn blends_at(garden: Garden, cell: Int) -> Blends? {
  if cell <= 1 { return first_blends(garden) }
  before = try blends_at(garden, cell - 1)
  if cell < before.current.end { before } else { advanced(before) }
}

fn first_blends(garden: Garden) -> Blends? {
  slots = blocks.slots_for(garden.width)
  Blends.new(garden, slots, Pacing.suited_to(garden, slots))
}

fn advanced(take blends: Blends) -> Blends? {
  var round = blends.store.start_round(blends.index, blends.radix)
  round.run(blends.store, edit blends.next)
  blends.finish_round(round)
  blends
}

spec fn Blends.is_for(self, garden: Garden) -> Bool {
  @store.course.garden == garden
    and @index < @store.course.segment_count()
    and (@current.start, @current.end) == @store.course.cells_of(@index)
}

pub spec fn Blends.is_replayed(self, garden: Garden) -> Bool {
  opaque

  @is_for(garden) and identical(blends_at(garden, @current.start), self)
}

pub spec fn Segment.is_replayed(self, garden: Garden) -> Bool {
  opaque

  every cell in @start..@end { identical(segment_with(garden, cell), self) }
}

pub proof fn segment_is_replayed(now: Blends, garden: Garden) {
  spec segment = now.current

  require now.is_replayed(garden)

  claim segment.is_replayed(garden)
  claim 1 <= segment.start <= segment.end <= garden.cell_count()
  claim now.is_at_end() == (segment.end == garden.cell_count())

  prove every cell in segment.start..segment.end { identical(blends_at(garden, cell), now) }
}

pub proof fn advance_is_replayed(before: Blends, after: Blends, garden: Garden) {
  require before.is_replayed(garden), not before.is_at_end(), identical(advanced(before), after)
  claim after.is_replayed(garden) and after.current.start == before.current.end

  prove before.is_for(garden) and before.current.start < before.current.end
  prove after.is_for(garden) and after.current.start == before.current.end
  prove every cell in before.current.start..before.current.end {
    identical(blends_at(garden, cell), before)
  }
}
