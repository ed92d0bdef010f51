// A garden's blends as a function of the garden alone, whatever their caller does meanwhile. It
// replays the real code.
//
// To a proof, an optional result here is none just if the code that it replays wouldn't return.
part of blends

pub spec fn segment_with(garden: Garden, cell: Int) -> Segment? {
  opaque

  (try blends_at(garden, cell)).current
}

// The blends, by the time that their current segment has this cell.
spec fn blends_at(garden: Garden, cell: Int) -> Blends? {
  if cell <= 1 { return first_blends(garden) }
  before = try blends_at(garden, cell - 1)
  if cell < before.current.end { before } else { advanced(before) }
}

fn first_blends(garden: Garden) -> Blends? {
  slots = tiling.slots_for(garden.width)
  Blends.new(garden, slots, Pacing.suited_to(garden, slots))
}

fn advanced(take blends: Blends) -> Blends? {
  if blends.is_at_end() { return none }
  var round = blends.store.start_round(blends.index, blends.spacing)
  round.run(blends.store, edit blends.next)
  blends.store.finish_round(round)
  blends.index += 1
  swap(edit blends.current, edit blends.next)
  blends
}

spec fn Blends.is_for(self, garden: Garden) -> Bool {
  @store.course.garden == garden
    and garden.width < tiling.max_slots
    and @store.course.slots == tiling.slots_for(garden.width)
    and @index < @store.course.segment_count()
    and (@current.start, @current.end) == @store.course.cells_of(@index)
}

pub spec fn Blends.is_replayed(self, garden: Garden) -> Bool {
  opaque

  @is_for(garden) and identical(blends_at(garden, @current.start), self)
}

pub spec fn Segment.is_replayed(self, garden: Garden) -> Bool {
  opaque

  every cell in @start..@end { identical(segment_with(garden, cell), self) }
}

pub spec fn Segment.suits(self, garden: Garden) -> Bool {
  garden.width < tiling.max_slots
    and @vector_size == tiling.vector_size(tiling.slots_for(garden.width))
}

pub proof fn segment_is_replayed(now: Blends, garden: Garden) {
  spec segment = now.current

  require now.is_replayed(garden)

  claim segment.is_replayed(garden) and segment.suits(garden)
  claim 1 <= segment.start <= segment.end <= garden.cell_count()
  claim now.is_at_end() == (segment.end == garden.cell_count())

  prove every cell in segment.start..segment.end { identical(blends_at(garden, cell), now) }
}

pub proof fn advance_is_replayed(before: Blends, after: Blends, garden: Garden) {
  require before.is_replayed(garden), not before.is_at_end(), identical(advanced(before), after)
  claim after.is_replayed(garden) and after.current.start == before.current.end

  prove before.is_for(garden) and before.current.start < before.current.end
  prove after.is_for(garden) and after.current.start == before.current.end
  prove every cell in before.current.start..before.current.end {
    identical(blends_at(garden, cell), before)
  }
}

// ### The sizes of the buffers

// Whether there's room in `buffer` for this segment's blends, or any later one's.
spec fn Course.has_room(self, buffer: Segment, segment: Int) -> Bool {
  buffer.vector_size == tiling.vector_size(@slots)
    and buffer.resistances.size
      >= min(@garden.cell_count() - segment * @segment_cells, @segment_cells)
}

spec fn Job.fits(self, course: Course) -> Bool {
  @segment < course.segment_count() and @conductances.slots == course.slots
}

spec fn Round.fits(self, course: Course) -> Bool {
  @recorder.fits(course) and every sweep in @sweeps { sweep.fits(course) }
}

// ### The snapshots

spec fn Store.is_ready(self, index: Int, spacing: Spacing) -> Bool {
  every n in 0..@course.segment_count() {
    if schedule.is_due(n, index, spacing) { @snapshots.has(n) }
  }
}

// The last segment starts from nothing, and any other from the snapshot after it.
spec fn Store.can_start(self, segment: Size) -> Bool {
  segment + 1 >= @course.segment_count() or @snapshots.has(segment + 1)
}

spec fn Store.can_run(self, job: Job) -> Bool {
  if job.needs_copy {
    job.segment + 1 < @course.segment_count() and @snapshots.has(job.segment + 1)
  } else {
    true
  }
}

spec fn Round.makes(self, snapshot: Int) -> Bool {
  any sweep in @sweeps { sweep.segment == snapshot }
}
