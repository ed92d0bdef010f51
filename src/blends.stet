// How each cell is tied to the earlier ones, directly or through later ones.
//
// Elimination finds these blends from the last cell back, but they're needed from the first cell
// on, and keeping them all would take `8 * width` bytes a cell. So the cells are cut into segments,
// and a first pass keeps only a few snapshots of the conductances. While the caller works through
// one segment, other cores each eliminate a segment again:
// - The recorder goes from a snapshot to the blends of the caller's next segment.
// - Ahead of it, two sweeps fill in the gaps between snapshots. The far one leaves a snapshot every
//   `spacing` segments, and the near one leaves one at every segment.
//
// About `3 * spacing` snapshots are alive at once, which is enough for `spacing^3` segments.
part proofs/blends

import parallel
import ./elimination { Conductances }
import ./garden { Garden }
import ./schedule { Spacing }
import ./tiling { Slots }

// Less memory than this isn't worth saving, so it's the least that a segment's blends take, and the
// least that's spent on each level of snapshots.
const small_bytes = 256 * 1024

// How the work is cut up, which makes no difference to the blends. A segment is `laps` trips around
// the slots.
pub data Pacing { laps: Size where 1 <= it <= small_bytes, spacing: Spacing }

pub fn Pacing.suited_to(garden: Garden, slots: Slots) -> Pacing {
  claim never panics

  lap_bytes = 8 * slots * tiling.vector_size(slots)
  laps = small_bytes.ceil_div(lap_bytes)
  segments = garden.cell_count().ceil_div(laps * slots)

  // A snapshot is about half the size of a lap's blends.
  var spacing = max(2, 2 * small_bytes / lap_bytes)
  while spacing.pow(3) < segments {
    invariant 2 <= spacing <= 2048

    spacing += 1
  }

  Pacing { laps, spacing }
}

// The blends of the cells from `start` up to `end`.
pub type Segment {
  pub readonly start: Size,
  pub readonly end: Size,
  pub readonly vector_size: Size,
  weights: List<F64>,
  resistances: List<F64>,
}
  claim @end - @start <= @resistances.size and @weights.size == @resistances.size * @vector_size

// Each slot's share of a cell's tie to the earlier cells.
pub fn Segment.weights_of(self, cell: Size) -> [F64] {
  require @start <= cell < @end
  claim result.size == @vector_size
  claim never panics

  @weights[(cell - @start) * @vector_size..][..@vector_size]
}

// The resistance of that whole tie.
pub fn Segment.resistance_of(self, cell: Size) -> F64 {
  require @start <= cell < @end

  @resistances[cell - @start]
}

// The blends of every cell but the first, which is grounded, a segment at a time. `current` is
// segment `index`, and `next` is room for the one after it.
pub type Blends {
  store: Store,
  spacing: Spacing,
  index: Size,
  pub readonly current: Segment,
  next: Segment,
}
  claim @store.course.has_room(@current, @index + 1) and @store.course.has_room(@next, @index + 1)
  claim @store.is_ready(@index, @spacing)

pub fn Blends.suited_to(garden: Garden) -> Blends {
  require garden.width < tiling.max_slots
  claim result.is_replayed(garden) and result.current.start == 1
  claim never panics

  slots = tiling.slots_for(garden.width)
  Blends.new(garden, slots, Pacing.suited_to(garden, slots))
}

fn Blends.new(garden: Garden, slots: Slots, pacing: Pacing) -> Blends {
  require garden.width < tiling.max_slots, slots == tiling.slots_for(garden.width)
  claim result.is_for(garden) and result.index == 0
  claim never panics

  prove every n: Size {
    if schedule.is_due(n, 0, pacing.spacing) {
      n >= 2 and schedule.is_kept_at_first(n, pacing.spacing)
    }
  } by {
    schedule.first_pass_keeps_enough(n, pacing.spacing)
  }

  course = Course { garden, slots, segment_cells: pacing.laps * slots }
  var store = Store { course, snapshots: first_pass(course, pacing.spacing), spares: [] }
  var recorder = store.job_from_snapshot(0), current = course.blank_segment(0)
  course.record(0, edit recorder.conductances, edit current)
  store.recycle(take recorder.conductances)
  Blends { store, spacing: pacing.spacing, index: 0, current, next: course.blank_segment(1) }
}

// Shows `visit` the current segment, while other cores work out the next. Returns false if there's
// no next one.
pub inline fn Blends.advance(edit self, visit: nonblocking fn(Segment)) -> Bool {
  if @is_at_end() {
    visit(@current)
    return false
  }

  var round = @store.start_round(@index, @spacing)
  _ = parallel.both_complete(() => visit(@current), () => round.run(@store, edit @next))
  @store.finish_round(round)
  @index += 1
  swap(edit @current, edit @next)
  true
}

pub fn Blends.is_at_end(self) -> Bool { @index + 1 >= @store.course.segment_count() }

// What the other cores do while the caller has one segment.
type Round { recorder: Job, sweeps: List<Job> }

fn Store.start_round(edit self, index: Size, spacing: Spacing) -> Round {
  proved require index + 1 < @course.segment_count(), @is_ready(index, spacing)
  claim every sweep in result.sweeps { @can_run(sweep) }
  claim every n in 0..@course.segment_count() {
    if schedule.is_due(n, index + 1, spacing) { @snapshots.has(n) or result.makes(n) }
  }

  claim result.recorder.segment == index + 1 and @course == old @course and result.fits(@course)
  claim never panics

  proof schedule.jobs_have_snapshots(index, spacing)
  prove every n: Size { schedule.is_supplied(n, index, spacing) } by {
    schedule.round_keeps_enough(n, index, spacing)
  }

  var sweeps = List<Job>()
  if take @start_sweep(index, 1, spacing) is some(near) { sweeps.push(near) }
  if take @start_sweep(index, spacing, spacing) is some(far) { sweeps.push(far) }
  Round { recorder: @job_from_snapshot(index + 1), sweeps }
}

fn Round.run(edit self, store: Store, edit next: Segment) {
  proved require @fits(store.course), store.course.has_room(next, @recorder.segment)
  proved require every sweep in @sweeps { store.can_run(sweep) }
  claim every n: Size {
    if (old self).makes(n) { @makes(n) }
  }

  claim (next.start, next.end) == store.course.cells_of(old @recorder.segment)
  claim @fits(store.course) and store.course.has_room(next, old @recorder.segment)
  claim never panics

  _ = parallel.both_complete(
    () => store.course.record(@recorder.segment, edit @recorder.conductances, edit next),
    () => run_sweeps(edit @sweeps, store),
  )
}

fn run_sweeps(edit sweeps: [Job], store: Store) {
  proved require every sweep in sweeps { sweep.fits(store.course) and store.can_run(sweep) }
  claim every i, sweep in sweeps {
    sweep.fits(store.course) and sweep.segment == (old sweeps)[i].segment
  }

  claim never panics

  sweeps.parallel_each((_, edit sweep) => sweep.run(store))
}

fn Store.finish_round(edit self, take round: Round) {
  proved require round.fits(@course)
  claim every n: Size {
    if (old @snapshots).has(n) or (old round).makes(n) { @snapshots.has(n) }
  }

  claim @course == old @course
  claim never panics

  @recycle(take round.recorder.conductances)
  for sweep in take round.sweeps { @snapshots[sweep.segment] = sweep.conductances }
}

// Snapshot `n` has the conductances once segment `n` and those after it have been eliminated.
type Snapshots = Map<Size, Conductances>

// Eliminates every segment but the first. It keeps the snapshots that the sweeps start from, and
// the ones that are needed before the sweeps could make them.
fn first_pass(course: Course, spacing: Spacing) -> Snapshots {
  claim every _, snapshot in result { snapshot.slots == course.slots }
  claim every n in 1..course.segment_count() {
    if schedule.is_kept_at_first(n, spacing) { result.has(n) }
  }

  claim never panics

  var kept = List<Size>()
  for segment in reverse 1..course.segment_count() {
    invariant every n in kept { segment <= kept[kept.size - 1] <= n < course.segment_count() }
    invariant every n in max(segment, 1)..course.segment_count() {
      if schedule.is_kept_at_first(n, spacing) { kept.has(n) }
    }

    if schedule.is_kept_at_first(segment, spacing) { kept.push(segment) }
  }

  stops = kept.map(segment => course.cells_of(segment).0)
  var snapshots = Snapshots()
  for at, snapshot in take elimination.take_snapshots(course.garden, course.slots, stops) {
    invariant every n in kept[..at] { snapshots.has(n) }

    snapshots[kept[at]] = snapshot
  }

  snapshots
}

const sweep_count = 2

// Large buffers are all made on the caller's thread and used again, since each thread's heap would
// hold on to what it had freed.
type Store { course: Course, snapshots: Snapshots, spares: List<Conductances> }
  claim every _, snapshot in @snapshots { snapshot.slots == @course.slots }
  claim every spare in @spares { spare.slots == @course.slots }

// A segment to eliminate. If `needs_copy`, the conductances are a spare, and the snapshot after the
// segment has yet to be copied into them.
type Job { segment: Size, conductances: Conductances, needs_copy: Bool = false }

// Returns none if the sweep is resting, or hasn't reached the garden's end yet.
fn Store.start_sweep(edit self, index: Size, stride: Size, spacing: Spacing) -> Job? {
  spec swept = schedule.swept_segment(index, stride, spacing)

  require index < garden.max_cells, 1 <= stride <= spacing
  proved require if swept is some(segment) { @can_start(segment) }

  claim @course == old @course
  claim match result {
    some(job) => swept == job.segment
      and job.fits(@course)
      and @can_run(job)
      and if job.needs_copy { (job.segment + 1) % stride == 0 }
    none => if swept is some(segment) { segment >= @course.segment_count() }
  }

  claim every n: Size {
    if (old @snapshots).has(n) and (swept != n - 1 or n % stride == 0) { @snapshots.has(n) }
  }

  claim never panics

  segment = try schedule.swept_segment(index, stride, spacing)
  if segment >= @course.segment_count() { return none }

  // A snapshot at the end of a stride is needed again.
  if (segment + 1) % stride == 0 and segment + 1 < @course.segment_count() {
    spare = @spares.pop() else Conductances.zeros(@course.slots)
    Job { segment, conductances: spare, needs_copy: true }
  } else {
    @job_from_snapshot(segment)
  }
}

// Makes a job that uses up the snapshot after its segment.
fn Store.job_from_snapshot(edit self, segment: Size) -> Job {
  proved require segment < @course.segment_count(), @can_start(segment)
  claim not result.needs_copy
  claim every n: Size {
    if (old @snapshots).has(n) and n != segment + 1 { @snapshots.has(n) }
  }

  claim @course == old @course and result.segment == segment and result.fits(@course)
  claim never panics

  if segment + 1 == @course.segment_count() {
    return Job { segment, conductances: Conductances.zeros(@course.slots) }
  }

  conductances = @snapshots.swap_remove(segment + 1) else never
  Job { segment, conductances }
}

fn Store.recycle(edit self, take conductances: Conductances) {
  proved require conductances.slots == @course.slots

  if @spares.size < sweep_count { @spares.push(conductances) }
}

fn Job.run(edit self, store: Store) {
  proved require @fits(store.course), store.can_run(self)
  claim @fits(store.course) and @segment == old @segment
  claim never panics

  if @needs_copy {
    @conductances.copy_from(store.snapshots.get(@segment + 1) else never)
  }

  (start, end) = store.course.cells_of(@segment)
  @conductances.eliminate(store.course.garden, start, end, _ => {})
}

// A garden's cells, cut into segments.
type Course {
  garden: Garden,
  slots: Slots,
  segment_cells: Size where 1 < it <= small_bytes * tiling.max_slots,
}

fn Course.segment_count(self) -> Size { @garden.cell_count().ceil_div(@segment_cells) }

fn Course.cells_of(self, segment: Size) -> (Size, Size) {
  require segment < @segment_count()
  claim never panics

  (max(segment * @segment_cells, 1), min((segment + 1) * @segment_cells, @garden.cell_count()))
}

// Has room for this segment's blends, or any later one's.
fn Course.blank_segment(self, segment: Size) -> Segment {
  require segment <= @segment_count()
  claim @has_room(result, segment)
  claim never panics

  cells = (@garden.cell_count() - segment * @segment_cells).clamp(0, @segment_cells)
  vector_size = tiling.vector_size(@slots)
  Segment {
    start: 0,
    end: 0,
    vector_size,
    weights: List.filled(cells * vector_size, 0.0),
    resistances: List.filled(cells, 0.0),
  }
}

fn Course.record(self, segment: Size, edit conductances: Conductances, edit out: Segment) {
  proved require segment < @segment_count(), conductances.slots == @slots, @has_room(out, segment)
  claim (out.start, out.end) == @cells_of(segment)
  claim conductances.slots == @slots and @has_room(out, segment)
  claim never panics

  (start, end) = @cells_of(segment)
  (out.start, out.end) = (start, end)
  size = out.vector_size
  conductances.eliminate(@garden, start, end, panel => {
    for lane in panel.run.first_lane..panel.run.end_lane {
      at = panel.run.first_cell + lane - panel.run.first_lane - start
      panel.read_weights(lane, edit out.weights[at * size..][..size])
      out.resistances[at] = panel.resistances[lane]
    }
  })
}
