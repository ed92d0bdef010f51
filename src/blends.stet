// How each cell is tied to the earlier ones, directly or through later ones.
//
// Elimination finds these blends from the last cell back, but they're needed from the first cell
// on, and keeping them all would take `8 * width` bytes a cell. So the cells are cut into segments,
// and a first pass keeps only a few snapshots of the conductances. While the caller works through
// one segment, other cores each eliminate a segment again:
// - The recorder goes from a snapshot to the blends of the caller's next segment.
// - Ahead of it, two sweeps fill in the gaps between snapshots. The far one leaves a snapshot every
//   `radix` segments, and the near one leaves one at every segment.
//
// About `3 * radix` snapshots are alive at once, which is enough for `radix^3` segments.
part proofs/blends

import parallel
import ./blocks { Slots }
import ./elimination { Conductances }
import ./garden { Garden }

// Less memory than this isn't worth saving, so it's the least that a segment's blends take, and the
// least that's spent on each level of snapshots.
const small_bytes = 256 * 1024

// How the work is cut up, which makes no difference to the blends. A segment is `laps` trips around
// the slots.
pub data Pacing { laps: Size where it >= 1, radix: Size where it >= 2 }

pub fn Pacing.suited_to(garden: Garden, slots: Slots) -> Pacing {
  lap_bytes = 8 * slots * blocks.vector_size(slots)
  laps = small_bytes.ceil_div(lap_bytes)
  segments = garden.cell_count().ceil_div(laps * slots)

  // A snapshot is about half the size of a lap's blends.
  var radix = max(2, 2 * small_bytes / lap_bytes)
  while radix.pow(3) < segments { radix += 1 }
  Pacing { laps, radix }
}

// The blends of the cells from `start` up to `end`.
pub type Segment {
  pub readonly start: Size,
  pub readonly end: Size,
  vector_size: Size,
  weights: List<F64>,
  resistances: List<F64>,
}

// Each slot's share of a cell's tie to the earlier cells.
pub fn Segment.weights_of(self, cell: Size) -> [F64] {
  require @start <= cell < @end

  @weights[(cell - @start) * @vector_size..][..@vector_size]
}

// The resistance of that whole tie.
pub fn Segment.resistance_of(self, cell: Size) -> F64 {
  require @start <= cell < @end

  @resistances[cell - @start]
}

// The blends of every cell but the first, which is grounded, a segment at a time. `current` is
// segment `index`, and `next` is room for the one after it.
pub type Blends {
  store: Store,
  radix: Size,
  index: Size,
  pub readonly current: Segment,
  next: Segment,
}

pub fn Blends.suited_to(garden: Garden) -> Blends {
  claim result.is_replayed(garden) and result.current.start == 1

  slots = blocks.slots_for(garden.width)
  Blends.new(garden, slots, Pacing.suited_to(garden, slots))
}

fn Blends.new(garden: Garden, slots: Slots, pacing: Pacing) -> Blends {
  claim result.is_for(garden) and result.index == 0

  course = Course { garden, slots, segment_cells: pacing.laps * slots }
  var store = Store { course, snapshots: first_pass(course, pacing.radix), spares: [] }
  var recorder = store.job_from_snapshot(0), current = course.blank_segment(0)
  course.record(0, edit recorder.conductances, edit current)
  store.recycle(take recorder.conductances)
  Blends { store, radix: pacing.radix, index: 0, current, next: course.blank_segment(1) }
}

// Shows `visit` the current segment, while other cores work out the next. Returns false if there's
// no next one.
pub inline fn Blends.advance(edit self, visit: nonblocking fn(Segment)) -> Bool {
  if @is_at_end() {
    visit(@current)
    return false
  }

  var round = @store.start_round(@index, @radix)
  _ = parallel.both_complete(() => visit(@current), () => round.run(@store, edit @next))
  @finish_round(round)
  true
}

pub fn Blends.is_at_end(self) -> Bool { @index + 1 >= @store.course.segment_count() }

fn Blends.finish_round(edit self, take round: Round) {
  @index += 1
  swap(edit @current, edit @next)
  @store.recycle(take round.recorder.conductances)
  for sweep in take round.sweeps { @store.snapshots[sweep.segment] = sweep.conductances }
}

// What the other cores do while the caller has one segment.
type Round { recorder: Job, sweeps: List<Job> }

fn Store.start_round(edit self, index: Size, radix: Size) -> Round {
  claim result.recorder.segment == index + 1 and @course == old @course

  sweeps = @sweeps_during(index, radix)
  Round { recorder: @job_from_snapshot(index + 1), sweeps }
}

fn Round.run(edit self, store: Store, edit next: Segment) {
  claim (next.start, next.end) == store.course.cells_of(old @recorder.segment)

  _ = parallel.both_complete(
    () => store.course.record(@recorder.segment, edit @recorder.conductances, edit next),
    () => @sweeps.parallel_each((_, edit sweep) => sweep.run(store.course, store.snapshots)),
  )
}

// Snapshot `n` has the conductances once segment `n` and those after it have been eliminated.
type Snapshots = Map<Size, Conductances>

// Eliminates every segment but the first. It keeps the snapshots that the sweeps start from, and
// the ones that are needed before the sweeps could make them.
fn first_pass(course: Course, radix: Size) -> Snapshots {
  var stops = List<Size>()
  for segment in 1..course.segment_count() {
    if segment % kept_stride(segment, radix) == 0 { stops.push(course.cells_of(segment).0) }
  }

  var snapshots = Snapshots()
  elimination.take_snapshots(course.garden, course.slots, stops, (stop, take snapshot) => {
    snapshots[stop / course.segment_cells] = snapshot
  })

  snapshots
}

fn kept_stride(segment: Size, radix: Size) -> Size {
  if segment <= radix { 1 } else if segment <= radix * radix { radix } else { radix * radix }
}

// The segment that a sweep eliminates while the caller has segment `index`. While the caller goes
// up one span of `stride * radix` segments, the sweep comes down the next. It rests for the last
// stride, whose snapshot is there already.
fn swept_segment(index: Size, stride: Size, radix: Size) -> Size? {
  span = stride * radix
  done = index % span
  if done < span - stride { index + 2 * (span - done) - 1 } else { none }
}

// Large buffers are all made on the caller's thread and used again, since each thread's heap would
// hold on to what it had freed.
type Store { course: Course, snapshots: Snapshots, spares: List<Conductances> }

// A segment to eliminate. If `needs_copy`, the conductances are a spare, and the snapshot after the
// segment has yet to be copied into them.
type Job { segment: Size, conductances: Conductances, needs_copy: Bool = false }

const sweep_count = 2

fn Store.sweeps_during(edit self, index: Size, radix: Size) -> List<Job> {
  var sweeps = List<Job>()
  for level in 0..sweep_count {
    stride = radix.pow(level)
    segment = swept_segment(index, stride, radix) else continue
    if segment >= @course.segment_count() { continue }

    // A snapshot at the end of a stride is needed again.
    if (segment + 1) % stride == 0 and segment + 1 < @course.segment_count() {
      spare = @spares.pop() else Conductances.zeros(@course.slots)
      sweeps.push(Job { segment, conductances: spare, needs_copy: true })
    } else {
      sweeps.push(@job_from_snapshot(segment))
    }
  }

  sweeps
}

// Makes a job that uses up the snapshot after its segment.
fn Store.job_from_snapshot(edit self, segment: Size) -> Job {
  if segment + 1 == @course.segment_count() {
    return Job { segment, conductances: Conductances.zeros(@course.slots) }
  }

  conductances = @snapshots.swap_remove(segment + 1) else panic("snapshots are made in time")
  Job { segment, conductances }
}

fn Store.recycle(edit self, take conductances: Conductances) {
  if @spares.size < sweep_count { @spares.push(conductances) }
}

fn Job.run(edit self, course: Course, snapshots: Snapshots) {
  if @needs_copy {
    @conductances.copy_from(snapshots.get(@segment + 1) else panic("snapshots are made in time"))
  }

  (start, end) = course.cells_of(@segment)
  @conductances.eliminate(course.garden, start, end, _ => {})
}

// A garden's cells, cut into segments.
type Course { garden: Garden, slots: Slots, segment_cells: Size where it > 1 }

fn Course.segment_count(self) -> Size { @garden.cell_count().ceil_div(@segment_cells) }

fn Course.cells_of(self, segment: Size) -> (Size, Size) {
  (max(segment * @segment_cells, 1), min((segment + 1) * @segment_cells, @garden.cell_count()))
}

// Has room for this segment's blends, or any later one's.
fn Course.blank_segment(self, segment: Size) -> Segment {
  cells = (@garden.cell_count() - segment * @segment_cells).clamp(0, @segment_cells)
  vector_size = blocks.vector_size(@slots)
  Segment {
    start: 0,
    end: 0,
    vector_size,
    weights: List.filled(cells * vector_size, 0.0),
    resistances: List.filled(cells, 0.0),
  }
}

fn Course.record(self, segment: Size, edit conductances: Conductances, edit out: Segment) {
  claim (out.start, out.end) == @cells_of(segment)

  (start, end) = @cells_of(segment)
  (out.start, out.end) = (start, end)
  size = out.vector_size
  conductances.eliminate(@garden, start, end, panel => {
    for lane in panel.run.first_lane..panel.run.end_lane {
      at = panel.run.first_cell + lane - panel.run.first_lane - start
      panel.read_weights(lane, edit out.weights[at * size..][..size])
      out.resistances[at] = panel.resistances[lane]
    }
  })
}
