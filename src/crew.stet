// Elimination on several cores, for a pass that nothing else can overlap.
//
// Each worker keeps a share of the strips in its own cache. In a round, the workers apply one panel
// while another core factors the next. That core starts from rows that the workers handed in the
// round before, and brings those up to date itself.
part of elimination

const worker_count = 3

// With fewer strips than this, a round is too short to be worth handing out.
const min_crew_strips = 24

// What one core does in a round.
type Duty = factor(Panel) | apply(Worker)
type Worker { strips: Strips, rows: Rows }

// A strip's rows, as far as one worker has them: the blocks from `start` up to `end`.
type Rows { start: Size, end: Size, blocks: List<Block> }

spec fn Rows.fits(self, slots: Slots) -> Bool {
  @start <= @end <= @blocks.size and @blocks.size == tiling.strip_count(slots)
}

spec fn Worker.fits(self, slots: Slots) -> Bool {
  @strips.end <= tiling.strip_count(slots) and @rows.fits(slots)
}

// The first duty is to factor, and the others are the workers'.
spec fn are_duties(duties: [Duty], slots: Slots, start: Int) -> Bool {
  every i, duty in duties {
    match duty {
      :factor(panel) => i == 0 and panel.fits(slots) and panel.run.is_longest(slots, start)
      :apply(worker) => i > 0 and worker.fits(slots)
    }
  }
}

// Eliminates the cells from the last one back to `start`. The next round applies `current`.
type Crew { slots: Slots, start: Size, duties: List<Duty>, current: Panel, handed_in: List<Rows> }
  claim @slots > strip_rows and @current.fits(@slots) and @current.run.is_longest(@slots, @start)
  claim @duties.size == worker_count + 1 and are_duties(@duties, @slots, @start)
  claim @handed_in.size == worker_count and every rows in @handed_in { rows.fits(@slots) }

// Eliminates the cells from the last one back, and returns the conductances on reaching each of
// the `stops`. Those are falling, and each is a cell in slot 0.
pub fn take_snapshots(garden: Garden, slots: Slots, stops: [Size]) -> List<Conductances> {
  proved require every stop in stops { stops[stops.size - 1] <= stop < garden.cell_count() }
  claim result.size == stops.size and every snapshot in result { snapshot.slots == slots }
  claim never panics

  if tiling.strip_count(slots) < min_crew_strips {
    take_snapshots_alone(garden, slots, stops)
  } else {
    take_snapshots_with_crew(garden, slots, stops)
  }
}

fn take_snapshots_alone(garden: Garden, slots: Slots, stops: [Size]) -> List<Conductances> {
  claim result.size == stops.size and every snapshot in result { snapshot.slots == slots }
  claim never panics

  var conductances = Conductances.zeros(slots), end = garden.cell_count()
  var snapshots = List<Conductances>()
  for stop in stops {
    conductances.eliminate(garden, stop, end, _ => {})
    snapshots.push(copy conductances)
    end = stop
  }

  snapshots
}

fn take_snapshots_with_crew(garden: Garden, slots: Slots, stops: [Size]) -> List<Conductances> {
  require tiling.strip_count(slots) >= 2
  proved require every stop in stops { stops[stops.size - 1] <= stop < garden.cell_count() }
  claim result.size == stops.size and every snapshot in result { snapshot.slots == slots }
  claim never panics

  start = stops.last() else return []
  var crew = Crew.new(garden, slots, start), snapshots = List<Conductances>()
  for stop in stops {
    var has_reached_stop = false
    while not has_reached_stop {
      decreases if has_reached_stop { 0 } else { crew.current.run.first_cell + 1 }

      has_reached_stop = crew.current.run.first_cell <= stop
      crew.work_round(garden)
    }

    snapshots.push(crew.joined())
  }

  snapshots
}

fn Crew.new(garden: Garden, slots: Slots, start: Size) -> Crew {
  require slots > strip_rows, start < garden.cell_count()
  claim result.slots == slots and result.start == start
  claim never panics

  no_rows = Rows { start: 0, end: 0, blocks: List.filled(tiling.strip_count(slots), zero_block) }
  var duties: List<Duty> = [:factor(Panel.new(slots))]
  for i in 0..worker_count {
    invariant duties.size == i + 1 and are_duties(duties, slots, start)

    // Without this, the proof takes a long search.
    proof shares_are_in_order(slots, i)
    strips = Strips.zeros(share_start(slots, i), share_start(slots, i + 1))
    duties.push(:apply(Worker { strips, rows: no_rows }))
  }

  var current = Panel.new(slots)
  current.run = last_run(slots, start, garden.cell_count())
  current.factor(garden, slots)
  Crew { slots, start, duties, current, handed_in: List.filled(worker_count, no_rows) }
}

fn Crew.work_round(edit self, garden: Garden) {
  claim @slots == old @slots and @start == old @start
  claim if @start < old @current.run.first_cell {
    @current.run.first_cell < old @current.run.first_cell
  }

  claim never panics

  next = run_before(@current.run, @slots, @start)
  after_next = if next is some(run) { run_before(run, @slots, @start) } else { none }
  @duties.parallel_each((at, edit duty) => {
    invariant are_duties(@duties, @slots, @start)
    invariant if at > 0 and next is some(run) { @duties[0] is :factor(panel) and panel.run == run }

    match edit duty {
      :factor(panel) => if next is some(run) {
        panel.catch_up(run, @handed_in, @current)
        panel.factor(garden, @slots)
      }
      :apply(worker) => {
        worker.strips.apply(@current)
        if after_next is some(run) { worker.copy_rows(run.strip) }
      }
    }
  })

  for i, edit duty in @duties {
    invariant if next is some(run) {
      if i > 0 { @current.run == run } else { @duties[0] is :factor(panel) and panel.run == run }
    }

    match edit duty {
      :factor(panel) => swap(edit panel, edit @current)
      :apply(worker) => swap(edit worker.rows, edit @handed_in[i - 1])
    }
  }
}

// A worker's first strip. The number of blocks before a strip grows as its square.
fn share_start(slots: Slots, worker: Size) -> Size {
  (tiling.strip_count(slots).pow(2) * worker / worker_count).isqrt()
}

proof fn shares_are_in_order(slots: Slots, worker: Size) {
  require worker < worker_count
  claim share_start(slots, worker) <= share_start(slots, worker + 1) <= tiling.strip_count(slots)
}

fn run_before(run: Run, slots: Slots, start: Size) -> Run? {
  claim if result is some(before) {
    before.is_longest(slots, start) and before.first_cell < run.first_cell
  }

  claim if result is some(before) and run.is_longest(slots, start) and slots > strip_rows {
    before.strip != run.strip
  }

  if start < run.first_cell { last_run(slots, start, run.first_cell) } else { none }
}

fn Worker.copy_rows(edit self, strip: Size) {
  proved require @strips.end <= @rows.blocks.size

  (@rows.start, @rows.end) = @strips.columns_held(strip)
  @strips.read_strip(strip, edit @rows.blocks)
}

// Sets `ties` to the run's strip of the conductances, from rows that haven't had `previous`
// applied. No rows are handed in for the first round, when they're still zeros, as a new panel's
// are.
simd fn Panel.catch_up(edit self, run: Run, handed_in: [Rows], previous: Panel) {
  require run.strip != previous.run.strip
  proved require run.strip < @ties.size, previous.run.strip < @ties.size == previous.ties.size
  proved require every rows in handed_in {
    rows.start <= rows.end <= rows.blocks.size == @ties.size
  }

  claim @run == run and @ties.size == old @ties.size
  claim never panics

  @run = run
  for rows in handed_in {
    @ties[rows.start..rows.end].copy_from(rows.blocks[rows.start..rows.end])
  }

  clear_columns(edit @ties[previous.run.strip], previous.run)

  // The blocks in later strips are mirror images, so their factors trade places.
  weights = previous.weights_in(run.strip)
  for column, edit block in @ties {
    if column <= run.strip {
      add_updates(edit block, previous.run, weights, previous.ties[column])
    } else {
      add_updates(edit block, previous.run, previous.ties[run.strip], previous.weights_in(column))
    }
  }
}

fn Crew.joined(self) -> Conductances {
  claim result.slots == @slots
  claim never panics

  var whole = Conductances.zeros(@slots)
  for duty in @duties {
    :apply(worker) = duty else continue
    share = worker.strips
    whole.strips.blocks[strip_start(share.first)..strip_start(share.end)].copy_from(share.blocks)
  }

  whole
}
