// When each of the snapshots in blends.stet is made, and why it's there by the time it's needed.
import ./garden

// The number of segments from one of the snapshots that the far sweep leaves to the next.
pub type Spacing = Size where 2 <= it <= 2048

// The first pass keeps the snapshots that the sweeps start from, and the ones that are needed
// before the sweeps could make them.
pub fn is_kept_at_first(snapshot: Size, spacing: Spacing) -> Bool {
  snapshot <= spacing
    or snapshot % (if snapshot <= spacing * spacing { spacing } else { spacing * spacing }) == 0
}

// The segment that a sweep eliminates while the caller has segment `index`. While the caller goes
// up one span of `stride * spacing` segments, the sweep comes down the next. It rests for the last
// stride, whose snapshot is there already.
pub fn swept_segment(index: Size, stride: Size, spacing: Spacing) -> Size? {
  require index < garden.max_cells, 1 <= stride <= spacing
  claim never panics

  span = stride * spacing
  done = index % span
  if done < span - stride { index + 2 * (span - done) - 1 } else { none }
}

// Whether a snapshot has to be there when the caller comes to segment `index`.
pub spec fn is_due(snapshot: Int, index: Int, spacing: Spacing) -> Bool {
  opaque

  span = spacing * spacing
  snapshot >= index + 2
    and (is_swept(snapshot, index, 1, spacing)
      or (snapshot % spacing == 0 and is_swept(snapshot, index, spacing, span))
      or snapshot == front(index, spacing, span)
      or snapshot % span == 0)
}

// Whether a snapshot is in the caller's span, or in the part of the next that a sweep has covered.
spec fn is_swept(snapshot: Int, index: Int, stride: Int, span: Int) -> Bool {
  require span > 0

  start = index - index % span
  snapshot <= start + span or front(index, stride, span) <= snapshot <= start + 2 * span
}

// The lowest snapshot that a sweep has reached.
spec fn front(index: Int, stride: Int, span: Int) -> Int {
  require span > 0

  index - index % span + 2 * span - min(index % span, span - stride)
}

// If a snapshot is due after a round, then a sweep makes it, or else it was due before and no job
// uses it up.
pub spec fn is_supplied(snapshot: Int, index: Size, spacing: Spacing) -> Bool {
  require index < garden.max_cells

  (near, far) = (swept_segment(index, 1, spacing), swept_segment(index, spacing, spacing))
  is_used_up = snapshot == index + 2 or (far == snapshot - 1 and snapshot % spacing != 0)
  not is_due(snapshot, index + 1, spacing)
    or near == snapshot
    or far == snapshot
    or (is_due(snapshot, index, spacing) and not is_used_up)
}

pub proof fn first_pass_keeps_enough(snapshot: Size, spacing: Spacing) {
  claim if is_due(snapshot, 0, spacing) { snapshot >= 2 and is_kept_at_first(snapshot, spacing) }
}

// The recorder and the two sweeps each start from a snapshot of their own.
pub proof fn jobs_have_snapshots(index: Size, spacing: Spacing) {
  spec (near, far) = (swept_segment(index, 1, spacing), swept_segment(index, spacing, spacing))

  require index < garden.max_cells

  claim is_due(index + 2, index, spacing)
  claim if near is some(segment) { is_due(segment + 1, index, spacing) and segment > index + 1 }
  claim if far is some(segment) { is_due(segment + 1, index, spacing) and segment > index + 1 }
  claim if near is some(low) and far is some(high) { low < high }
}

pub proof fn round_keeps_enough(snapshot: Int, index: Size, spacing: Spacing) {
  require index < garden.max_cells
  claim is_supplied(snapshot, index, spacing)

  spans_nest(index, spacing)
  spans_nest(index + 1, spacing)
  moves_on(index, spacing)
  moves_on(index, spacing * spacing)
}

// A long span is a whole number of short ones.
proof fn spans_nest(index: Int, spacing: Spacing) {
  spec span = spacing * spacing
  spec (near, far) = (index - index % spacing, index - index % span)

  require index >= 0

  claim span >= 2 * spacing and far <= near and near + spacing <= far + span
  claim near % spacing == 0 and (near + 2 * spacing) % spacing == 0
  claim (far + 2 * span) % span == 0 and (far + span + spacing) % spacing == 0
}

proof fn moves_on(index: Int, span: Int) {
  require index >= 0, span > 0
  claim (index + 1) % span == if index % span == span - 1 { 0 } else { index % span + 1 }
}
