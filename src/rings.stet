// Which of a row of columns are joined, by routes that can't cross. Joined columns form a ring,
// from west to east and back around. So neighbors are joined just if one follows the other in a
// ring.

// Joined columns have the same label, and every label is below `unused`.
spec data Labels { by_column: List<Int>, unused: Int }

pub type Rings { next: List<u32>, previous: List<u32>, labels: ProofOnly<Labels> }
  claim @previous.size == @next.size and @labels.by_column.size == @next.size
  claim @next.size < 1 << 32
  claim every label in @labels.by_column { label < @labels.unused }
  claim every x, after in @next { follows(@labels.by_column, x, after) }
  claim every x, before in @previous { follows(@labels.by_column, before, x) }
  claim never_cross(@labels.by_column)

// Whether `to` is the first column with the same label as `from`, going east and then around.
spec fn follows(labels: [Int], from: Int, to: Int) -> Bool {
  0 <= from < labels.size
    and 0 <= to < labels.size
    and labels[from] == labels[to]
    and every x, label in labels {
      if label == labels[from] {
        if from < to { x <= from or to <= x } else { to <= x <= from }
      }
    }
}

spec fn never_cross(labels: [Int]) -> Bool {
  every d in 0..labels.size {
    every c in 0..d {
      every b in 0..c {
        every a in 0..b {
          if labels[a] == labels[c] and labels[b] == labels[d] { labels[a] == labels[b] }
        }
      }
    }
  }
}

pub fn Rings.width(self) -> Size { @next.size }

pub spec fn Rings.joins(self, a: Int, b: Int) -> Bool {
  0 <= a < @width() and 0 <= b < @width() and @labels.by_column[a] == @labels.by_column[b]
}

pub fn Rings.new(width: u32) -> Rings {
  claim result.width() == width
  claim every a in 0..width {
    every b in 0..width { result.joins(a, b) == (a == b) }
  }

  alone = List.filled_by(width, x => u32(x))
  Rings {
    next: alone,
    previous: alone,
    labels: proof_only(Labels { by_column: range_list(0, width), unused: width }),
  }
}

pub fn Rings.is_alone(self, x: Size) -> Bool {
  require x < @width()
  claim result == every other in 0..@width() {
    if @joins(x, other) { other == x }
  }

  @next[x] == x
}

pub fn Rings.joins_west(self, x: Size) -> Bool {
  require 0 < x < @width()
  claim result == @joins(x - 1, x)

  @next[x - 1] == x
}

// Takes a column out of its ring.
pub fn Rings.leave(edit self, x: Size) {
  require x < @width()
  claim @width() == old @width()
  claim every a in 0..@width() {
    every b in 0..@width() {
      @joins(a, b) == (a == b or (a != x and b != x and (old self).joins(a, b)))
    }
  }

  (before, after) = (@previous[x], @next[x])
  (@next[before], @previous[after]) = (after, before)
  (@next[x], @previous[x]) = (u32(x), u32(x))
  @labels = proof_only(
    Labels {
      by_column: @labels.by_column.with_item_at(x, @labels.unused),
      unused: @labels.unused + 1,
    }
  )
}

// Merges a column's ring with its west neighbor's.
pub fn Rings.merge_west(edit self, x: Size) {
  spec was = old self
  require 0 < x < @width(), not @joins_west(x)
  claim @width() == was.width()
  claim every a in 0..@width() {
    every b in 0..@width() {
      @joins(a, b)
        == (was.joins(a, b)
          or (was.joins(a, x - 1) and was.joins(b, x))
          or (was.joins(a, x) and was.joins(b, x - 1)))
    }
  }

  (before, after) = (@previous[x], @next[x - 1])
  (@next[before], @previous[after]) = (after, before)
  (@next[x - 1], @previous[x]) = (u32(x), u32(x - 1))
  spec labels = @labels.by_column
  @labels = proof_only(Labels { ..@labels, by_column: merged(labels, x) })
  proof merged_never_cross(labels, x)
}

spec fn merged(labels: [Int], x: Int) -> [Int] {
  require 0 < x < labels.size

  labels.map(label => if label == labels[x] { labels[x - 1] } else { label })
}

proof fn merged_never_cross(labels: [Int], x: Int) {
  require 0 < x < labels.size, never_cross(labels)
  claim never_cross(merged(labels, x))
}
