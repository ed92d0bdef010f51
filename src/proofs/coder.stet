// The coder in exact arithmetic, with no window and no carries, and why its code reads back.
part of coder

// The number that a fraction's first `count` digits make.
spec fn leading(letters: [Letter], count: Int) -> Int {
  claim 0 <= result < scale(count)

  if count <= 0 { return 0 }
  leading(letters, count - 1) * radix + (letters.get(count - 1) else 0)
}

spec fn scale(count: Int) -> Int {
  if count <= 0 { 1 } else { scale(count - 1) * radix }
}

// `start` and `width` are in units of the window's last digit.
spec data Interval { start: Int, width: Int, shifted: Int }

spec fn interval_of(choices: [Choice]) -> Interval {
  claim unit < result.width <= whole and 0 <= result.shifted <= window_letters * choices.size

  last = choices.last() else return Interval { start: 0, width: whole, shifted: 0 }
  interval_of(choices[..choices.size - 1]).narrowed(last).widened()
}

spec fn Interval.narrowed(self, choice: Choice) -> Interval {
  require unit < @width <= whole
  claim result.width > 0 and result.shifted == @shifted
  claim @start <= result.start and result.start + result.width <= @start + @width

  yes = @width * choice.chance / certainty
  if choice.is_yes {
    Interval { ..self, width: yes }
  } else {
    Interval { ..self, start: @start + yes, width: @width - yes }
  }
}

spec fn Interval.widened(self) -> Interval {
  require 0 < @width <= whole
  decreases whole - @width
  claim unit < result.width <= whole and result.shifted >= @shifted
  claim every count in 0..window_letters + 1 {
    if @width * scale(count) > unit { result.shifted <= @shifted + count }
  }

  if @width > unit { self } else { @shifted_once().widened() }
}

spec fn Interval.shifted_once(self) -> Interval {
  Interval { start: @start * radix, width: @width * radix, shifted: @shifted + 1 }
}

spec fn Interval.offset_of(self, letters: [Letter]) -> Int {
  leading(letters, @shifted + window_letters) - @start
}

spec fn Interval.holds(self, letters: [Letter]) -> Bool { 0 <= @offset_of(letters) < @width }
spec fn Interval.is_below_one(self) -> Bool { @start + @width <= scale(@shifted) * whole }

// What an Encoder's fields stand for.
spec fn written(letters: [Letter], low: Int, width: Int) -> Interval {
  Interval { start: start_of(letters, low), width, shifted: letters.size }
}

spec fn start_of(letters: [Letter], low: Int) -> Int {
  leading(letters, letters.size) * whole + low
}

// ### The round trip

// Given the same chances, a decoder reads the very choices that were encoded.
pub proof fn code_reads_back(code: [Letter], put: [Choice], got: [Choice]) {
  require is_code(code, put), leads_to(code, got), got.size <= put.size
  require every i in 0..got.size { got[i].chance == put[i].chance }
  claim got.is_prefix_of(put)

  if got.size > 0 {
    earlier = got[..got.size - 1]
    code_reads_back(code, put, earlier)
    leads_to_prefix(code, put[..got.size], put)
    one_answer_fits(code, earlier, put[earlier.size], got[earlier.size])
  }
}

// The parts for yes and no don't overlap.
pub proof fn one_answer_fits(letters: [Letter], earlier: [Choice], one: Choice, other: Choice) {
  require leads_to(letters, earlier + [one]), leads_to(letters, earlier + [other])
  require one.chance == other.chance
  claim one.is_yes == other.is_yes

  widening_moves_nothing(interval_of(earlier).narrowed(one), letters)
  widening_moves_nothing(interval_of(earlier).narrowed(other), letters)
}

// Each interval is inside the one before.
pub proof fn leads_to_prefix(letters: [Letter], prefix: [Choice], choices: [Choice]) {
  require prefix.is_prefix_of(choices), leads_to(letters, choices)
  claim leads_to(letters, prefix)

  if prefix.size < choices.size {
    earlier = choices[..choices.size - 1]
    widening_moves_nothing(interval_of(earlier).narrowed(choices[earlier.size]), letters)
    leads_to_prefix(letters, prefix, earlier)
  }
}

pub proof fn code_is_unique(one: [Letter], other: [Letter], choices: [Choice]) {
  require is_code(one, choices), is_code(other, choices)
  claim one == other

  same_digits(one, other, one.size)
}

proof fn widening_moves_nothing(interval: Interval, letters: [Letter]) {
  require 0 < interval.width <= whole, interval.shifted >= 0
  decreases whole - interval.width
  claim interval.widened().holds(letters) == interval.holds(letters)
  claim interval.widened().is_below_one() == interval.is_below_one()

  if interval.width <= unit { widening_moves_nothing(interval.shifted_once(), letters) }
}

proof fn stays_below_one(choices: [Choice]) {
  claim interval_of(choices).is_below_one()

  if choices.last() is some(last) {
    stays_below_one(choices[..choices.size - 1])
    widening_moves_nothing(interval_of(choices[..choices.size - 1]).narrowed(last), [])
  }
}

// ### Digits

proof fn same_digits(one: [Letter], other: [Letter], count: Int) {
  require 0 <= count <= one.size, count <= other.size
  claim (leading(one, count) == leading(other, count)) == (one[..count] == other[..count])

  if count > 0 { same_digits(one, other, count - 1) }
}

proof fn shift_out(letters: [Letter], next: Letter) {
  claim leading(letters + [next], letters.size + 1) == leading(letters, letters.size) * radix + next
}

proof fn all_last_letters(letters: [Letter], count: Int) {
  require 0 <= count <= letters.size
  claim if every letter in letters { letter == radix - 1 } {
    leading(letters, count) == scale(count) - 1
  }

  if count > 0 { all_last_letters(letters, count - 1) }
}

proof fn carry_adds_one(before: [Letter], after: [Letter], at: Int, count: Int) {
  require 0 <= at < count <= before.size, after.size == before.size
  require after[..at] == before[..at], after[at] == before[at] + 1
  require every i in at + 1..count { before[i] == radix - 1 and after[i] == 0 }
  claim leading(after, count) == leading(before, count) + 1

  if count > at + 1 { carry_adds_one(before, after, at, count - 1) }
}
