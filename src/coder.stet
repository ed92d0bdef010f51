// A binary arithmetic coder whose output is in base 26.
//
// The letters are the digits of a fraction between 0 and 1. Each choice narrows an interval around
// that fraction, to its lower part for yes and its upper part for no. Only 13 digits are worked on
// at a time, and all of the arithmetic is on integers.
part proofs/coder

import ./alphabet { Illegible, Letter, radix }

const window_letters = 13

// The value of the window's first digit, and of a carry out of the window.
const unit = Int(radix).pow(window_letters - 1)
const whole = unit * radix

const certainty = 1 << 32

// The probability of a yes, out of `certainty`. Neither answer is ever impossible.
pub type Chance = Int where 0 < it < certainty

// The interval's width, between one choice and the next.
type Width = Int where unit < it <= whole

// Rounds to the nearest Chance, even if rounding errors have taken the probability to 0 or 1.
pub fn to_chance(probability: F64) -> Chance {
  (probability * F64(certainty)).round().to_int_clamped(1, certainty - 1)
}

// The Chance that's nearest to `portion` out of `total`.
pub fn share_of(portion: Int, total: Int) -> Chance {
  require 0 < portion < total <= 1 << 30
  claim 2 * (result * total - portion * certainty).abs() <= total
  claim never panics

  (portion * certainty + total / 2) / total
}

// The width of the part that stands for yes.
fn yes_width(width: Width, chance: Chance) -> Int {
  // Both answers have room.
  claim 0 < result < width

  // Each gets its fair share, to within one part in 26^12.
  claim result * certainty <= width * chance < (result + 1) * certainty

  Int(i128(width) * i128(chance) / certainty)
}

pub data Choice { is_yes: Bool, chance: Chance }

// Whether the letters are the code for these choices: the first fraction in their interval that has
// one letter more than have left the window.
pub spec fn is_code(letters: [Letter], choices: [Choice]) -> Bool {
  interval = interval_of(choices)
  letters.size == interval.shifted + 1 and 0 <= interval.offset_of(letters) < unit
}

// Whether the letters' fraction is in these choices' interval, so that a decoder would read them.
pub spec fn leads_to(letters: [Letter], choices: [Choice]) -> Bool {
  interval_of(choices).holds(letters)
}

// The interval starts at the fraction whose digits are `letters` and then the window `low`.
pub type Encoder {
  letters: List<Letter>,
  low: Int,
  width: Width,
  pub readonly choices: ProofOnly<List<Choice>>,
}
  claim 0 <= @low < whole
  claim interval_of(@choices) == written(@letters, @low, @width)

pub fn Encoder.new() -> Encoder {
  claim result.choices.is_empty()

  Encoder { letters: [], low: 0, width: whole, choices: proof_only([]) }
}

pub fn Encoder.put(edit self, is_yes: Bool, chance: Chance) {
  claim @choices == old @choices + [Choice { is_yes, chance }]
  claim never panics

  proof stays_below_one(@choices)
  @choices = proof_only(@choices + [Choice { is_yes, chance }])
  var width = yes_width(@width, chance)
  if not is_yes {
    raise(edit @letters, edit @low, width)
    width = @width - width
  }

  while width <= unit {
    invariant interval_of(@choices) == written(@letters, @low, width).widened()

    proof shift_out(@letters, Letter(@low / unit))
    @letters.push(u8(@low / unit))
    @low = @low % unit * radix
    width *= radix
  }

  @width = width
}

// The interval is wider than `unit`, so one more letter is enough to name a fraction inside it.
pub fn Encoder.finish(take self) -> List<Letter> {
  claim is_code(result, @choices)
  claim never panics

  proof stays_below_one(@choices)
  raise(edit @letters, edit @low, @low.round_up(unit) - @low)
  proof shift_out(@letters, Letter(@low / unit))
  @letters.push(u8(@low / unit))
  @letters
}

// Adds to the window, and carries into the letters.
fn raise(edit letters: [Letter], edit low: Int, amount: Int) {
  require 0 <= low < whole, 0 <= amount < whole
  proved require start_of(letters, low) + amount < scale(letters.size) * whole
  claim 0 <= low < whole
  claim start_of(letters, low) == start_of(old letters, old low) + amount
  claim never panics

  low += amount
  if low < whole { return }
  low -= whole

  // The fraction stays below 1, so some letter takes the carry.
  spec before = letters
  proof all_last_letters(letters, letters.size)
  at = letters.find_last_where(letter => letter < radix - 1) else panic("the fraction reached 1")
  letters[at] += 1
  letters[at + 1..].fill(0)
  proof carry_adds_one(before, letters, at, letters.size)
}

// `shifted` letters have left the window, and `offset` is how far into the interval the fraction
// is.
pub type Decoder {
  pub readonly letters: [Letter],
  shifted: Size,
  offset: Int,
  width: Width,
  pub readonly choices: ProofOnly<List<Choice>>,
}
  claim 0 <= @offset < @width
  claim @shifted == interval_of(@choices).shifted and @width == interval_of(@choices).width
  claim @offset == interval_of(@choices).offset_of(@letters)
  claim leads_to(@letters, @choices)

pub fn Decoder.new(letters: [Letter]) -> Decoder {
  claim result.letters == letters and result.choices.is_empty()

  var offset = 0
  for at in 0..window_letters { offset = offset * radix + digit(letters, at) }

  Decoder { letters, shifted: 0, offset, width: whole, choices: proof_only([]) }
}

pub fn Decoder.get(edit self, chance: Chance) -> Bool {
  proved require @choices.size < 1 << 48
  claim @choices == old @choices + [Choice { is_yes: result, chance }]
  claim @letters == old @letters
  claim never panics

  var width = yes_width(@width, chance)
  is_yes = @offset < width
  if not is_yes {
    @offset -= width
    width = @width - width
  }

  spec var interval = interval_of(@choices).narrowed(Choice { is_yes, chance })
  @choices = proof_only(@choices + [Choice { is_yes, chance }])
  while width <= unit {
    invariant 0 <= @offset < width <= whole
    invariant interval.widened() == interval_of(@choices)
    invariant @shifted == interval.shifted and width == interval.width
    invariant @offset == interval.offset_of(@letters)

    @offset = @offset * radix + digit(@letters, @shifted + window_letters)
    @shifted += 1
    width *= radix
    spec interval = interval.shifted_once()
  }

  @width = width
  is_yes
}

// Fails unless the letters are just those that an Encoder writes for the choices that were read.
pub fn Decoder.finish(self) {
  claim succeeds == is_code(@letters, @choices)

  if @letters.size < @shifted + 1 { fail Illegible.too_short }
  if @letters.size > @shifted + 1 { fail Illegible.too_long }
  if @offset >= unit { fail Illegible.miscopied }
}

// A fraction's digits go on as zeros after its last letter.
fn digit(letters: [Letter], at: Int) -> Letter { letters.get(at) else 0 }
