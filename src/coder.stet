// A binary arithmetic coder whose output is in base 26.
//
// The letters are the digits of a fraction between 0 and 1. Each choice narrows an interval around
// that fraction, to its lower part for yes and its upper part for no. Only 13 digits are worked on
// at a time, and all of the arithmetic is on integers.
import ./alphabet { Illegible, Letter, radix }

const window_letters = 13

// The value of the window's first digit, and of a carry out of the window.
const unit = Int(radix).pow(window_letters - 1)
const whole = unit * radix

const certainty = 1 << 32

// The probability of a yes, out of `certainty`. Neither answer is ever impossible.
pub type Chance = Int where 0 < it < certainty

// The interval's width, between one choice and the next.
type Width = Int where unit < it <= whole

// Rounds to the nearest Chance, even if rounding errors have taken the probability to 0 or 1.
pub fn to_chance(probability: F64) -> Chance {
  (probability * F64(certainty)).round().to_int_clamped(1, certainty - 1)
}

// The width of the part that stands for yes.
fn yes_width(width: Width, chance: Chance) -> Int {
  // Both answers have room.
  claim 0 < result < width

  // Each gets its fair share, to within one part in 26^12.
  claim result * certainty <= width * chance < (result + 1) * certainty

  Int(i128(width) * i128(chance) / certainty)
}

// The interval starts at the fraction whose digits are `letters` and then the window `low`.
pub type Encoder { letters: List<Letter>, low: Int, width: Width }
  claim 0 <= @low < whole

pub fn Encoder.new() -> Encoder { Encoder { letters: [], low: 0, width: whole } }

pub fn Encoder.put(edit self, is_yes: Bool, chance: Chance) {
  var width = yes_width(@width, chance)
  if not is_yes {
    @raise_low(width)
    width = @width - width
  }

  while width <= unit {
    @letters.push(u8(@low / unit))
    @low = @low % unit * radix
    width *= radix
  }

  @width = width
}

// The interval is wider than `unit`, so one more letter is enough to name a fraction inside it.
pub fn Encoder.finish(take self) -> List<Letter> {
  @raise_low(@low.round_up(unit) - @low)
  @letters.push(u8(@low / unit))
  @letters
}

fn Encoder.raise_low(edit self, amount: Int) {
  require 0 <= amount < whole

  @low += amount
  if @low < whole { return }
  @low -= whole

  // The fraction stays below 1, so some letter takes the carry.
  at = @letters.find_last_where(letter => letter < radix - 1) else panic("the fraction reached 1")
  @letters[at] += 1
  @letters[at + 1..].fill(0)
}

// `shifted` letters have left the window, and `offset` is how far into the interval the fraction
// is.
pub type Decoder { letters: [Letter], shifted: Size, offset: Int, width: Width }
  claim 0 <= @offset < @width

pub fn Decoder.new(letters: [Letter]) -> Decoder {
  var offset = 0
  for at in 0..window_letters { offset = offset * radix + digit(letters, at) }
  Decoder { letters, shifted: 0, offset, width: whole }
}

pub fn Decoder.get(edit self, chance: Chance) -> Bool {
  var width = yes_width(@width, chance)
  is_yes = @offset < width
  if not is_yes {
    @offset -= width
    width = @width - width
  }

  while width <= unit {
    @offset = @offset * radix + digit(@letters, @shifted + window_letters)
    @shifted += 1
    width *= radix
  }

  @width = width
  is_yes
}

// Fails unless the letters are just those that an Encoder writes for the choices that were read.
pub fn Decoder.finish(self) {
  if @letters.size < @shifted + 1 { fail Illegible.too_short }
  if @letters.size > @shifted + 1 { fail Illegible.too_long }
  if @offset >= unit { fail Illegible.miscopied }
}

// A fraction's digits go on as zeros after its last letter.
fn digit(letters: [Letter], at: Int) -> Letter { letters.get(at) else 0 }
