// An inscription starts with the garden's width and then its height.
//
// Each is written in bijective base 13, whose digits run from 1 to 13, with the highest digit
// first. The last digit is a letter from A to M, and the others are from N to Z. So 1 is A, 13 is
// M, 14 is NA and 182 is ZM, and no number has two spellings.
//
// With gates, it starts with an A, the width, the height and then the number of gates. That looks
// like a garden one cell wide, but is told apart by its length: without gates, such a garden's code
// is always a single letter.
import ./alphabet { Illegible, Letter }
import ./garden { Garden, max_cells, max_places }

const base = alphabet.radix / 2
const gated_mark: Letter = 0

type Number = Int where 1 <= it <= max_places

pub data Header { garden: Garden, gate_count: Size } where gate_count <= garden.place_count()

// A header's letters, for claims to use.
pub spec fn spelling(header: Header) -> [Letter] {
  if header.gate_count == 0 { return sides(header.garden) }
  [gated_mark] + sides(header.garden) + numeral(header.gate_count)
}

// Whether the letters start with this header, and not just with the beginning of a gated one.
pub spec fn starts(header: Header, letters: [Letter]) -> Bool {
  spelling(header).is_prefix_of(letters)
    and (header.gate_count > 0
      or header.garden.width > 1
      or letters.size <= spelling(header).size + 1)
}

spec fn sides(garden: Garden) -> [Letter] { numeral(garden.width) + numeral(garden.height) }

spec fn numeral(number: Int) -> [Letter] {
  require number >= 1

  higher_digits((number - 1) / base) + [Letter((number - 1) % base)]
}

spec fn higher_digits(number: Int) -> [Letter] {
  claim every letter in result { letter >= base }

  if number <= 0 { return [] }
  higher_digits((number - 1) / base) + [Letter(base + (number - 1) % base)]
}

pub fn write(header: Header) -> List<Letter> {
  claim result == spelling(header)

  size = spell_number(header.garden.width) + spell_number(header.garden.height)
  if header.gate_count == 0 { size } else { [gated_mark] + size + spell_number(header.gate_count) }
}

// Returns the header, and the letters after it.
pub fn read(letters: [Letter]) -> (Header, [Letter]) {
  claim never panics

  // A header reads back, and nothing else is taken for one.
  claim every header: Header {
    if starts(header, letters) { succeeds and result.0 == header }
  }

  claim if succeeds {
    starts(result.0, letters) and letters == spelling(result.0) + result.1
  }

  (ungated, body) = read_garden(letters)
  if ungated.width > 1 or body.size <= 1 {
    return (Header { garden: ungated, gate_count: 0 }, body)
  }

  (garden, after_garden) = read_garden(letters[1..])
  (gate_count, code) = read_number(after_garden, garden.place_count(), :too_many_gates)
  (Header { garden, gate_count }, code)
}

fn read_garden(letters: [Letter]) -> (Garden, [Letter]) {
  claim every garden: Garden {
    if sides(garden).is_prefix_of(letters) { succeeds and result.0 == garden }
  }

  claim if succeeds { letters == sides(result.0) + result.1 }

  (width, after_width) = read_number(letters, max_cells, :too_large)
  (height, rest) = read_number(after_width, max_cells, :too_large)
  (Garden.sized(width, height) else fail Illegible.too_large, rest)
}

fn spell_number(number: Number) -> List<Letter> {
  claim result == numeral(number)

  var letters: List<Letter> = [u8((number - 1) % base)]
  var rest = (number - 1) / base
  while rest > 0 {
    invariant higher_digits(rest) + letters == numeral(number)

    letters.insert(0, u8(base + (rest - 1) % base))
    rest = (rest - 1) / base
  }

  letters
}

// Fails with `excess` as soon as the digits are past the limit.
fn read_number(letters: [Letter], limit: Number, excess: Illegible) -> (Number, [Letter]) {
  claim every number: Number {
    if number <= limit and numeral(number).is_prefix_of(letters) { succeeds and result.0 == number }
  }

  claim if succeeds {
    result.0 <= limit and letters == numeral(result.0) + result.1
  }

  var higher = 0
  for at, letter in letters {
    invariant 0 <= higher <= limit and letters[..at] == higher_digits(higher)

    spec so_far = higher * base + letter % base + 1
    prove every whole: Number {
      if numeral(whole).is_prefix_of(letters) {
        if letter < base { so_far == whole } else { so_far <= whole and at + 1 < letters.size }
      }
    } by {
      prefix_is_less(if letter < base { higher } else { so_far }, (whole - 1) / base)
    }

    number = higher * base + letter % base + 1
    if number > limit { fail excess }
    if letter < base { return (number, letters[at + 1..]) }
    higher = number
  }

  fail Illegible.too_short
}

// More digits make a larger number.
proof fn prefix_is_less(a: Int, b: Int) {
  require a >= 0, b >= 0, higher_digits(a).is_prefix_of(higher_digits(b))
  decreases b
  claim a <= b
  claim if higher_digits(a).size == higher_digits(b).size { a == b }

  if a > 0 and b > 0 {
    if higher_digits(a).size == higher_digits(b).size {
      prefix_is_less((a - 1) / base, (b - 1) / base)
    } else {
      prefix_is_less(a, (b - 1) / base)
    }
  }
}
