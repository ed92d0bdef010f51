// An inscription starts with the garden's width and then its height.
//
// Each is written in bijective base 13, whose digits run from 1 to 13, with the highest digit
// first. The last digit is a letter from A to M, and the others are from N to Z. So 1 is A, 13 is
// M, 14 is NA and 182 is ZM, and no number has two spellings.
import ./alphabet { Illegible, Letter }
import ./garden { Garden, Length }

const base = alphabet.radix / 2

// A garden's header, for claims to use.
pub spec fn spelling(garden: Garden) -> [Letter] { numeral(garden.width) + numeral(garden.height) }

spec fn numeral(length: Int) -> [Letter] {
  require length >= 1

  higher_digits((length - 1) / base) + [Letter((length - 1) % base)]
}

spec fn higher_digits(number: Int) -> [Letter] {
  claim every letter in result { letter >= base }

  if number <= 0 { return [] }
  higher_digits((number - 1) / base) + [Letter(base + (number - 1) % base)]
}

pub fn write(garden: Garden) -> List<Letter> {
  claim result == spelling(garden)

  spell_length(garden.width) + spell_length(garden.height)
}

// Returns the garden, and the letters after the header.
pub fn read(letters: [Letter]) -> (Garden, [Letter]) {
  claim never panics

  // A header reads back, whatever follows it, and nothing else is taken for one.
  claim every garden: Garden {
    if spelling(garden).is_prefix_of(letters) { succeeds and result.0 == garden }
  }

  claim if succeeds { letters == spelling(result.0) + result.1 }

  (width, after_width) = read_length(letters)
  (height, body) = read_length(after_width)
  (Garden.sized(width, height) else fail Illegible.too_large, body)
}

fn spell_length(length: Length) -> List<Letter> {
  claim result == numeral(length)

  var letters: List<Letter> = [u8((length - 1) % base)]
  var rest = (length - 1) / base
  while rest > 0 {
    invariant higher_digits(rest) + letters == numeral(length)

    letters.insert(0, u8(base + (rest - 1) % base))
    rest = (rest - 1) / base
  }

  letters
}

fn read_length(letters: [Letter]) -> (Length, [Letter]) {
  claim every length: Length {
    if numeral(length).is_prefix_of(letters) { succeeds and result.0 == length }
  }

  claim if succeeds { letters == numeral(result.0) + result.1 }

  var higher = 0
  for at, letter in letters {
    invariant higher >= 0 and letters[..at] == higher_digits(higher)

    spec so_far = higher * base + letter % base + 1
    prove every whole: Length {
      if numeral(whole).is_prefix_of(letters) {
        if letter < base { so_far == whole } else { so_far <= whole and at + 1 < letters.size }
      }
    } by {
      prefix_is_less(if letter < base { higher } else { so_far }, (whole - 1) / base)
    }

    length = Length.of(higher * base + letter % base + 1) else fail Illegible.too_large
    if letter < base { return (length, letters[at + 1..]) }
    higher = length
  }

  fail Illegible.too_short
}

// More digits make a larger number.
proof fn prefix_is_less(a: Int, b: Int) {
  require a >= 0, b >= 0, higher_digits(a).is_prefix_of(higher_digits(b))
  decreases b
  claim a <= b
  claim if higher_digits(a).size == higher_digits(b).size { a == b }

  if a > 0 and b > 0 {
    if higher_digits(a).size == higher_digits(b).size {
      prefix_is_less((a - 1) / base, (b - 1) / base)
    } else {
      prefix_is_less(a, (b - 1) / base)
    }
  }
}
