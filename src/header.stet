// An inscription starts with the garden's width and then its height.
//
// Each is written in bijective base 13, whose digits run from 1 to 13, with the highest digit
// first. The last digit is a letter from A to M, and the others are from N to Z. So 1 is A, 13 is
// M, 14 is NA and 182 is ZM, and no number has two spellings.
import ./alphabet { Illegible, Letter }
import ./garden { Garden, Length }

const base = alphabet.radix / 2

pub fn write(garden: Garden) -> List<Letter> {
  spell_length(garden.width) + spell_length(garden.height)
}

// Returns the garden, and the letters after the header.
pub fn read(letters: [Letter]) -> (Garden, [Letter]) {
  claim never panics

  (width, after_width) = read_length(letters)
  (height, body) = read_length(after_width)
  (Garden.sized(width, height) else fail Illegible.too_large, body)
}

fn spell_length(length: Length) -> List<Letter> {
  var letters: List<Letter> = [u8((length - 1) % base)]
  var rest = (length - 1) / base
  while rest > 0 {
    letters.insert(0, u8(base + (rest - 1) % base))
    rest = (rest - 1) / base
  }

  letters
}

fn read_length(letters: [Letter]) -> (Length, [Letter]) {
  var higher = 0
  for at, letter in letters {
    length = Length.of(higher * base + letter % base + 1) else fail Illegible.too_large
    if letter < base { return (length, letters[at + 1..]) }
    higher = length
  }

  fail Illegible.too_short
}
