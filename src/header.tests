fn spelled(width: Length, height: Length) -> Text {
  alphabet.spell(write(Garden { width, height }))
}

test spelled {
  1, 13    => "AM"
  14, 2    => "NAB"
  30, 30   => "ODOD"
  182, 183 => "ZMNNA"
}

test "a length reads back, whatever follows it" (length: Length, rest: List<Letter>) {
  letters = spell_length(length) + rest
  (found, after) = read_length(letters)
  expect found == length and after == rest
}

fn garden_of(text: Str) -> Garden {
  letters = alphabet.read(text)
  read(letters).0
}

test "a header has to be whole, and its garden has to fit" {
  expect garden_of("NABXYZ") == Garden { width: 14, height: 2 }
  expect garden_of(each("", "A", "N", "AZ")) fails :too_short
  expect garden_of(each("ZZZZZZZZZZZZZZZZZZZZZZZZAA", "ZZZZZAZZZZZA")) fails :too_large
}

test "the tallest garden of any width is read, and one more row is refused" (width: Length) {
  height = 4_000_000 / width
  expect read(numeral_of(width) + numeral_of(height)).0 == Garden { width, height }
  expect read(numeral_of(width) + numeral_of(height + 1)) fails :too_large
  expect read(numeral_of(height + 1) + numeral_of(width)) fails :too_large
}

// As `spell_length`, but for a number past the limit too.
fn numeral_of(number: Int) -> List<Letter> {
  var letters = List<Letter>(), rest = number
  while rest > 0 {
    letters.insert(0, u8((rest - 1) % 13 + if letters.is_empty() { 0 } else { 13 }))
    rest = (rest - 1) / 13
  }

  letters
}
