fn spelled(width: Length, height: Length) -> Text {
  alphabet.spell(write(Garden { width, height }))
}

test spelled {
  1, 13    => "AM"
  14, 2    => "NAB"
  30, 30   => "ODOD"
  182, 183 => "ZMNNA"
}

test "a length reads back, whatever follows it" (length: Length, rest: List<Letter>) {
  letters = spell_length(length) + rest
  (found, after) = read_length(letters)
  expect found == length and after == rest
}

fn garden_of(text: Str) -> Garden {
  letters = alphabet.read(text)
  read(letters).0
}

test "a header has to be whole, and its garden has to fit" {
  expect garden_of("NABXYZ") == Garden { width: 14, height: 2 }
  expect garden_of(each("", "A", "N", "AZ")) fails :too_short
  expect garden_of(each("ZZZZZZZZZZZZZZZZZZZZZZZZAA", "ZZZZZAZZZZZA")) fails :too_large
}
