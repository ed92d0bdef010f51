import ./garden { Length }

fn spelled(width: Length, height: Length) -> Text {
  alphabet.spell(write(Header { garden: Garden { width, height }, gate_count: 0 }))
}

test spelled {
  1, 13    => "AM"
  14, 2    => "NAB"
  30, 30   => "ODOD"
  182, 183 => "ZMNNA"
}

fn spelled_with_gates(width: Length, height: Length, gate_count: Size) -> Text {
  alphabet.spell(write(Header { garden: Garden { width, height }, gate_count }))
}

test spelled_with_gates {
  1, 1, 4     => "AAAD"
  6, 4, 2     => "AFDB"
  30, 30, 120 => "AODODVC"
}

test "a number reads back, whatever follows it" (number: Number, rest: List<Letter>) {
  letters = spell_number(number) + rest
  (found, after) = read_number(letters, max_places, :too_large)
  expect found == number and after == rest
}

fn header_in(text: Str) -> Header {
  letters = alphabet.read(text)
  read(letters).0
}

fn garden_of(text: Str) -> Garden { header_in(text).garden }

test "an A is a width if at most one letter follows the height, and otherwise marks gates" {
  expect header_in(each("AC", "ACA", "ACN"))
    == Header { garden: Garden { width: 1, height: 3 }, gate_count: 0 }
  expect header_in(each("ACAB", "ACABXYZ"))
    == Header { garden: Garden { width: 3, height: 1 }, gate_count: 2 }
  expect header_in(each("ACNA", "ACAN")) fails :too_short
}

test "any garden may be all gates, but can't have one more, or one more row" (width: Length) {
  garden = Garden { width, height: 4_000_000 / width }
  gate_count = 2 * (width + garden.height)
  start = [gated_mark] + numeral_of(width)
  expect read(start + numeral_of(garden.height) + numeral_of(gate_count)).0
    == Header { garden, gate_count }
  expect read(start + numeral_of(garden.height) + numeral_of(gate_count + 1)) fails :too_many_gates
  expect read(start + numeral_of(garden.height + 1) + numeral_of(1)) fails :too_large
}

test "a header has to be whole, and its garden has to fit" {
  expect garden_of("NABXYZ") == Garden { width: 14, height: 2 }
  expect garden_of(each("", "A", "N", "AZ")) fails :too_short
  expect garden_of(each("ZZZZZZZZZZZZZZZZZZZZZZZZAA", "ZZZZZAZZZZZA")) fails :too_large
}

test "the tallest garden of any width is read, and one more row is refused" (width: Length) {
  height = 4_000_000 / width
  expect read(numeral_of(width) + numeral_of(height)).0.garden == Garden { width, height }
  expect read(numeral_of(width) + numeral_of(height + 1)) fails :too_large
  expect read(numeral_of(height + 1) + numeral_of(width)) fails :too_large
}

// As `spell_number`, but for a number past the limit too.
fn numeral_of(number: Int) -> List<Letter> {
  var letters = List<Letter>(), rest = number
  while rest > 0 {
    letters.insert(0, u8((rest - 1) % 13 + if letters.is_empty() { 0 } else { 13 }))
    rest = (rest - 1) / 13
  }

  letters
}
