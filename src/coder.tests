import random

fn encode(choices: [Choice]) -> List<Letter> {
  var encoder = Encoder.new()
  for choice in choices { encoder.put(choice.is_yes, choice.chance) }
  encoder.finish()
}

fn decode(letters: [Letter], chances: [Chance]) -> List<Choice> {
  var decoder = Decoder.new(letters), choices = List<Choice>()
  for chance in chances { choices.push(Choice { is_yes: decoder.get(chance), chance }) }
  decoder.finish()
  choices
}

const even: Chance = certainty / 2

test "worked by hand" {
  // No and then yes is the interval from 1/2 to 3/4, which starts at 13/26. Five noes leave the
  // interval from 31/32, and the first two-letter fraction in that is 25/26 + 5/676.
  (yes, no) = (Choice { is_yes: true, chance: even }, Choice { is_yes: false, chance: even })
  expect encode([]) == [0]
  expect encode([no, yes]) == [13]
  expect encode([no; 5]) == [25, 5]
}

test "any choices read back, however unlikely" (choices: List<Choice>) {
  expect decode(encode(choices), choices.map(choice => choice.chance)) == choices
}

test "choices cost their information, rounded up to a letter" (choices: List<Choice>) {
  var information = 0.0
  for choice in choices {
    share = if choice.is_yes { choice.chance } else { certainty - choice.chance }
    information += (F64(certainty) / F64(share)).ln() / F64(26).ln()
  }

  expect information - 1e-6 <= F64(encode(choices).size) <= information + 1.0 + 1e-6
}

test "a carry passes through a long run of Z's" (seed: Int) {
  // Decoding "B" gives choices whose interval keeps straddling it, so that it starts at "AZZZ…".
  var rng = random.new(seed), encoder = Encoder.new()
  just_b: List<Letter> = [1]
  var decoder = Decoder.new(just_b)
  while encoder.letters.size < 8 {
    chance = rng.between(certainty / 4, certainty / 2)
    encoder.put(decoder.get(chance), chance)
  }

  expect alphabet.spell(encoder.letters) == "AZZZZZZZ"

  encoder.put(false, certainty - 1)  // The very top of the interval is past "B".
  expect alphabet.spell(encoder.letters[..8]) == "BAAAAAAA"
}

test "only the encoder's own ending is accepted" {
  expect decode([13], [even]) succeeds
  expect decode([14], [even]) fails :miscopied
  expect decode([], [even]) fails :too_short
  expect decode([13, 0], [even]) fails :too_long
}

test "no probability rounds to a certainty" {
  expect to_chance(0.5) == even
  expect to_chance(each(0.0, 1e-300, -0.1, -F64.infinity())) == 1
  expect to_chance(each(1.0, 1.0 - 1e-12, 1.1, F64.infinity())) == certainty - 1
}

test share_of {
  1, 2                 => even
  1, 3                 => 1_431_655_765
  2, 3                 => 2_863_311_531
  1, 8_000_002         => 537
  8_000_001, 8_000_002 => 4_294_966_759
}
