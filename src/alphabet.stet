// Inscriptions are written in the letters A to Z, which stand for 0 to 25.
import ./garden

pub const radix = 26

pub type Letter = u8 where it < radix

// Why some text isn't the inscription of any maze.
pub table Illegible | message: LogLine {
  not_a_letter      | "it should have only the letters A to Z"
  too_short         | "it has too few letters"
  too_long          | "it has too many letters"
  miscopied         | "a letter is wrong"
  too_large         | garden.size_rule
  too_many_gates    | "it has more gates than its outer hedge has room for"
}

// The letters in some text, whatever else it has.
pub spec fn letters_in(text: [u8]) -> [Letter] {
  last = text.last() else return []
  before = letters_in(text[..text.size - 1])
  match last {
    'A'..='Z' => before + [Letter(last - 'A')]
    'a'..='z' => before + [Letter(last - 'a')]
    else => before
  }
}

pub spec fn is_legible(text: [u8]) -> Bool {
  every byte in text { byte.is_letter() or byte.is_space() }
}

pub fn spell(letters: [Letter]) -> Text {
  claim is_legible(result) and letters_in(result) == letters

  var text = ""
  for letter in letters { text.push('A' + letter) }
  text
}

// Ignores case and white space, since a carving runs over many lines.
pub fn read(text: [u8]) -> List<Letter> {
  claim succeeds == is_legible(text)
  claim if succeeds { result == letters_in(text) }

  var letters = List<Letter>()
  for byte in text {
    match byte {
      'A'..='Z' => letters.push(byte - 'A')
      'a'..='z' => letters.push(byte - 'a')
      else => if not byte.is_space() { fail Illegible.not_a_letter }
    }
  }

  letters
}

expect spell([0, 1, 25]) == "ABZ"
expect read(" Ab\r\nz\t") == [0, 1, 25]
expect read(each("A@", "[", "`", "\{", "1", "É")) fails :not_a_letter

test "spelled letters read back" (letters: List<Letter>) { expect read(spell(letters)) == letters }
