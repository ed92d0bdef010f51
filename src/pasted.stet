// Editors and emails add two characters that nobody can see. They're taken out as the input is
// read, so a plan's columns are counted without them.

const byte_order_mark = "\u{feff}".bytes
const no_break_space = "\u{a0}".bytes

// Drops one byte-order mark from the very start, and makes each no-break space an ordinary one.
pub fn tidy(take text: List<u8>) -> List<u8> {
  claim result == tidied(old text)
  claim never panics

  if text.starts_with(byte_order_mark) { text.remove_range(0, byte_order_mark.size) }

  // A text may be large, so it isn't copied for nothing.
  if text.contains(no_break_space) { text.replace(no_break_space, " ") } else { text }
}

spec fn tidied(text: [u8]) -> [u8] {
  spaced(if byte_order_mark.is_prefix_of(text) { text[byte_order_mark.size..] } else { text })
}

spec fn spaced(text: [u8]) -> [u8] { text.replace(no_break_space, " ") }

pub proof fn leading_mark_is_ignored(text: [u8]) {
  require not byte_order_mark.is_prefix_of(text)
  claim tidied(byte_order_mark + text) == tidied(text)
}

// This holds of any one space, and so of any number of them.
pub proof fn no_break_space_is_a_space(before: [u8], after: [u8]) {
  claim tidied(before + no_break_space + after) == tidied(before + " ".bytes + after)

  spaces_agree(before, after)
  if byte_order_mark.is_prefix_of(before) { spaces_agree(before[byte_order_mark.size..], after) }
}

proof fn spaces_agree(before: [u8], after: [u8]) {
  spec (unbroken, plain) = (before + no_break_space + after, before + " ".bytes + after)

  decreases before.size

  claim spaced(unbroken) == spaced(plain)

  if before.is_empty() {
    first_step(unbroken)
  } else {
    spec step = if no_break_space.is_prefix_of(before) { 2 } else { 1 }
    spaces_agree(before[step..], after)
  }
}

// `replace` is defined by searching, but it comes to the same as going a character at a time.
proof fn first_step(text: [u8]) {
  require not text.is_empty()
  claim spaced(text)
    == if no_break_space.is_prefix_of(text) {
      " ".bytes + spaced(text[2..])
    } else {
      text[..1] + spaced(text[1..])
    }
}
