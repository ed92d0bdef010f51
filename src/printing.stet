// What plans and pictures share: no printed line ends in a blank.

// Ends a line without the blanks that an east gate leaves.
pub fn end_at_gate(edit text: Text) {
  while text.bytes.last() == ' ' { _ = text.pop() }
  text.push('\n')
}
