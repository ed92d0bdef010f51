// Reads a list of gates, such as N1,E4. A name is a border's initial, and then the number of a cell
// along it, counting from 1 at the west or the north.
import ./garden { Border, Garden }

pub type Misnamed = no_names | malformed(Text) | off_garden(Text) | repeated(Text)

pub Misnamed is Shown {
  fn text(self) -> LogLine {
    match self {
      :no_names => "it needs at least one name, such as N1"
      :malformed(name) => "{quoted_line(name)} isn't N, E, S or W and then a cell's number"
      :off_garden(name) => "{quoted_line(name)} is off the garden"
      :repeated(name) => "{quoted_line(name)} is repeated"
    }
  }
}

// Returns whether each place is a gate. Fails at the first name that's at fault.
pub fn read(garden: Garden, names: Str) -> List<Bool> {
  claim if succeeds { result.size == garden.place_count() }
  claim never panics

  if names.is_empty() { fail Misnamed.no_names }
  var gates = garden.no_gates()
  for name in names.split(',') {
    place = place_named(garden, name)
    if gates[place] { fail Misnamed.repeated(name) }
    gates[place] = true
  }

  gates
}

fn place_named(garden: Garden, name: Str) -> Size {
  claim if succeeds { result < garden.place_count() }

  if name.size < 2 { fail Misnamed.malformed(name) }
  border = border_of(name.bytes[0].lower_ascii()) else fail Misnamed.malformed(name)
  digits = name.bytes[1..]
  if not digits.all(byte => byte.is_digit()) { fail Misnamed.malformed(name) }

  number = digits.parse_digits(10) else fail Misnamed.off_garden(name)
  if not (1 <= number <= garden.length_of(border)) { fail Misnamed.off_garden(name) }
  garden.place(border, number - 1)
}

table border_of(initial: u8) -> Border? {
  'n'  => :north
  'e'  => :east
  's'  => :south
  'w'  => :west
  else => none
}
