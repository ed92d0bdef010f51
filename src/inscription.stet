// An inscription is a header with the garden's size and the number of gates, and then the
// arithmetic code of its gates and its walls.
//
// A maze's probabilities multiply to one over the number of mazes with that header, so the code has
// as many letters as that number has digits in base 26. Rounding can tip that by one, very near a
// power of 26.
import ./alphabet { Illegible, Letter, letters_in }
import ./coder
import ./garden { Garden }
import ./header { Header }
import ./layout
import ./maze { Design, Maze }
import ./survey
import ./tiling

pub fn encode(maze: Maze) -> Text {
  // Every inscription decodes to the very same maze, and is never refused.
  claim if decodes_to(result, maze) returns is_same { is_same }
  claim alphabet.is_legible(result) and spells(letters_in(result), maze)
  claim never panics except [survey.precision_is_lost, code_is_too_short]

  code = if is_wide(maze.garden) {
    survey.write_code(maze.transposed())
  } else {
    survey.write_code(maze)
  }

  // A code's length depends on the values of its chances, which no proof follows.
  if code.size < min_letters(maze.garden) { code_is_too_short() }
  alphabet.spell(header.write(header_of(maze)) + code)
}

pub fn decode(inscription: [u8]) -> Maze {
  // It accepts each maze's own letters, and no others.
  claim every maze: Maze {
    if alphabet.is_legible(inscription) and spells(letters_in(inscription), maze) {
      succeeds and result == maze
    }
  }

  claim if succeeds { spells(letters_in(inscription), result) }

  // No letters can hang it, or crash it, unless rounding has spoiled a probability.
  claim terminates
  claim never panics except [survey.precision_is_lost]

  letters = alphabet.read(inscription)
  (head, code) = header.read(letters)
  garden = head.garden
  prove every maze: Maze {
    spells(letters, maze) == (header_of(maze) == head and is_code_of(code, maze))
  } by {
    header_is_clear(letters, maze)
  }

  // A few stray letters mustn't start the work of a vast garden.
  if code.size < min_letters(garden) { fail Illegible.too_short }

  prove every maze: Maze {
    upright(maze).is_maze()
      and maze.design().transposed().transposed() == maze.design()
      and upright(maze).gate_count() == maze.gate_count()
  } by {
    layout.transposed_maze_is_maze(maze.layout())
    layout.transposing_twice(maze.layout())
  }

  if is_wide(garden) {
    survey.read_code(garden.transposed(), head.gate_count, code).transposed()
  } else {
    survey.read_code(garden, head.gate_count, code)
  }
}

fn header_of(maze: Maze) -> Header {
  Header { garden: maze.garden, gate_count: maze.gate_count() }
}

fn code_is_too_short() -> never { panic("decode would refuse the code as too short") }

fn decodes_to(inscription: Str, maze: Maze) -> Bool {
  (decode(inscription) == maze) catch _ { false }
}

// Apart from case and white space, whatever `decode` accepts is what `encode` writes for its maze.
pub proof fn maze_has_one_inscription(inscription: [u8]) {
  claim if decode(inscription) returns maze and encode(maze) returns own {
    letters_in(own) == letters_in(inscription)
  }

  if decode(inscription) returns maze and encode(maze) returns own {
    spelling_is_unique(letters_in(own), letters_in(inscription), maze)
  }
}

// An update costs the square of the width, so a wide garden is walked as its transpose.
fn is_wide(garden: Garden) -> Bool {
  // So the walk's width is at most the square root of `max_cells`, and always fits in the slots.
  claim (if result { garden.height } else { garden.width }) <= 2_000 < tiling.max_slots

  garden.width > garden.height
}

// Running a hedge either north or west from each inner post always makes a maze, so each post needs
// at least a bit. A letter holds less than five.
fn min_letters(garden: Garden) -> Int { (garden.width - 1) * (garden.height - 1) / 5 }

spec fn spells(letters: [Letter], maze: Maze) -> Bool {
  head = header.spelling(header_of(maze))
  head.is_prefix_of(letters) and is_code_of(letters[head.size..], maze)
}

spec fn is_code_of(code: [Letter], maze: Maze) -> Bool {
  coder.is_code(code, survey.all_choices(upright(maze))) and code.size >= min_letters(maze.garden)
}

spec fn upright(maze: Maze) -> Design {
  if is_wide(maze.garden) { maze.design().transposed() } else { maze.design() }
}

proof fn spelling_is_unique(one: [Letter], other: [Letter], maze: Maze) {
  require spells(one, maze), spells(other, maze)
  claim one == other

  start = header.spelling(header_of(maze)).size
  coder.code_is_unique(one[start..], other[start..], survey.all_choices(upright(maze)))
}

// No maze's letters can be mistaken for the start of a gated header.
proof fn header_is_clear(letters: [Letter], maze: Maze) {
  claim if spells(letters, maze) { header.starts(header_of(maze), letters) }

  if spells(letters, maze) and maze.garden.width == 1 and maze.gate_count() == 0 {
    start = header.spelling(header_of(maze)).size
    survey.plain_corridor_has_one_letter(letters[start..], upright(maze))
  }
}
