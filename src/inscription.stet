// An inscription is a header with the garden's size, and then the arithmetic code of its walls.
//
// A maze's probabilities multiply to one over the number of mazes, so the code has as many letters
// as that number has digits in base 26.
import ./alphabet { Illegible, Letter }
import ./coder { Chance, Decoder, Encoder }
import ./garden { Garden, Wall }
import ./header
import ./maze { Maze }
import ./survey

pub fn encode(maze: Maze) -> Text {
  tested claim decodes_to(result, maze)

  choices = choices_in(maze)
  var encoder = Encoder.new()
  for i, chance in choices.chances { encoder.put(choices.answers[i], chance) }
  inscription = alphabet.spell(header.write(maze.garden) + encoder.finish())

  // A carving can't be corrected. Each chance depends only on the answers before it, so a decoder
  // that gets the same answers from these chances takes the same walk.
  if not reads_back(inscription, maze.garden, choices) {
    panic("the inscription doesn't decode to its maze")
  }

  inscription
}

pub fn decode(inscription: [u8]) -> Maze {
  letters = alphabet.read(inscription)
  (garden, body) = header.read(letters)
  var decoder = Decoder.new(body)

  // A few stray letters mustn't start the work of a vast garden. A corridor has no choices to read,
  // however long it is, so its code can be judged at once.
  if body.size < min_letters(garden) { fail Illegible.too_short }
  if min(garden.width, garden.height) == 1 { decoder.finish() }

  maze = walk_upright(garden, (_, chance) => decoder.get(chance))
  decoder.finish()
  maze
}

fn decodes_to(inscription: Str, maze: Maze) -> Bool {
  (decode(inscription) == maze) catch _ { false }
}

// An update costs the square of the width, so a wide garden is walked as its transpose.
fn walk_upright(garden: Garden, is_open: nonblocking fn(Wall, Chance) -> Bool) -> Maze {
  if garden.width <= garden.height { return survey.walk(garden, is_open) }
  survey
    .walk(garden.transposed(), (wall, chance) => is_open(wall.transposed(), chance))
    .transposed()
}

// Running a hedge either north or west from each inner post always makes a maze, so each post needs
// at least a bit. A letter holds less than five.
fn min_letters(garden: Garden) -> Int { (garden.width - 1) * (garden.height - 1) / 5 }

// The walls that could go either way, with whether each is open and the chance that it had.
type Choices { answers: List<Bool>, chances: List<u32> }

fn choices_in(maze: Maze) -> Choices {
  var choices = Choices { answers: [], chances: [] }
  choices.answers.reserve(maze.garden.wall_count())
  choices.chances.reserve(maze.garden.wall_count())
  walked = walk_upright(maze.garden, (wall, chance) => {
    is_open = maze.is_open(wall)
    choices.answers.push(is_open)
    choices.chances.push(u32(chance))
    is_open
  })

  if walked != maze { panic("a maze's own answers lead to another maze") }
  choices
}

fn reads_back(inscription: Str, garden: Garden, choices: Choices) -> Bool {
  {
    letters = alphabet.read(inscription)
    (found, body) = header.read(letters)
    var decoder = Decoder.new(body)
    for i, chance in choices.chances {
      if decoder.get(chance) != choices.answers[i] { return false }
    }

    decoder.finish()
    found == garden
  } catch _ {
    false
  }
}
