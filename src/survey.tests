import random
import ./kirchhoff
import ./samples { SmallLength }

// Ends a code with enough further choices to bring out every digit of its interval.
fn every_digit(take encoder: Encoder) -> List<Letter> {
  for _ in 0..100 { encoder.put(false, 1 << 31) }
  encoder.finish()
}

test "it codes just the walls that can go either way, with their exact chances" (seed: Int) {
  var rng = random.new(seed), expected = Encoder.new(), decided = List<Bool>()
  garden = Garden { width: 1 + rng.below(5), height: 1 + rng.below(5) }
  maze = Maze.build(garden, _ => {
    remaining = kirchhoff.count_mazes(garden, decided)
    open = kirchhoff.count_mazes(garden, decided + [true])
    is_open = open == remaining or (open > 0 and rng.chance(0.5))
    if 0 < open < remaining {
      expected.put(is_open, ((open << 32) + remaining / 2) / remaining)
    }

    decided.push(is_open)
    is_open
  })

  var survey = Survey.new(garden, :writing(maze, Encoder.new()))
  survey.walk(garden)
  expect survey.guide is :writing(_, encoder) and every_digit(encoder) == every_digit(expected)
}

test "any letters lead to a maze" (width: SmallLength, height: SmallLength, code: List<Letter>) {
  garden = Garden { width, height }
  var survey = Survey.new(garden, :reading(Decoder.new(code)))
  survey.walk(garden)
  maze = survey.frontier.finish()
  expect read_code(garden, 0, write_code(maze)) == maze
}
