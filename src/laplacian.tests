import random
import ./blends { Blends }
import ./frontier { Frontier }
import ./kirchhoff
import ./maze { Maze }
import ./nursery
import ./plain
import ./samples { SmallLength }

// Takes the same steps as a Survey, and gives `is_open` each probability before it's rounded.
fn decide_walls(garden: Garden, is_open: nonblocking fn(Wall, F64) -> Bool) {
  var inverse = InverseLaplacian.new(garden), pending = Blends.suited_to(garden), has_more = true
  while has_more {
    has_more = pending.advance(
      segment => for position in 2 * segment.start..2 * segment.end {
        wall = garden.wall_at(position)
        probability = inverse.measure(wall, segment)
        inverse.decide(wall, probability, is_open(wall, probability))
      }
    )
  }

  expect not inverse.is_spoiled
}

// The probability that each wall between two cells is given, on the way to this maze.
fn probabilities(maze: Maze) -> List<F64> {
  var found = List<F64>(), walls = List<Wall>()
  decide_walls(maze.garden, (wall, probability) => {
    if not wall.is_outer() {
      found.push(probability)
      walls.push(wall)
    }

    maze.is_open(wall)
  })

  expect walls == samples.walls_of(maze.garden)
  found
}

test "each probability is the exact share of the mazes that remain" (seed: Int) {
  for (width, height) in [(1, 4), (4, 1), (2, 7), (3, 3), (4, 5), (5, 4), (7, 3), (9, 2)] {
    garden = Garden { width, height }
    maze = nursery.grow(garden, seed)
    answers = samples.walls_of(garden).map(wall => maze.is_open(wall))
    for i, probability in probabilities(maze) {
      share = F64(kirchhoff.count_mazes(garden, answers[..i] + [true]))
        / F64(kirchhoff.count_mazes(garden, answers[..i]))
      expect (probability - share).abs() < 1e-13
    }
  }
}

test "errors don't build up: a large maze's probabilities multiply to one over the count" {
  (width, height) = each((30, 30), (2, 3000))
  garden = Garden { width, height }
  maze = nursery.grow(garden, 1)
  walls = samples.walls_of(garden)
  var information = 0.0
  for i, probability in probabilities(maze) {
    information -= (if maze.is_open(walls[i]) { probability } else { 1.0 - probability }).ln()
  }

  expect (information - kirchhoff.log_maze_count(garden)).abs() < 1e-9
}

test "the probabilities match the plain version's to the last bit" (
  width: SmallLength,
  height: SmallLength,
  seed: Int,
) {
  maze = nursery.grow(Garden { width, height }, seed)
  expect probabilities(maze) == plain.probabilities(maze)
}

test "the probabilities match the plain version's, however a width falls among the bands" {
  maze = nursery.grow(Garden { width: each(15..=32), height: 5 }, 1)
  expect probabilities(maze) == plain.probabilities(maze)
}

// Ways to answer the walls that aren't forced. A fixed habit leads to the most lopsided odds.
type Habit = open | hedge | unlikelier | likelier | teeth | rungs | at_random

test "every answer's probability is far from 0, and a forced one's is 1" {
  habit = each(Habit.all)
  (width, height) = each((1, 50), (2, 2000), (40, 40), (90, 4))
  garden = Garden { width, height }
  var frontier = Frontier.new(garden), rng = random.new(1)
  decide_walls(garden, (wall, probability) => {
    forced = frontier.forced_answer(wall)
    if forced is some(answer) {
      expect (probability - F64(Int(answer))).abs() < 1e-12
    } else {
      least = 1.0 / F64(width + 3)
      expect least <= probability <= 1.0 - least
    }

    is_open = forced else match habit {
      :open => true
      :hedge => false
      :unlikelier => probability < 0.5
      :likelier => probability > 0.5
      :teeth => wall.side == :north
      :rungs => wall.side == :west
      :at_random => rng.chance(0.5)
    }

    frontier.record(wall, is_open)
    is_open
  })
}

test "a certain answer is divided by 1" {
  expect update_scale(1.0, true) == -1.0 and update_scale(0.0, false) == 1.0
  expect update_scale(0.25, true) == -4.0 and update_scale(0.75, false) == 4.0
}

test "an impossible answer, or a probability that isn't a number, never reaches the division" {
  expect update_scale(each(0.0, -0.0, 1e-16, -0.5), true) is none
  expect update_scale(each(1.0, 1.0 - 1e-16, 1.5), false) is none
  expect update_scale(each(F64.nan(), F64.infinity(), -F64.infinity()), each(true, false)) is none
}

test "an impossible answer or a NaN spoils the inverse for good, and changes nothing else" {
  (probability, is_open) = each((0.0, true), (1.0, false), (F64.nan(), true), (F64.nan(), false))
  var inverse = InverseLaplacian.new(Garden { width: 2, height: 2 })
  expected = InverseLaplacian { ..inverse, is_spoiled: true }
  wall = Wall { x: 1, y: 1, side: each(Side.all) }
  inverse.decide(wall, probability, is_open)
  expect inverse == expected

  inverse.decide(wall, 0.5, is_open)
  expect inverse.is_spoiled
}
