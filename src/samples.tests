// Gardens and mazes for the other tests.
import random
import ./garden { Border, Garden, Wall }
import ./maze { Maze }

pub fn walls_of(garden: Garden) -> List<Wall> {
  var walls = List<Wall>()
  garden.each_wall(wall => walls.push(wall))
  walls
}

// The walls that the set bits pick out.
pub fn chosen_walls(garden: Garden, bits: Int) -> List<Wall> {
  var chosen = List<Wall>()
  for i, wall in walls_of(garden) {
    if (bits >> i) & 1 == 1 { chosen.push(wall) }
  }

  chosen
}

// Finds every maze by trying every layout.
pub fn all_mazes(garden: Garden) -> List<Maze> {
  var mazes = List<Maze>()
  for bits in 0..1 << walls_of(garden).size {
    open = chosen_walls(garden, bits)
    mazes.push(Maze.build(garden, wall => open.has(wall)) catch _ { continue })
  }

  mazes
}

// Opens the gates at these borders, and this far along them.
pub fn with_gates_at(maze: Maze, spots: [(Border, Int)]) -> Maze {
  var gates = maze.garden.no_gates()
  for (border, along) in spots { gates[maze.garden.place(border, along)] = true }
  maze.with_gates(gates)
}

// Any number of gates is as likely as any other, from none to all.
pub fn random_gates(garden: Garden, seed: Int) -> List<Bool> {
  var rng = random.new(seed)
  count = rng.below(garden.place_count() + 1)
  var gates = List.filled_by(garden.place_count(), place => place < count)
  rng.shuffle(edit gates)
  gates
}

// The side of a garden that's quick to test.
pub type SmallLength = Int where 1 <= it <= 14
