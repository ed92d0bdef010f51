// Gardens and mazes for the other tests.
import ./garden { Garden, Wall }
import ./maze { Maze }

pub fn walls_of(garden: Garden) -> List<Wall> {
  var walls = List<Wall>()
  garden.each_wall(wall => walls.push(wall))
  walls
}

// The walls that the set bits pick out.
pub fn chosen_walls(garden: Garden, bits: Int) -> List<Wall> {
  var chosen = List<Wall>()
  for i, wall in walls_of(garden) {
    if (bits >> i) & 1 == 1 { chosen.push(wall) }
  }

  chosen
}

// Finds every maze by trying every layout.
pub fn all_mazes(garden: Garden) -> List<Maze> {
  var mazes = List<Maze>()
  for bits in 0..1 << walls_of(garden).size {
    open = chosen_walls(garden, bits)
    mazes.push(Maze.build(garden, wall => open.has(wall)) catch _ { continue })
  }

  mazes
}

// The side of a garden that's quick to test.
pub type SmallLength = Int where 1 <= it <= 14
