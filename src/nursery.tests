import ./plan
import ./samples { SmallLength }

test "a seed always grows the same maze" (width: SmallLength, height: SmallLength, seed: Int) {
  garden = Garden { width, height }
  expect grow(garden, seed).garden == garden
  expect grow(garden, seed) == grow(garden, seed)
}

test "the 192 mazes of a 3 by 3 garden come up equally often" {
  var counts = Map<Text, Int>()
  for seed in 0..192 * 100 {
    counts.increment(plan.write(grow(Garden { width: 3, height: 3 }, seed)))
  }

  expect counts.size == 192

  // With 191 degrees of freedom, a fair sample exceeds 257 once in a thousand.
  chi_squared = counts.values().sum(count => (count - 100) * (count - 100)) / 100
  expect chi_squared < 257
}
