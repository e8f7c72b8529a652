// How alike two depths are.
import ../share/levels { Level }
import ./plants { PlantType }

// The square roots of a depth's shares, for the plant types in the total. Without the roots, the
// few plants that shed the most pollen would drown out the rest.
pub type Profile = List<F64>

pub fn profile(level: Level, plant_types: [PlantType]) -> Profile {
  require level.total > 0

  // Every type in the total shapes the zones, and no other does.
  claim are_the_roots(result, level, plant_types)

  var roots = List<F64>()
  for i, plant in plant_types {
    invariant are_the_roots(roots, level, plant_types[..i])

    if plant.is_in_total { roots.push((F64(level.grains[i]) / F64(level.total)).sqrt()) }
  }

  roots
}

spec fn are_the_roots(roots: [F64], level: Level, plant_types: [PlantType]) -> Bool {
  roots.size == plant_types.count(plant => plant.is_in_total) and every i, plant in plant_types {
    if plant.is_in_total {
      roots.get(plant_types[..i].count(earlier => earlier.is_in_total)) is some(root)
        and level.grains.get(i) is some(grains)
        and identical(root, (F64(grains) / F64(level.total)).sqrt())
    }
  }
}

pub fn profiles(levels: [Level], plant_types: [PlantType]) -> List<Profile> {
  claim result.size == levels.size
  claim every i, level in levels { identical(result[i], profile(level, plant_types)) }

  levels.map(level => profile(level, plant_types))
}

// The squared chord distance, from 0 for the same shares to 2 for no plant in common.
pub fn distance(a: [F64], b: [F64]) -> F64 {
  claim identical(result, sum_of_squares(a, b, a.size))

  var sum = 0.0
  for i, root in a {
    invariant identical(sum, sum_of_squares(a, b, i))

    sum += (root - b[i]) * (root - b[i])
  }

  sum
}

// The first `count` differences, squared and added up.
pub spec fn sum_of_squares(a: [F64], b: [F64], count: Int) -> F64 {
  if not (0 < count <= min(a.size, b.size)) { return 0.0 }
  sum_of_squares(a, b, count - 1) + (a[count - 1] - b[count - 1]) * (a[count - 1] - b[count - 1])
}

// Distances are compared as whole billionths, so that rounding error doesn't decide a tie.
pub fn billionths(amount: F64) -> Int {
  (amount * 1e9).round().to_int() else panic("distances are small and finite")
}

// How unlike two depths are. The code works out each profile only once, so this is for claims.
pub fn unlikeness(a: Level, b: Level, plant_types: [PlantType]) -> Int {
  billionths(distance(profile(a, plant_types), profile(b, plant_types)))
}
