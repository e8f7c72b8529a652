// A plant's share of several depths together, such as a zone's.
import ./levels { Level, Percent }

const billion = 1_000_000_000

// The average of a plant's shares at these depths, to the nearest tenth of a percent. Each depth
// weighs the same, however many grains it has.
pub fn share(levels: [Level], plant: Int) -> Percent {
  require levels.size > 0 and levels.all(level => has_a_share(level, plant))

  // The exact average is `part / whole` tenths. The result is less than half a tenth below that,
  // and at most half a tenth and a billionth above it.
  spec part = 1000 * numerator(levels, plant)
  spec whole = levels.size * denominator(levels)
  claim 2 * (part - result.units * whole) < whole
  claim 1_000_000 * (result.units * whole - part) <= 500_001 * whole

  // Exact fractions would take a page seconds on a long core. Each share is rounded up to a
  // billionth, so that an average that's just halfway between two tenths still goes up.
  var billionths = 0
  for at, level in levels {
    invariant billionths >= 0
    invariant 0
      <= billionths * denominator(levels[..at]) - billion * numerator(levels[..at], plant)
      <= at * denominator(levels[..at])

    billionths += (level.grains[plant] * billion).ceil_div(level.total)
  }

  tenth = levels.size * (billion / 1000)
  Percent.units((2 * billionths + tenth) / (2 * tenth))
}

fn has_a_share(level: Level, plant: Int) -> Bool {
  level.total > 0 and level.grains.get(plant) is some(grains) and grains >= 0
}

// The shares add up to exactly `numerator / denominator`.
spec fn numerator(levels: [Level], plant: Int) -> Int {
  last = levels.last() else return 0
  above = levels[..levels.size - 1]
  numerator(above, plant) * last.total + (last.grains.get(plant) else 0) * denominator(above)
}

spec fn denominator(levels: [Level]) -> Int {
  claim if every level in levels { level.total > 0 } { result > 0 }

  last = levels.last() else return 1
  denominator(levels[..levels.size - 1]) * last.total
}
