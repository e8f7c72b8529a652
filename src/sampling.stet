// Finds where the vegetation changed most, which is where another sample would tell the most.
import ../share/depths { Depth, SamplingStep }
import ../share/levels { Level }
import ./likeness
import ./plants { Minimum, PlantType }
import ./zoning

// Two neighboring depths, and the one to sample between them if the core's step leaves room.
pub data Gap { upper: Depth, lower: Depth, middle: Depth? }

// Of the depths that reach the minimum, the two neighbors that are least alike. There's none unless
// two of them differ.
pub fn sharpest_change(
  levels: [Level],
  plant_types: [PlantType],
  minimum: Minimum,
  step: SamplingStep,
) -> Gap? {
  spec enough = levels.filter(level => level.total >= minimum)
  claim if result is some(gap) {
    any i in 0..enough.size - 1 {
      enough[i].depth == gap.upper
        and enough[i + 1].depth == gap.lower
        and is_least_alike(enough, i, plant_types)
    }
  }

  claim (result is none)
    == every i in 0..enough.size - 1 { change_below(enough, i, plant_types) <= 0 }

  claim if result is some(gap) and gap.middle is some(depth) {
    depth.units % step.units == 0 and is_nearest_halfway(depth, gap, step)
  }

  // Nobody is sent outside the gap, or left without advice while it has a depth to sample.
  claim if result is some(gap) {
    if gap.middle is some(depth) {
      gap.upper < depth < gap.lower
    } else {
      every n: Int { not (gap.upper.units < n * step.units < gap.lower.units) }
    }
  }

  remaining = zoning.remaining(levels, minimum)
  at = try first_largest(changes(remaining, plant_types))
  (upper, lower) = (remaining[at].depth, remaining[at + 1].depth)
  Gap { upper, lower, middle: depth_to_sample(upper, lower, step) }
}

// No multiple of the step is nearer to exactly halfway, and any that's as near is deeper.
spec fn is_nearest_halfway(depth: Depth, gap: Gap, step: SamplingStep) -> Bool {
  twice_halfway = gap.upper.units + gap.lower.units
  every n: Int {
    (own, other) = (2 * depth.units - twice_halfway, 2 * n * step.units - twice_halfway)
    own.abs() < other.abs() or own.abs() == other.abs() and own <= other
  }
}

// No two neighbors differ more than this depth and the next, and every shallower pair differs less.
spec fn is_least_alike(levels: [Level], at: Int, plant_types: [PlantType]) -> Bool {
  require 0 <= at < levels.size - 1

  change = change_below(levels, at, plant_types)
  (every i in 0..levels.size - 1 { change_below(levels, i, plant_types) <= change })
    and (every i in 0..at { change_below(levels, i, plant_types) < change })
}

spec fn change_below(levels: [Level], at: Int, plant_types: [PlantType]) -> Int {
  require 0 <= at < levels.size - 1

  likeness.unlikeness(levels[at], levels[at + 1], plant_types)
}

// Two cores that differ only at depths below the minimum get the same suggestion. This is here to
// be proved, and nothing calls it.
pub fn thin_depths_never_decide(
  one: [Level],
  other: [Level],
  plant_types: [PlantType],
  minimum: Minimum,
  step: SamplingStep,
) -> Bool {
  require one.filter(level => level.total >= minimum)
    == other.filter(level => level.total >= minimum)
  claim result

  sharpest_change(one, plant_types, minimum, step)
    == sharpest_change(other, plant_types, minimum, step)
}

// Any two steps give the same least alike depths. This too is only here to be proved.
pub fn the_step_never_picks_the_pair(
  levels: [Level],
  plant_types: [PlantType],
  minimum: Minimum,
  one: SamplingStep,
  other: SamplingStep,
) -> Bool {
  claim result

  first = sharpest_change(levels, plant_types, minimum, one)
  second = sharpest_change(levels, plant_types, minimum, other)
  first?.upper == second?.upper and first?.lower == second?.lower
}

// How much each depth but the last differs from the next.
fn changes(levels: [Level], plant_types: [PlantType]) -> List<Int> {
  claim result.size == max(levels.size - 1, 0)
  claim every i, change in result { change == change_below(levels, i, plant_types) }

  profiles = likeness.profiles(levels, plant_types)
  List.filled_by(max(profiles.size - 1, 0), i => {
    likeness.billionths(likeness.distance(profiles[i], profiles[i + 1]))
  })
}

fn first_largest(amounts: [Int]) -> Size? {
  largest = try amounts.max()
  if largest <= 0 { none } else { amounts.find(largest) }
}

// The multiple of the step that's nearest to halfway, and the shallower in a tie. If that one isn't
// strictly between the two depths, no other is.
fn depth_to_sample(upper: Depth, lower: Depth, step: SamplingStep) -> Depth? {
  steps = (upper.units + lower.units + step.units - 1) / (2 * step.units)
  nearest = steps * step.units
  if upper.units < nearest < lower.units { Depth.units(nearest) } else { none }
}
