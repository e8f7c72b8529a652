// Finds where the vegetation changed most, which is where another sample would tell the most.
import ../share/depths { Depth }
import ../share/levels { Level }
import ./likeness
import ./plants { Minimum, PlantType }
import ./zoning

// Two neighboring depths, and the one to sample between them if there's room.
pub data Gap { upper: Depth, lower: Depth, middle: Depth? }

// Of the depths that reach the minimum, the two neighbors that are least alike. There's none unless
// two of them differ.
pub fn sharpest_change(levels: [Level], plant_types: [PlantType], minimum: Minimum) -> Gap? {
  spec enough = levels.filter(level => level.total >= minimum)
  claim if result is some(gap) {
    any i in 0..enough.size - 1 {
      enough[i].depth == gap.upper and enough[i + 1].depth == gap.lower
    }
  }

  claim if result is some(gap) {
    if gap.middle is some(depth) {
      gap.upper < depth < gap.lower
    } else {
      gap.lower - gap.upper <= 0.1
    }
  }

  remaining = zoning.remaining(levels, minimum)
  at = try first_largest(changes(remaining, plant_types))
  (upper, lower) = (remaining[at].depth, remaining[at + 1].depth)
  Gap { upper, lower, middle: halfway(upper, lower) }
}

// How much each depth but the last differs from the next.
fn changes(levels: [Level], plant_types: [PlantType]) -> List<Int> {
  profiles = levels.map(level => likeness.profile(level, plant_types))
  List.filled_by(max(profiles.size - 1, 0), i => {
    likeness.billionths(likeness.distance(profiles[i], profiles[i + 1]))
  })
}

fn first_largest(amounts: [Int]) -> Size? {
  largest = try amounts.max()
  if largest == 0 { none } else { amounts.find(largest) }
}

fn halfway(upper: Depth, lower: Depth) -> Depth? {
  if lower - upper <= 0.1 { return none }
  Depth.units((upper.units + lower.units) / 2)
}
