// Divides a core into zones.
import ../share/depths { Depth }
import ../share/levels { Level }
import ./likeness
import ./merging { Merge }
import ./plants { Minimum, PlantType }

pub data Zone { depths: List<Depth> }

// `zones` go from the top down. The positions in `merges` count only the depths that are in a zone.
// `supported_count` is how many zones the broken-stick test finds.
pub data Zoning { zones: List<Zone>, merges: List<Merge>, supported_count: Int }

// Gives as near to `wanted_count` zones as there can be, or else as many as the counts support.
pub fn divide(
  levels: [Level],
  plant_types: [PlantType],
  minimum: Minimum,
  wanted_count: Int?,
) -> Zoning {
  // Laid end to end, the zones are exactly the depths that reach the minimum, in their order.
  claim result.zones.flat_map(zone => zone.depths)
    == levels.filter(level => level.total >= minimum).map(level => level.depth)
  claim every zone in result.zones { zone.depths.size > 0 }

  divide_all(remaining(levels, minimum), plant_types, wanted_count)
}

// Two cores that differ only at depths below the minimum are divided in just the same way. This
// is here to be proved, and nothing calls it.
pub fn thin_depths_never_shape_the_zones(
  one: [Level],
  other: [Level],
  plant_types: [PlantType],
  minimum: Minimum,
  wanted_count: Int?,
) -> Bool {
  require one.filter(level => level.total >= minimum)
    == other.filter(level => level.total >= minimum)
  claim result

  divide(one, plant_types, minimum, wanted_count)
    == divide(other, plant_types, minimum, wanted_count)
}

pub fn remaining(levels: [Level], minimum: Minimum) -> List<Level> {
  levels.filter(level => level.reaches(minimum))
}

fn divide_all(levels: [Level], plant_types: [PlantType], wanted_count: Int?) -> Zoning {
  claim result.zones.flat_map(zone => zone.depths) == levels.map(level => level.depth)
  claim every zone in result.zones { zone.depths.size > 0 }

  merges = merging.merge_neighbors(levels.map(level => likeness.profile(level, plant_types)))
  supported_count = merging.supported_zone_count(merges)

  // To stop at some number of zones is to leave the last few merges unmade.
  zone_count = (wanted_count else supported_count).clamp(1, merges.size + 1)
  open_seams = merges[merges.size + 1 - zone_count..].map(merge => merge.seam)
  Zoning { zones: cut(levels.map(level => level.depth), open_seams), merges, supported_count }
}

fn cut(depths: [Depth], seams: [Int]) -> List<Zone> {
  claim result.flat_map(zone => zone.depths) == depths
  claim every zone in result { zone.depths.size > 0 }

  var zones = List<Zone>(), start = 0
  for end in 1..=depths.size {
    invariant 0 <= start < end and zones.flat_map(zone => zone.depths) == depths[..start]
    invariant end <= depths.size or start == depths.size

    if end == depths.size or seams.has(end) {
      zones.push(Zone { depths: depths[start..end] })
      start = end
    }
  }

  zones
}
