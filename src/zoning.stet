// Divides a core into zones.
import ../share/depths { Depth }
import ../share/levels { Level }
import ./likeness
import ./merging { Merge }
import ./merging_spec { is_group, is_tree, seams_left_open }
import ./plants { Minimum, PlantType }

pub data Zone { depths: List<Depth> }

// `zones` go from the top down. The positions in `merges` count only the depths that are in a zone.
// `supported_count` is how many zones the broken-stick test finds.
pub data Zoning { zones: List<Zone>, merges: List<Merge>, supported_count: Int }

// Gives as near to `wanted_count` zones as there can be, or else as many as the counts support.
pub fn divide(
  levels: [Level],
  plant_types: [PlantType],
  minimum: Minimum,
  wanted_count: Int?,
) -> Zoning {
  spec enough = levels.filter(level => level.total >= minimum)

  // Laid end to end, the zones are exactly the depths that reach the minimum, in their order.
  claim result.zones.flat_map(zone => zone.depths) == enough.map(level => level.depth)
  claim every zone in result.zones { zone.depths.size > 0 }

  // They're cut from the merging of just those depths.
  claim result.merges == merging.merge_neighbors(likeness.profiles(enough, plant_types))
  claim follows_its_merges(result, enough.size, wanted_count)
  claim result.supported_count == merging.supported_zone_count(result.merges)

  divide_all(remaining(levels, minimum), plant_types, wanted_count)
}

// There are as many zones as were wanted, and each is a group that the merging has made by the
// time that so many are left.
spec fn follows_its_merges(zoning: Zoning, depth_count: Int, wanted_count: Int?) -> Bool {
  Zoning { zones, merges, supported_count } = zoning
  is_tree(merges, depth_count)
    and zones.size == min(max(wanted_count else supported_count, 1), depth_count)
    and every i, zone in zones {
      is_group(
        merges[..depth_count - zones.size],
        start_of(zones, i),
        start_of(zones, i) + zone.depths.size,
      )
    }
}

spec fn start_of(zones: [Zone], at: Int) -> Int {
  require 0 <= at <= zones.size

  zones[..at].sum(zone => zone.depths.size)
}

// Two cores that differ only at depths below the minimum are divided in just the same way. This
// is here to be proved, and nothing calls it.
pub fn thin_depths_never_shape_the_zones(
  one: [Level],
  other: [Level],
  plant_types: [PlantType],
  minimum: Minimum,
  wanted_count: Int?,
) -> Bool {
  require one.filter(level => level.total >= minimum)
    == other.filter(level => level.total >= minimum)
  claim result

  divide(one, plant_types, minimum, wanted_count)
    == divide(other, plant_types, minimum, wanted_count)
}

pub fn remaining(levels: [Level], minimum: Minimum) -> List<Level> {
  levels.filter(level => level.reaches(minimum))
}

fn divide_all(levels: [Level], plant_types: [PlantType], wanted_count: Int?) -> Zoning {
  claim result.zones.flat_map(zone => zone.depths) == levels.map(level => level.depth)
  claim every zone in result.zones { zone.depths.size > 0 }
  claim result.merges == merging.merge_neighbors(likeness.profiles(levels, plant_types))
  claim follows_its_merges(result, levels.size, wanted_count)
  claim result.supported_count == merging.supported_zone_count(result.merges)

  merges = merging.merge_neighbors(likeness.profiles(levels, plant_types))
  supported_count = merging.supported_zone_count(merges)

  // To stop at some number of zones is to leave the last few merges unmade.
  zone_count = (wanted_count else supported_count).clamp(1, merges.size + 1)
  open_seams = merges[merges.size + 1 - zone_count..].map(merge => merge.seam)
  proof seams_left_open(merges, levels.size, merges.size + 1 - zone_count)
  Zoning { zones: cut(levels.map(level => level.depth), open_seams), merges, supported_count }
}

fn cut(depths: [Depth], seams: [Int]) -> List<Zone> {
  claim result.flat_map(zone => zone.depths) == depths
  claim every zone in result { zone.depths.size > 0 }
  claim if depths.size > 0 {
    result.size == 1 + range_list(1, depths.size).count(seam => seams.has(seam))
  }

  claim are_cut_at(result, seams, depths.size)

  var zones = List<Zone>(), start = 0
  for end in 1..=depths.size {
    invariant 0 <= start < end and zones.flat_map(zone => zone.depths) == depths[..start]
    invariant end <= depths.size or start == depths.size
    invariant start == start_of(zones, zones.size)
    invariant start == 0 or start == depths.size or seams.has(start)
    invariant if end <= depths.size {
      zones.size == range_list(1, end).count(seam => seams.has(seam))
    } else if depths.size > 0 {
      zones.size == 1 + range_list(1, depths.size).count(seam => seams.has(seam))
    }

    invariant are_cut_at(zones, seams, depths.size)

    if end == depths.size or seams.has(end) {
      zones.push(Zone { depths: depths[start..end] })
      start = end
    }
  }

  zones
}

// Each zone runs from one seam, or end of the core, to the next.
spec fn are_cut_at(zones: [Zone], seams: [Int], depth_count: Int) -> Bool {
  every i, zone in zones {
    start = start_of(zones, i)
    end = start + zone.depths.size
    0 <= start < end <= depth_count
      and (start == 0 or seams.has(start))
      and (end == depth_count or seams.has(end))
      and every seam in start + 1..end { not seams.has(seam) }
  }
}
