// A zone's number and its edges, for every part of the page that shows them.
import ../../share/depths { Depth, FineDepth }
import ../../src/zoning { Zone }

// Zones are listed from the top down, but numbered from the oldest, which is at the bottom.
pub fn number(zones: [Zone], at: Int) -> Int { zones.size - at }

// A depth below the minimum is in no zone.
pub fn number_at_depth(zones: [Zone], depth: Depth) -> Int? {
  number(zones, try zones.find_where(zone => zone.depths.has(depth)))
}

pub data Edges { top: FineDepth, bottom: FineDepth }

// A zone reaches halfway to each neighbor. Where it has none, it ends at its own last depth.
pub fn edges(zones: [Zone], at: Int) -> Edges {
  run = zones[at].depths
  (first, last) = (run[0], run[run.size - 1])
  Edges {
    top: depths.halfway(zones.get(at - 1)?.depths.last() else first, first),
    bottom: depths.halfway(last, zones.get(at + 1)?.depths.first() else last),
  }
}
