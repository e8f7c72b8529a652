// What the claims about merging mean. None of this is compiled, so it can be slow and plain. `made`
// is always the merges so far, and a seam is named by the position of the depth below it.
import ./likeness { Profile }
import ./merging { Merge }

// Each merge joins two whole groups that were side by side, and the last leaves one group.
pub spec fn is_tree(merges: [Merge], depth_count: Int) -> Bool {
  merges.size == max(depth_count - 1, 0)
    and every i, merge in merges { joins_neighbors(merges[..i], merge, depth_count) }
}

pub spec fn joins_neighbors(made: [Merge], merge: Merge, depth_count: Int) -> Bool {
  0 <= merge.start
    and merge.end <= depth_count
    and is_group(made, merge.start, merge.seam)
    and is_group(made, merge.seam, merge.end)
}

// Once these merges are made, the depths at `start..end` are joined to each other and to no more.
pub spec fn is_group(made: [Merge], start: Int, end: Int) -> Bool {
  start < end
    and not is_closed(made, start)
    and not is_closed(made, end)
    and every seam in start + 1..end { is_closed(made, seam) }
}

pub spec fn is_closed(made: [Merge], seam: Int) -> Bool {
  any merge in made { merge.seam == seam }
}

// No two neighboring groups would cost less to merge, and any shallower two would cost more.
pub spec fn is_cheapest(profiles: [Profile], made: [Merge], merge: Merge) -> Bool {
  merge.cost == cost_of(profiles, made, merge) and every other: Merge {
    if joins_neighbors(made, other, profiles.size) {
      cost_of(profiles, made, other) is some(cost)
        and (merge.cost < cost or merge.cost == cost and merge.seam <= other.seam)
    }
  }
}

// Ward's formula for what a merge would add to the sum of squares, in billionths.
pub spec fn cost_of(profiles: [Profile], made: [Merge], merge: Merge) -> Int? {
  (upper, lower) = (mean_of(profiles, made, merge.start), mean_of(profiles, made, merge.seam))
  if not (0 <= merge.start <= merge.seam <= merge.end) { return none }
  (above, below) = (F64(merge.seam - merge.start), F64(merge.end - merge.seam))
  added = above * below / (above + below) * likeness.sum_of_squares(upper, lower, upper.size)
  (added * 1e9).round().to_int()
}

// The mean profile of the group that begins at `start`. Floats round, so this has to take the
// merges in the order that they were made.
pub spec fn mean_of(profiles: [Profile], made: [Merge], start: Int) -> [F64] {
  last = made.last() else return if 0 <= start < profiles.size { profiles[start] } else { [] }
  upper = mean_of(profiles, made[..made.size - 1], start)
  if last.start != start or not (0 <= last.start <= last.seam <= last.end) { return upper }
  lower = mean_of(profiles, made[..made.size - 1], last.seam)
  (above, below) = (F64(last.seam - last.start), F64(last.end - last.seam))
  moved_toward(upper, lower, below / (above + below))
}

pub spec fn moved_toward(from: [F64], to: [F64], pull: F64) -> [F64] {
  range_list(0, from.size)
    .map(i => if 0 <= i < to.size { from[i] + (to[i] - from[i]) * pull } else { from[i] })
}

// A tree closes each seam once. So the seams of its last merges are those that the rest leave open.
pub proof fn seams_left_open(merges: [Merge], depth_count: Int, made_count: Int) {
  require is_tree(merges, depth_count) and 0 <= made_count <= merges.size

  spec open = merges[made_count..].map(merge => merge.seam)
  claim every seam in 0..=depth_count {
    is_closed(merges[..made_count], seam) == (0 < seam < depth_count and not open.has(seam))
  }

  claim range_list(1, depth_count).count(seam => open.has(seam)) == open.size

  seams = merges.map(merge => merge.seam)
  prove every seam in seams { 0 < seam < depth_count }
  prove every j in 0..seams.size {
    every i in 0..j { seams[i] != seams[j] }
  }

  pigeonhole_in_range(seams, seam => seam, 1, max(depth_count, 1))
  prove every seam in 1..depth_count { seams.has(seam) }
  each_seam_counts_once(open, depth_count)
}

proof fn each_seam_counts_once(seams: [Int], depth_count: Int) {
  require seams.all_distinct(seam => seam), every seam in seams { 0 < seam < depth_count }
  claim range_list(1, depth_count).count(seam => seams.has(seam)) == seams.size

  found = range_list(1, depth_count).filter(seam => seams.has(seam))
  pigeonhole(found, seam => seam, seams)
  prove every seam in seams {
    range_list(1, depth_count)[seam - 1] == seam and found.has(seam)
  }

  pigeonhole(seams, seam => seam, found)
}
