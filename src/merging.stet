// Merges the most similar neighboring depths, again and again, until one group is left. This is
// CONISS (Grimm, 1987), or Ward's method with only neighbors allowed to merge.
import ./likeness { Profile }

// Joins the depths at the positions `start..seam` to those at `seam..end`. `cost` is how much that
// adds to the sum of squares within groups, in billionths.
pub data Merge { start: Int, seam: Int, end: Int, cost: Int }

type Run { start: Int, end: Int, mean: Profile }

// The merges, in the order that they're made.
pub fn merge_neighbors(profiles: [Profile]) -> List<Merge> {
  claim is_tree(result, profiles.size)

  var runs = List.filled_by(profiles.size, i => Run { start: i, end: i + 1, mean: profiles[i] })

  // Each run but the last has a candidate, which would join it to the next.
  var candidates = List.filled_by(max(runs.size - 1, 0), i => Merge(runs[i], runs[i + 1]))
  var merges = List<Merge>()
  loop {
    invariant merges.size + runs.size == profiles.size
    invariant candidates.size == max(runs.size - 1, 0) and (runs.size > 0 or profiles.is_empty())
    invariant every run in runs {
      0 <= run.start and run.end <= profiles.size and is_group(merges, run.start, run.end)
    }

    invariant every j in 0..runs.size {
      every i in 0..j { runs[i].end <= runs[j].start }
    }

    invariant every i, candidate in candidates {
      candidate.start == runs[i].start
        and runs[i].end == candidate.seam
        and candidate.seam == runs[i + 1].start
        and candidate.end == runs[i + 1].end
    }

    invariant every i, merge in merges { joins_neighbors(merges[..i], merge, profiles.size) }

    at = cheapest(candidates) else return merges
    merges.push(candidates.remove(at))
    lower = runs.remove(at + 1)
    runs[at].absorb(lower)
    if at > 0 { candidates[at - 1] = Merge(runs[at - 1], runs[at]) }
    if at < candidates.size { candidates[at] = Merge(runs[at], runs[at + 1]) }
  }
}

// Each merge joins two whole groups that were side by side, and the last leaves one group.
pub spec fn is_tree(merges: [Merge], depth_count: Int) -> Bool {
  merges.size == max(depth_count - 1, 0)
    and every i, merge in merges { joins_neighbors(merges[..i], merge, depth_count) }
}

spec fn joins_neighbors(made: [Merge], merge: Merge, depth_count: Int) -> Bool {
  0 <= merge.start
    and merge.end <= depth_count
    and is_group(made, merge.start, merge.seam)
    and is_group(made, merge.seam, merge.end)
}

// Once these merges are made, the depths at `start..end` are joined to each other and to no more.
pub spec fn is_group(made: [Merge], start: Int, end: Int) -> Bool {
  start < end
    and not is_closed(made, start)
    and not is_closed(made, end)
    and every seam in start + 1..end { is_closed(made, seam) }
}

pub spec fn is_closed(made: [Merge], seam: Int) -> Bool {
  any merge in made { merge.seam == seam }
}

// In a tie, the shallowest wins.
fn cheapest(candidates: [Merge]) -> Int? {
  claim (result is none) == candidates.is_empty()
  claim if result is some(at) {
    0 <= at < candidates.size
      and (every other in candidates { candidates[at].cost <= other.cost })
      and (every i in 0..at { candidates[at].cost < candidates[i].cost })
  }

  least = try candidates.map(merge => merge.cost).min()
  try candidates.find_where(merge => merge.cost == least)
}

fn Merge.new(upper: Run, lower: Run) -> Merge {
  weight = upper.weight() * lower.weight() / (upper.weight() + lower.weight())
  cost = likeness.billionths(weight * likeness.distance(upper.mean, lower.mean))
  Merge { start: upper.start, seam: lower.start, end: lower.end, cost }
}

fn Run.weight(self) -> F64 { F64(@end - @start) }

fn Run.absorb(edit self, lower: Run) {
  pull = lower.weight() / (@weight() + lower.weight())
  for i, root in lower.mean { @mean[i] += (root - @mean[i]) * pull }
  @end = lower.end
}

// The broken-stick test (Bennett, 1996). Merges are undone from the last, for as long as each
// explains more of the variation than the matching piece of a stick that's broken at random would.
pub fn supported_zone_count(merges: [Merge]) -> Int {
  claim 1 <= result <= merges.size + 1
  claim every rank in 1..result { beats_the_stick(merges, rank) }
  claim result > merges.size or not beats_the_stick(merges, result)

  variation = F64(merges.sum(merge => merge.cost))
  var zone_count = 1
  for merge in reverse merges {
    if F64(merge.cost) <= variation * expected_piece(zone_count, merges.size) { break }
    zone_count += 1
  }

  zone_count
}

// The first split undoes the last merge, and has rank 1.
spec fn beats_the_stick(merges: [Merge], rank: Int) -> Bool {
  require 1 <= rank <= merges.size

  variation = F64(merges.sum(merge => merge.cost))
  not (F64(merges[merges.size - rank].cost) <= variation * expected_piece(rank, merges.size))
}

// The expected length of a stick's longest piece if `rank` is 1, its second longest if 2, and so
// on.
fn expected_piece(rank: Int, piece_count: Int) -> F64 {
  var sum = 0.0
  for i in rank..=piece_count { sum += 1.0 / F64(i) }
  sum / F64(piece_count)
}

// A tree closes each seam once. So the seams of its last merges are those that the rest leave open.
pub proof fn seams_left_open(merges: [Merge], depth_count: Int, made_count: Int) {
  require is_tree(merges, depth_count) and 0 <= made_count <= merges.size

  spec open = merges[made_count..].map(merge => merge.seam)
  claim every seam in 0..=depth_count {
    is_closed(merges[..made_count], seam) == (0 < seam < depth_count and not open.has(seam))
  }

  claim range_list(1, depth_count).count(seam => open.has(seam)) == open.size

  seams = merges.map(merge => merge.seam)
  prove every seam in seams { 0 < seam < depth_count }
  prove every j in 0..seams.size {
    every i in 0..j { seams[i] != seams[j] }
  }

  pigeonhole_in_range(seams, seam => seam, 1, max(depth_count, 1))
  prove every seam in 1..depth_count { seams.has(seam) }
  each_seam_counts_once(open, depth_count)
}

proof fn each_seam_counts_once(seams: [Int], depth_count: Int) {
  require seams.all_distinct(seam => seam), every seam in seams { 0 < seam < depth_count }
  claim range_list(1, depth_count).count(seam => seams.has(seam)) == seams.size

  found = range_list(1, depth_count).filter(seam => seams.has(seam))
  pigeonhole(found, seam => seam, seams)
  prove every seam in seams {
    range_list(1, depth_count)[seam - 1] == seam and found.has(seam)
  }

  pigeonhole(seams, seam => seam, found)
}
