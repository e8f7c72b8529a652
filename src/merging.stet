// Merges the most similar neighboring depths, again and again, until one group is left. This is
// CONISS (Grimm, 1987), or Ward's method with only neighbors allowed to merge.
import ./likeness { Profile }

// Joins the depths at the positions `start..seam` to those at `seam..end`. `cost` is how much that
// adds to the sum of squares within groups, in billionths.
pub data Merge { start: Int, seam: Int, end: Int, cost: Int }

type Run { start: Int, end: Int, mean: Profile }

// The merges, in the order that they're made.
pub fn merge_neighbors(profiles: [Profile]) -> List<Merge> {
  var runs = List.filled_by(profiles.size, i => Run { start: i, end: i + 1, mean: profiles[i] })

  // Each run but the last has a candidate, which would join it to the next.
  var candidates = List.filled_by(max(runs.size - 1, 0), i => Merge(runs[i], runs[i + 1]))
  var merges = List<Merge>()
  loop {
    at = cheapest(candidates) else return merges
    merges.push(candidates.remove(at))
    lower = runs.remove(at + 1)
    runs[at].absorb(lower)
    if at > 0 { candidates[at - 1] = Merge(runs[at - 1], runs[at]) }
    if at < candidates.size { candidates[at] = Merge(runs[at], runs[at + 1]) }
  }
}

// In a tie, the shallowest wins.
fn cheapest(candidates: [Merge]) -> Int? {
  least = try candidates.map(merge => merge.cost).min()
  try candidates.find_where(merge => merge.cost == least)
}

fn Merge.new(upper: Run, lower: Run) -> Merge {
  weight = upper.weight() * lower.weight() / (upper.weight() + lower.weight())
  cost = likeness.billionths(weight * likeness.distance(upper.mean, lower.mean))
  Merge { start: upper.start, seam: lower.start, end: lower.end, cost }
}

fn Run.weight(self) -> F64 { F64(@end - @start) }

fn Run.absorb(edit self, lower: Run) {
  pull = lower.weight() / (@weight() + lower.weight())
  for i, root in lower.mean { @mean[i] += (root - @mean[i]) * pull }
  @end = lower.end
}

// The broken-stick test (Bennett, 1996). Merges are undone from the last, for as long as each
// explains more of the variation than the matching piece of a stick that's broken at random would.
pub fn supported_zone_count(merges: [Merge]) -> Int {
  variation = F64(merges.sum(merge => merge.cost))
  var zone_count = 1
  for merge in reverse merges {
    if F64(merge.cost) <= variation * expected_piece(zone_count, merges.size) { break }
    zone_count += 1
  }

  zone_count
}

// The expected length of a stick's longest piece if `rank` is 1, its second longest if 2, and so
// on.
fn expected_piece(rank: Int, piece_count: Int) -> F64 {
  var sum = 0.0
  for i in rank..=piece_count { sum += 1.0 / F64(i) }
  sum / F64(piece_count)
}
