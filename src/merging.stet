// Merges the most similar neighboring depths, again and again, until one group is left. This is
// CONISS (Grimm, 1987), or Ward's method with only neighbors allowed to merge.
import ./likeness { Profile }
import ./merging_spec {
  cost_of, is_cheapest, is_closed, is_group, is_tree, joins_neighbors, mean_of, moved_toward,
}

// Joins the depths at the positions `start..seam` to those at `seam..end`. `cost` is how much that
// adds to the sum of squares within groups, in billionths.
pub data Merge { start: Int, seam: Int, end: Int, cost: Int }

type Run { start: Int, end: Int, mean: Profile }

// The merges, in the order that they're made.
pub fn merge_neighbors(profiles: [Profile]) -> List<Merge> {
  claim is_tree(result, profiles.size)
  claim every i, merge in result { is_cheapest(profiles, result[..i], merge) }

  var runs = List.filled_by(profiles.size, i => Run { start: i, end: i + 1, mean: profiles[i] })

  // Each run but the last has a candidate, which would join it to the next.
  var candidates = List.filled_by(max(runs.size - 1, 0), i => Merge(runs[i], runs[i + 1]))
  var merges = List<Merge>()
  loop {
    invariant are_the_groups(runs, merges, profiles) and pair_up(candidates, runs)
    invariant every pair in candidates { pair.cost == cost_of(profiles, merges, pair) }
    invariant every i, merge in merges { joins_neighbors(merges[..i], merge, profiles.size) }
    invariant every i, merge in merges { is_cheapest(profiles, merges[..i], merge) }

    at = cheapest(candidates) else return merges

    // Every merge that could be made next is among the candidates.
    prove every other: Merge {
      if joins_neighbors(merges, other, profiles.size) {
        any pair in candidates {
          pair.start == other.start and pair.seam == other.seam and pair.end == other.end
        }
      }
    }

    prove is_cheapest(profiles, merges, candidates[at])
    merges.push(candidates.remove(at))
    lower = runs.remove(at + 1)
    runs[at].absorb(lower)
    if at > 0 { candidates[at - 1] = Merge(runs[at - 1], runs[at]) }
    if at < candidates.size { candidates[at] = Merge(runs[at], runs[at + 1]) }
  }
}

// The runs are all of the groups that these merges have made, in order, each with its mean.
spec fn are_the_groups(runs: [Run], made: [Merge], profiles: [Profile]) -> Bool {
  made.size + runs.size == profiles.size
    and (runs.size > 0 or profiles.is_empty())
    and (every run in runs { 0 <= run.start and run.end <= profiles.size })
    and (every run in runs { is_group(made, run.start, run.end) })
    and (every run in runs { identical(run.mean[..], mean_of(profiles, made, run.start)) })
    and (every j in 0..runs.size {
      every i in 0..j { runs[i].end <= runs[j].start }
    })
    and (every at in 0..profiles.size {
      is_closed(made, at) or any run in runs { run.start == at }
    })
}

spec fn pair_up(candidates: [Merge], runs: [Run]) -> Bool {
  candidates.size == max(runs.size - 1, 0) and every i, pair in candidates {
    pair.start == runs[i].start
      and pair.seam == runs[i].end
      and pair.seam == runs[i + 1].start
      and pair.end == runs[i + 1].end
  }
}

// In a tie, the shallowest wins.
fn cheapest(candidates: [Merge]) -> Int? {
  claim (result is none) == candidates.is_empty()
  claim if result is some(at) {
    0 <= at < candidates.size
      and (every other in candidates { candidates[at].cost <= other.cost })
      and (every i in 0..at { candidates[at].cost < candidates[i].cost })
  }

  least = try candidates.map(merge => merge.cost).min()
  try candidates.find_where(merge => merge.cost == least)
}

fn Merge.new(upper: Run, lower: Run) -> Merge {
  weight = upper.weight() * lower.weight() / (upper.weight() + lower.weight())
  cost = likeness.billionths(weight * likeness.distance(upper.mean, lower.mean))
  Merge { start: upper.start, seam: lower.start, end: lower.end, cost }
}

fn Run.weight(self) -> F64 { F64(@end - @start) }

fn Run.absorb(edit self, lower: Run) {
  proved require 0 <= @start <= @end and 0 <= lower.start <= lower.end
  claim @start == old @start and @end == lower.end
  claim identical(
    @mean[..],
    moved_toward(old @mean, lower.mean, lower.weight() / (old @weight() + lower.weight())),
  )

  pull = lower.weight() / (@weight() + lower.weight())
  for i, root in lower.mean { @mean[i] += (root - @mean[i]) * pull }
  @end = lower.end
}

// After the broken-stick test (Bennett, 1996). Merges are undone from the last, for as long as each
// explains more of the variation than the matching piece of a stick that's broken at random would.
// One that doesn't is tried together with the next, since an episode needs two cuts.
pub fn supported_zone_count(merges: [Merge]) -> Int {
  claim 1 <= result <= merges.size + 1
  claim every rank in 1..result { is_supported(merges, rank) }
  claim result > merges.size or not is_supported(merges, result)

  // Differences that are as small as counting noise never divide a core.
  claim if merges.all(merge => merge.cost <= 50_000_000) { result == 1 }

  variation = F64(merges.sum(merge => merge.cost))
  var rank = 1
  while rank <= merges.size {
    margin = over_its_bar(merges, rank, variation)
    if margin > 0 {
      rank += 1
    } else if rank < merges.size and margin + over_its_bar(merges, rank + 1, variation) > 0 {
      rank += 2
    } else {
      break
    }
  }

  rank
}

// Where a core hardly varies, a piece of its stick is no more than counting noise.
const lowest_bar = 50_000_000

// The bar is in whole billionths, as costs are, so that rounding error doesn't decide a tie.
fn over_its_bar(merges: [Merge], rank: Int, variation: F64) -> Int {
  piece = (variation * expected_piece(rank, merges.size)).round().to_int()
    else panic("a piece is no longer than the stick")
  merges[merges.size - rank].cost - max(piece, lowest_bar)
}

// A split is larger than its bar, alone or with the next. The second of a pair needs no case of its
// own, since it has to be over its bar to make up for the first. The last merge's split has rank 1.
spec fn is_supported(merges: [Merge], rank: Int) -> Bool {
  require 1 <= rank <= merges.size

  size = merges[merges.size - rank].cost
  size > bar(merges, rank)
    or rank < merges.size
      and size + merges[merges.size - rank - 1].cost > bar(merges, rank) + bar(merges, rank + 1)
}

// In billionths, as costs are.
spec fn bar(merges: [Merge], rank: Int) -> Int {
  piece = F64(merges.sum(merge => merge.cost)) * expected_piece(rank, merges.size)
  max(piece.round().to_int() else 0, 50_000_000)
}

// The expected length of a stick's longest piece if `rank` is 1, its second longest if 2, and so
// on.
fn expected_piece(rank: Int, piece_count: Int) -> F64 {
  var sum = 0.0
  for i in rank..=piece_count { sum += 1.0 / F64(i) }
  sum / F64(piece_count)
}
