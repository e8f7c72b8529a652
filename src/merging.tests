import ./helpers/pooled_counts { level, three_types }

fn on_a_line(positions: [F64]) -> List<Merge> {
  merge_neighbors(positions.map(x => List.filled(1, x)))
}

// 0 and 1 merge for 1/2, then 10 and 12 for 4/2, and then their means, which are 10.5 apart.
test "a small core, worked by hand" {
  expect on_a_line([10.0, 12.0, 0.0, 1.0]) == [
    Merge { start: 2, seam: 3, end: 4, cost: 500_000_000 },
    Merge { start: 0, seam: 1, end: 2, cost: 2_000_000_000 },
    Merge { start: 0, seam: 2, end: 4, cost: 110_250_000_000 },
  ]
}

test "twins that aren't neighbors don't merge, and a tie goes to the shallower pair" {
  expect on_a_line([0.0, 5.0, 0.0]).map(merge => merge.seam) == [1, 2]
}

test "there's nothing to merge with fewer than two depths" {
  expect on_a_line([]).is_empty() and on_a_line([1.0]).is_empty()
}

test "the broken stick finds the steps in a core, and none in one that never changes" {
  expect supported_zone_count(on_a_line([0.0, 0.1, 0.0, 5.0, 5.1, 5.0])) == 2
  expect supported_zone_count(on_a_line([0.0, 0.0, 0.0, 5.0, 5.0, 5.0, 10.0, 10.0, 10.0])) == 3
  expect supported_zone_count(on_a_line(List.filled(each(0..6), 0.3))) == 1
}

// The second and third splits add up to just their two bars.
test "rounding error doesn't keep a pair of splits that only equals its bars" {
  profiles =
    [0, 0, 0, 1, 0, 2, 2].map(only => List.filled_by(3, i => if i == only { 1.0 } else { 0.0 }))
  expect supported_zone_count(merge_neighbors(profiles)) == 2
}

// A stick in three pieces is expected to break into 11/18, 5/18 and 2/18.
expect [1, 2, 3].map(rank => (expected_piece(rank, 3) * 18.0).to_fixed(3))
  == ["11.000", "5.000", "2.000"]

// The sum of squares about the mean, worked out from nothing but the definition.
fn spread(profiles: [Profile]) -> F64 {
  var squares = 0.0
  for plant in 0..profiles[0].size {
    var mean = 0.0
    for profile in profiles { mean += profile[plant] / F64(profiles.size) }
    for profile in profiles { squares += (profile[plant] - mean) * (profile[plant] - mean) }
  }

  squares
}

fn added_spread(profiles: [Profile], start: Int, seam: Int, end: Int) -> F64 {
  spread(profiles[start..end]) - spread(profiles[start..seam]) - spread(profiles[seam..end])
}

test "each merge joins the neighbors that add least to the spread" (counts: List<(u8, u8)>) {
  profiles =
    counts.map(((oak, grass)) => likeness.profile(level(0, oak, Int(grass) + 1), three_types))
  var edges: List<Int> = List.filled_by(profiles.size + 1, i => Int(i))
  for merge in merge_neighbors(profiles) {
    at = edges.find(merge.seam) else panic("a seam is closed once")
    expect (merge.start, merge.end) == (edges[at - 1], edges[at + 1])

    cost = added_spread(profiles, merge.start, merge.seam, merge.end)
    expect (cost - F64(merge.cost) / 1e9).abs() < 1e-9
    for i in 2..edges.size {
      expect cost < added_spread(profiles, edges[i - 2], edges[i - 1], edges[i]) + 2e-9
    }

    _ = edges.remove(at)
  }

  expect edges.size <= 2
}
