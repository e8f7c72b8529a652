import ../share/records { Grains }
import ./helpers/pooled_counts { three_types }

fn slide(depth: Depth, counts: [(Text, Grains)]) -> Slide {
  grains = Map.of(counts, count => count)
  Slide { core_id: "tarn", analyst_id: "ann", depth, grains, entered_at: Moment.epoch() }
}

// The average of the two slides' percentages would be 50.
test "counts are added before percentages are taken" {
  slides = [
    slide(5, [("oak", 9), ("grass", 1)]),
    slide(5, [("grass", 81), ("oak", 9), ("fern", 7)]),
  ]
  [pooled] = pool(slides, three_types) else panic("there's one depth")
  expect pooled == Level { depth: 5, slide_count: 2, grains: [18, 82, 7], total: 100 }
  expect pooled.share(0) == some(18)
}

test "depths come from the top down, and near ones stay apart" {
  slides = [slide(30, []), slide(5.1, []), slide(30, []), slide(5, [])]
  expect pool(slides, three_types).map(it => "{it.depth}") == ["5.0", "5.1", "30.0"]
  expect pool([], three_types).is_empty()
}

test "a depth with nothing in the total has no percentages" {
  expect pool([slide(5, [("fern", 40)])], three_types)[0].share(2) is none
}
