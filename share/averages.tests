// Each depth is given as the plant's grains and the total.
fn average(counts: [(Int, Int)]) -> Percent {
  share(
    counts.map(((grains, total)) => Level { depth: 0, slide_count: 1, grains: [grains], total }),
    0,
  )
}

// The shares show as 12.3% and 12.6%, but their average is 12.44%.
test "an average is rounded once, at the end" { expect average([(37, 301), (38, 302)]) == 12.4 }

test "each depth weighs the same, however many grains it has" {
  expect average([(30, 300), (2700, 3000)]) == 50
}

// A third and a twenty-fourth average 18.75%, though neither is a whole number of billionths.
test "an average that's just halfway goes up" { expect average([(100, 300), (20, 480)]) == 18.8 }

test "one depth's average is the share that the table shows" (grains: u16, others: u16) {
  level = Level { depth: 0, slide_count: 1, grains: [Int(grains)], total: Int(grains) + others + 1 }
  expect level.share(0) == some(share([level], 0))
}
