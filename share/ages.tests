fn ages_at(dates: [(Depth, Age)], millimeters: [Int]) -> Text {
  chronology = Chronology(dates.map(((depth, age)) => DateDetails { depth, age }))
  millimeters.map(at => number(chronology.age(depths.fine(Depth.units(at))))).join(" ")
}

test "an age is rounded to the nearest year, and a half goes to the older" {
  expect ages_at([(0, -70), (2, -65), (4, 100)], [1, 2, 10, 30, 41]) == "-70 -69 -67 18 undated"
}

test "no age is given above the first date or below the last" {
  expect ages_at([], [0]) == "undated"
  expect ages_at([(5, 300)], [49, 50, 51]) == "undated 300 undated"
  expect ages_at([(100_000, 10_000_000), (0.1, -200)], [0, 1, 999_999, 1_000_000])
    == "undated -200 9,999,990 10,000,000"
}

// From the ticket's words. It tries each pair of neighbors, and counts up a year at a time for as
// long as the line is at least half a year older.
fn slow_age(in_use: [Tie], hundredths: Int) -> Int? {
  for i, upper in in_use {
    top = upper.depth.units * 10
    if hundredths == top { return upper.age }
    lower = in_use.get(i + 1) else continue
    (way, span) = (hundredths - top, lower.depth.units * 10 - top)
    if not (0 < way < span) { continue }
    var years = 0
    while 2 * way * (lower.age - upper.age) >= (2 * years + 1) * span { years += 1 }
    return upper.age + years
  }

  none
}

type Few = Int where 1 <= it <= 12
type Steps = List<(Few, u8, Bool)> where it.size <= 8

// Each step goes so many millimeters down and years back, to a date that may be set aside.
test "ages agree with a slow model, however the dates were entered" (steps: Steps) {
  var dates = List<DateDetails>(), in_use = List<Tie>(), millimeters = 0, age = -200
  for (deeper, older, is_aside) in steps {
    (millimeters, age) = (millimeters + deeper, age + older + 1)
    depth = Depth.units(millimeters)
    if is_aside {
      dates.push(DateDetails { depth, age: older, why_set_aside: "Odd." })
    } else {
      dates.insert(Int(older) % (dates.size + 1), DateDetails { depth, age, error: 500 })
      in_use.push(Tie { depth, age })
    }
  }

  chronology = Chronology(dates)
  for hundredths in 0..=millimeters * 10 + 10 by 5 {
    expect chronology.age(FineDepth.units(hundredths)) == slow_age(in_use, hundredths)
  }
}
