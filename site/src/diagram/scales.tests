import ../../../share/ages { Tie }
import ../../../share/dating { Age }

fn at(depth: Depth, take grains: List<Int> = []) -> Level {
  Level { depth, slide_count: 1, grains, total: 100 }
}

test "every depth is on the axis, which has a handful of labels" (depths: List<Depth>) {
  axis = Axis.of_depths(depths.sorted().map(depth => at(depth)))
  expect depths.all(depth => top <= axis.y(depth) <= axis.bottom())
  :by_depth(millimeters) = axis else panic("it's by depth")
  expect 2 <= millimeters.ticks.size <= 12
}

test "columns share one scale, but a share that's far over 100% doesn't crowd out the rest" {
  columns = Scales([at(0, [19, 0, 81, 5000])], 4, 100).plants.values()
  expect columns.map(column => column.most) == [20, 90, 5000]
  expect columns.map(column => (column.width / columns[0].width).to_fixed(2))
    == ["1.00", "4.50", "5.00"]
}

// Each depth has oaks and grass, which are in the total, and ferns, which aren't.
test "a column is just long enough for the depths that reach the minimum, if any do" (
  counts: List<(u8, u8, u8)>,
  minimum: u8,
) {
  levels = counts.map(((oak, grass, fern)) => Level {
    ..at(0, [Int(oak), Int(grass), Int(fern)]),
    total: Int(oak) + grass,
  })

  enough = levels.filter(level => level.total > minimum)
  columns = Scales(levels, 3, Int(minimum) + 1).plants
  for plant in 0..3 {
    expect columns.has(plant) == levels.any(level => level.grains[plant] > 0)
    end = columns.get(plant)?.most else continue
    tenths = (if enough.is_empty() { levels } else { enough }).filter_map(
      level => level.share(plant)?.units
    )
    expect end >= 10 and end % 10 == 0 and tenths.all(share => share <= end * 10)
    expect end == 10 or tenths.any(share => share > (end - 10) * 10)
  }
}

test "every dated depth is on an axis of ages, which has a handful of labels" (
  counted: List<Depth>,
  dates: (Depth, Depth),
  years: (Age, Age),
) {
  ties = [
    Tie { depth: min(dates.0, dates.1), age: min(years.0, years.1) },
    Tie { depth: max(dates.0, dates.1), age: max(years.0, years.1) },
  ]
  if dates.0 == dates.1 or years.0 == years.1 { return }  // The server refuses those.

  axis = Axis.of_ages(counted.sorted().map(depth => at(depth)), Chronology { ties })
  for depth in counted {
    expect axis.draws(depth) == (ties[0].depth <= depth <= ties[1].depth)
    expect not axis.draws(depth) or top <= axis.y(depth) <= axis.bottom()
  }

  :by_age(span, _) = axis else panic("it's by age")
  expect 1 <= span.ticks.size <= 11 and span.ticks.all(age => span.first <= age <= span.last)
}
