import ./pooling { level, three_types }

fn outline(levels: [Level], minimum: Int = 100, wanted_count: Int? = none) -> Text {
  zones = divide(levels, three_types, minimum, wanted_count).zones
  zones.map(zone => zone.depths.map(depths.number).join(" ")).join(" | ")
}

// Grassland lies over oak wood. The depth at 25 cm looks like the wood, but is one grain short.
const clearing: List<Level> = [
  level(10, 10, 90),
  level(20, 12, 88),
  level(25, 99, 0, fern: 500),
  level(30, 20, 80),
  level(40, 90, 10),
  level(50, 88, 12),
]

test "the zones part where the plants change, and step over a depth below the minimum" {
  expect outline(clearing) == "10 20 30 | 40 50"
}

test "a depth shapes the zones once it reaches the minimum" {
  expect outline(clearing, minimum: 99, wanted_count: 2) == "10 20 | 25 30 40 50"
}

test "any number of zones can be asked for" {
  expect outline(clearing, wanted_count: 3) == "10 20 | 30 | 40 50"
  expect outline(clearing, wanted_count: each(1, 0, Int.min_value())) == "10 20 30 40 50"
  expect outline(clearing, wanted_count: each(5, Int.max_value())) == "10 | 20 | 30 | 40 | 50"
}

test "neither the size of a count nor a plant outside the total moves an edge" {
  levels = [level(1, 5000, 5000, fern: 90_000), level(2, 50, 50), level(3, 55, 45)]
  expect outline(levels, wanted_count: 2) == "1 2 | 3"
}

test "there are no zones until a depth reaches the minimum" {
  expect outline([]) == "" and outline([level(1, 0, 0)], minimum: 1) == ""
  expect outline([level(1, 100, 0)]) == "1"
}
