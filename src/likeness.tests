// The claims about zones and suggestions take this measure as given, so it's checked here.
import ./helpers/pooled_counts { level, three_types }

test "unlikeness runs from 0 for the same shares to 2 for no plant in common" {
  expect unlikeness(level(1, 30, 70), level(2, 90, 210, fern: 400), three_types) == 0
  expect unlikeness(level(1, 100, 0), level(2, 25, 75), three_types) == 1_000_000_000
  expect unlikeness(level(1, 100, 0), level(2, 0, 300), three_types) == 2_000_000_000
}

// These are about a tenth of a billionth apart.
test "a difference that rounds to no billionths is no difference" {
  expect unlikeness(level(1, 150, 151), level(2, 151, 152), three_types) == 0
}

// Shares add up to 1, so the squared chord distance is also 2 - 2 * the sum of √(p * q).
test "unlikeness agrees with another formula" (rows: List<(u16, u16, Bool)>) {
  plant_types = rows.map(row => PlantType { ..three_types[0], is_in_total: row.2 })
  in_total = rows.filter(row => row.2)
  (a_total, b_total) = (in_total.sum(row => Int(row.0)), in_total.sum(row => Int(row.1)))
  if a_total == 0 or b_total == 0 { return }  // No minimum lets such a depth be compared.

  a = Level { depth: 1, slide_count: 1, grains: rows.map(row => Int(row.0)), total: a_total }
  b = Level { depth: 2, slide_count: 1, grains: rows.map(row => Int(row.1)), total: b_total }
  var overlap = 0.0
  for (p, q, _) in in_total { overlap += (F64(Int(p) * q) / F64(a_total * b_total)).sqrt() }
  expect (F64(unlikeness(a, b, plant_types)) / 1e9 - (2.0 - 2.0 * overlap)).abs() < 0.51e-9
  expect unlikeness(a, b, plant_types) == unlikeness(b, a, plant_types)
}
