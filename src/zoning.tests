import random
import ./helpers/pooled_counts { level, three_types }
import ./sampling

fn outline(levels: [Level], minimum: Int = 100, wanted_count: Int? = none) -> Text {
  zones = divide(levels, three_types, minimum, wanted_count).zones
  zones.map(zone => zone.depths.map(depths.number).join(" ")).join(" | ")
}

// Grassland lies over oak wood. The depth at 25 cm looks like the wood, but is one grain short.
const clearing: List<Level> = [
  level(10, 10, 90),
  level(20, 12, 88),
  level(25, 99, 0, fern: 500),
  level(30, 20, 80),
  level(40, 90, 10),
  level(50, 88, 12),
]

test "the zones part where the plants change, and step over a depth below the minimum" {
  expect outline(clearing) == "10 20 30 | 40 50"
}

test "a depth shapes the zones once it reaches the minimum" {
  expect outline(clearing, minimum: 99, wanted_count: 2) == "10 20 | 25 30 40 50"
}

test "any number of zones can be asked for" {
  expect outline(clearing, wanted_count: 3) == "10 20 | 30 | 40 50"
  expect outline(clearing, wanted_count: each(1, 0, Int.min_value())) == "10 20 30 40 50"
  expect outline(clearing, wanted_count: each(5, Int.max_value())) == "10 | 20 | 30 | 40 | 50"
}

test "neither the size of a count nor a plant outside the total moves an edge" {
  levels = [level(1, 5000, 5000, fern: 90_000), level(2, 50, 50), level(3, 55, 45)]
  expect outline(levels, wanted_count: 2) == "1 2 | 3"
}

test "there are no zones until a depth reaches the minimum" {
  expect outline([]) == "" and outline([level(1, 0, 0)], minimum: 1) == ""
  expect outline([level(1, 100, 0)]) == "1"
}

// Depths of 300 grains at 0, 1, 2 cm and so on, with these oaks and the rest grass.
fn wood(oaks: [Int]) -> List<Level> {
  List.filled_by(oaks.size, i => level(Depth.units(i * 10), oaks[i], 300 - oaks[i]))
}

fn zone_sizes(oaks: [Int], wanted_count: Int? = none) -> List<Int> {
  divide(wood(oaks), three_types, 300, wanted_count).zones.map(zone => zone.depths.size)
}

fn episode(above: Size, length: Size, below: Size) -> List<Int> {
  List.filled(above, 285) + List.filled(length, 15) + List.filled(below, 285)
}

test "a short episode is a zone of its own" {
  expect zone_sizes(episode(20, 4, 20)) == [20, 4, 20]
  expect zone_sizes(episode(10, 1, 20)) == [10, 1, 20]
  expect zone_sizes(episode(20, 4, 20), wanted_count: 3) == [20, 4, 20]
  expect sampling.sharpest_change(wood(episode(20, 4, 20)), three_types, 300, 0.1)?.middle
    == some(19.5)
}

// The last two splits are of 0.0487 and 0.0580.
test "a small change doesn't make a zone, even if it's all that there is" {
  expect zone_sizes([180, 183, 171, 168]) == [4]
  expect zone_sizes([240, 240, 180, 180]) == [4]
  expect zone_sizes([240, 240, 174, 174]) == [2, 2]
}

test "splits that only equal their bars aren't kept, but can be asked for" {
  expect zone_sizes([285, 15, 285]) == [3] and zone_sizes([285, 15]) == [2]
  expect zone_sizes([285, 15, 285], wanted_count: 3) == [1, 1, 1]
}

// ## Against a slow model
// It's written from NOTES.md, and shares no code with the zoning.

type Small = Int where 0 <= it <= 5

// Some depths with much the same plants. Counts that were wholly random would seldom support a
// second zone.
data Stage { oak: Small, grass: Small, fern: Small, extra_depths: Small, noise: Small }

type Stages = List<Stage> where it.size <= 6

fn core_of(stages: [Stage], is_fern_in_total: Bool, seed: u8) -> List<Level> {
  var levels = List<Level>(), generator = random.new(seed)
  for stage in stages {
    for _ in 0..=stage.extra_depths {
      grains: List<Int> = [stage.oak, stage.grass, stage.fern].map(
        amount => amount * 40 + generator.below(stage.noise * 8 + 1)
      )
      total = grains[0] + grains[1] + if is_fern_in_total { grains[2] } else { 0 }
      levels.push(Level { depth: Depth.units(levels.size * 25), slide_count: 1, grains, total })
    }
  }

  levels
}

// The sum of squares about the mean, of the roots of the first few plant types' shares.
fn spread(group: [Level], plant_count: Int) -> F64 {
  var squares = 0.0
  for plant in 0..plant_count {
    roots = group.map(it => (F64(it.grains[plant]) / F64(it.total)).sqrt())
    var mean = 0.0
    for root in roots { mean += root / F64(roots.size) }
    for root in roots { squares += (root - mean) * (root - mean) }
  }

  squares
}

// `cost` is what the next merge adds to the spread, in billionths.
data Division { groups: List<List<Level>>, cost: Int }

// Each division that the merging passes through, from one group to one for each depth.
fn divisions(levels: [Level], plant_count: Int) -> List<Division> {
  var groups = levels.map(it => List.filled(1, it)), passed = List<Division>()
  while groups.size > 1 {
    costs = List.filled_by(groups.size - 1, i => {
      apart = spread(groups[i], plant_count) + spread(groups[i + 1], plant_count)
      added = spread(groups[i] + groups[i + 1], plant_count) - apart
      (added * 1e9).round().to_int() else panic("it's small")
    })

    at = costs.find_where(cost => costs.all(other => cost <= other)) else panic("one is least")
    passed.push(Division { groups, cost: costs[at] })
    lower = groups.remove(at + 1)
    groups[at] += lower
  }

  passed.push(Division { groups, cost: 0 })
  passed.reversed()
}

fn count_by_broken_stick(all: [Division]) -> Int {
  (piece_count, variation) = (all.size - 1, all.sum(division => division.cost))
  var sizes = List<F64>(), bars = List<F64>()
  for split in 1..=piece_count {
    var piece = 0.0
    for i in split..=piece_count { piece += 1.0 / F64(i * piece_count) }
    sizes.push(F64(all[split].cost))
    bars.push(max(piece * F64(variation), 0.05e9).round())
  }

  var kept = 0
  loop {
    match (sizes[kept..], bars[kept..]) {
      ([size, ..], [bar, ..]) if size > bar => kept += 1
      ([size, next, ..], [bar, next_bar, ..]) if size + next > bar + next_bar => kept += 2
      else => return kept + 1
    }
  }
}

test "the zones are the model's, however many are asked for" (
  stages: Stages,
  is_fern_in_total: Bool,
  seed: u8,
) {
  var plant_types = copy three_types
  plant_types[2].is_in_total = is_fern_in_total
  levels = core_of(stages, is_fern_in_total, seed)
  all = divisions(levels.filter(it => it.total >= 120), if is_fern_in_total { 3 } else { 2 })
  expected =
    all.map(division => division.groups.map(group => Zone { depths: group.map(it => it.depth) }))

  supported_count = count_by_broken_stick(all)
  expect divide(levels, plant_types, 120, none).zones == expected[supported_count - 1]
  for i, zones in expected {
    found = divide(levels, plant_types, 120, i + 1)
    expect found.zones == zones and found.supported_count == supported_count
  }
}
