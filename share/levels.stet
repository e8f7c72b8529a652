import ./depths { Depth }

pub type Percent = Decimal(1)

// Everything that has been counted at one depth. `grains` is in the order of the lab's plant types,
// and `total` adds up those that belong in the percentage total.
pub data Level { depth: Depth, slide_count: Int, grains: List<Int>, total: Int }

pub fn Level.reaches(self, minimum: Int) -> Bool { @total >= minimum }

// Some grains as a percentage of this depth's total, to the nearest tenth. There's none if the
// total is empty.
pub fn Level.percent(self, grains: Int) -> Percent? {
  claim (result is none) == (@total <= 0)
  claim if result is some(share) and grains >= 0 {
    -@total < 2 * (share.units * @total - grains * 1000) <= @total
  }

  if @total <= 0 { return none }
  Percent.units((grains * 2000 + @total) / (2 * @total))
}

pub fn Level.percent_text(self, grains: Int) -> Text {
  if @percent(grains) is some(share) { "{share}" } else { "" }
}

// The share of the plant type that has this place in the lab's list.
pub fn Level.share(self, plant: Int) -> Percent? { @percent(@grains[plant]) }

test "a share is rounded to the nearest tenth, and may pass 100% outside the total" {
  level = Level { depth: 0, slide_count: 1, grains: [1, 2, 6], total: 3 }
  expect [0, 1, 2].map(plant => level.share(plant)) == [some(33.3), some(66.7), some(200)]
}
