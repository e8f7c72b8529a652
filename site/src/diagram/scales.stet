// Where things go in the pollen diagram, in the units of its viewBox.
import ../../../share/depths { Depth }
import ../../../share/levels { Level, Percent }

pub const top = 0.0  // The slanted headings go above this.
pub const ages_x = 0.0
pub const ages_width = 74.0  // The drawing grows to the left for a core that has ages.
pub const core_x = 54.0
pub const core_width = 16.0

const gutter = 10.0
const room_for_plants = 880.0
const narrowest_column = 26.0
const least_width_of_a_percent = 1.8

// The depth axis, in millimeters. It has a label at each `step` from `first` to `last`.
pub data DepthAxis { first: Int, last: Int, step: Int, height: F64 }

// The axis covers the part of the core that has been counted, so that a short section fills it.
pub fn DepthAxis.new(levels: [Level]) -> DepthAxis {
  shallowest = levels.first()?.depth.units else 0
  deepest = levels.last()?.depth.units else 0
  step = round_up(max(10, (deepest - shallowest).ceil_div(10)))
  first = shallowest / step * step
  last = max(first + step, deepest.ceil_div(step) * step)
  DepthAxis { first, last, step, height: F64((levels.size * 6).clamp(500, 1500)) }
}

pub fn DepthAxis.steps(self) -> List<Int> {
  List.filled_by((@last - @first) / @step + 1, i => @first + i * @step)
}

pub fn DepthAxis.bottom(self) -> F64 { top + @height }
pub fn DepthAxis.y(self, depth: Depth) -> F64 { @y_of_mm(depth.units) }

pub fn DepthAxis.y_of_mm(self, millimeters: Int) -> F64 {
  top + @height * F64(millimeters - @first) / F64(@last - @first)
}

pub data Band { top: F64, bottom: F64 }

// The height that a run of depths takes up, which reaches halfway to its neighbors.
pub fn DepthAxis.band(self, above: Depth?, run: [Depth], below: Depth?) -> Band {
  Band {
    top: if above is some(depth) { (@y(depth) + @y(run[0])) / 2.0 } else { top },
    bottom: if below is some(depth) {
      (@y(run[run.size - 1]) + @y(depth)) / 2.0
    } else {
      @bottom()
    },
  }
}

// The first of 1, 2, 5, 10, 20, 50 and so on that's at least `number`.
fn round_up(number: Int) -> Int {
  var power = 1
  while 5 * power < number { power *= 10 }
  if number <= power { power } else if number <= 2 * power { 2 * power } else { 5 * power }
}

// A column's axis runs from 0 at its left to `most` at its right.
pub data Column { left: F64, width: F64, most: Int }

pub fn Column.right(self) -> F64 { @left + @width }
pub fn Column.x(self, amount: F64) -> F64 { @left + @width * min(1.0, amount / F64(@most)) }

pub fn Column.holds(self, share: Percent) -> Bool { share.units <= @most * 10 }

pub data Scales {
  axis: DepthAxis,
  summary: Column,
  plants: Map<Int, Column>,  // By place in the lab's list, for those that were found in this core.
  totals: Column,
  zones: Column,
  tree: Column,
}

pub fn Scales.new(levels: [Level], plant_count: Int, minimum: Int) -> Scales {
  summary = Column { left: core_x + core_width + gutter, width: 80.0, most: 100 }
  (plants, next_left) = plant_columns(levels, plant_count, minimum, summary.right() + 2.0 * gutter)
  most_grains = max(minimum, levels.map(level => level.total).max() else 0)
  totals = Column { left: next_left + gutter, width: 50.0, most: most_grains }
  zones = Column { left: totals.right() + gutter, width: 30.0, most: 1 }
  tree = Column { left: zones.right() + gutter, width: 110.0, most: 1 }
  Scales { axis: DepthAxis(levels), summary, plants, totals, zones, tree }
}

pub fn Scales.width(self) -> F64 { @tree.right() + 2.0 * gutter }

// A percent is as wide in every column, so that plants can be compared by eye. Only one that passes
// 100% is squeezed. This also returns where the next column can start.
fn plant_columns(
  levels: [Level],
  plant_count: Int,
  minimum: Int,
  start: F64,
) -> (Map<Int, Column>, F64) {
  // A depth with a few grains can have any share, so it doesn't set a scale unless all are so thin.
  has_enough = levels.any(level => level.reaches(minimum))
  scaled_by = levels.filter(level => level.reaches(minimum) or not has_enough)
  var ends = Map<Int, Int>()
  for plant in 0..plant_count {
    if levels.any(level => level.grains[plant] > 0) { ends[plant] = axis_end(scaled_by, plant) }
  }

  room = room_for_plants - gutter * F64(ends.size)
  percents = max(100, ends.values().sum(most => min(most, 100)))
  scale = max(least_width_of_a_percent, room / F64(percents))
  var columns = Map<Int, Column>(), left = start
  for plant, most in ends {
    width = F64(min(most, 100)) * scale
    columns[plant] = Column { left, width, most }
    left += max(width, narrowest_column) + gutter
  }

  (columns, max(left, start + room_for_plants))
}

// A plant's highest share, rounded up to the next ten percent.
fn axis_end(levels: [Level], plant: Int) -> Int {
  peak: Percent = levels.filter_map(level => level.share(plant)).max() else 0
  max(1, peak.units.ceil_div(100)) * 10
}
