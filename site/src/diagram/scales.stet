// Where things go in the pollen diagram, in the units of its viewBox.
import ../../../share/ages { Chronology }
import ../../../share/depths { Depth, FineDepth }
import ../../../share/levels { Level, Percent }

pub const top = 0.0  // The slanted headings go above this.
pub const ages_x = 0.0
pub const ages_width = 74.0  // The drawing grows to the left for a core that has ages.
pub const core_x = 54.0
pub const core_width = 16.0

const gutter = 10.0
const room_for_plants = 880.0
const narrowest_column = 26.0
const least_width_of_a_percent = 1.8

// The axis that runs down the page, from `first` to `last`, with a label at each multiple of
// `step`. Those are millimeters, or years if it's drawn by age.
pub data Axis { first: Int, last: Int, step: Int, height: F64, by_age: Chronology? = none }

// The axis covers the part of the core that has been counted, so that a short section fills it.
pub fn Axis.new(levels: [Level]) -> Axis {
  shallowest = levels.first()?.depth.units else 0
  deepest = levels.last()?.depth.units else 0
  step = round_up(max(10, (deepest - shallowest).ceil_div(10)))
  first = shallowest / step * step
  last = max(first + step, deepest.ceil_div(step) * step)
  Axis { first, last, step, height: height_for(levels.size) }
}

// This isn't rounded out to a step, which could begin it centuries from now.
pub fn Axis.of_ages(levels: [Level], chronology: Chronology) -> Axis {
  years = levels.filter_map(level => chronology.unrounded_age(depths.fine(level.depth)))
  first = (years.first() else 0.0).floor().to_int() else never
  last = max(first + 1, (years.last() else 0.0).ceil().to_int() else never)
  step = round_up((last - first).ceil_div(10))
  Axis { first, last, step, height: height_for(years.size), by_age: chronology }
}

fn height_for(depth_count: Int) -> F64 { F64((depth_count * 6).clamp(500, 1500)) }

pub fn Axis.steps(self) -> List<Int> {
  start = @first.ceil_div(@step) * @step
  List.filled_by((@last - start) / @step + 1, i => start + i * @step)
}

pub fn Axis.bottom(self) -> F64 { top + @height }

pub fn Axis.y_of(self, amount: F64) -> F64 {
  top + @height * (amount - F64(@first)) / F64(@last - @first)
}

// An undated depth has no place in a drawing by age.
pub fn Axis.place(self, depth: FineDepth) -> F64? {
  chronology = @by_age else return @y_of(F64(depth.units) / 10.0)
  @y_of(try chronology.unrounded_age(depth))
}

pub fn Axis.draws(self, depth: Depth) -> Bool { @place(depths.fine(depth)) is not none }

pub fn Axis.y(self, depth: Depth) -> F64 {
  @place(depths.fine(depth)) else panic("this depth is left out of the drawing")
}

pub data Band { top: F64, bottom: F64 }

// The height between two edges, cut off at the ends of the axis. It reaches the end if an edge is
// missing or undated.
pub fn Axis.band(self, top_edge: FineDepth?, bottom_edge: FineDepth?) -> Band {
  upper = if top_edge is some(depth) { @place(depth) } else { none }
  lower = if bottom_edge is some(depth) { @place(depth) } else { none }
  Band { top: max(top, upper else top), bottom: min(@bottom(), lower else @bottom()) }
}

// The first of 1, 2, 5, 10, 20, 50 and so on that's at least `number`.
pub fn round_up(number: Int) -> Int {
  var power = 1
  while 5 * power < number { power *= 10 }
  if number <= power { power } else if number <= 2 * power { 2 * power } else { 5 * power }
}

// A column's axis runs from 0 at its left to `most` at its right.
pub data Column { left: F64, width: F64, most: Int }

pub fn Column.right(self) -> F64 { @left + @width }
pub fn Column.x(self, amount: F64) -> F64 { @left + @width * min(1.0, amount / F64(@most)) }

pub fn Column.holds(self, share: Percent) -> Bool { share.units <= @most * 10 }

pub data Scales {
  axis: Axis,
  summary: Column,
  plants: Map<Int, Column>,  // By place in the lab's list, for those that were found in this core.
  totals: Column,
  zones: Column,
  tree: Column,
}

// The columns are those of the whole core, even if it's drawn by age.
pub fn Scales.new(
  levels: [Level],
  plant_count: Int,
  minimum: Int,
  by_age: Chronology? = none,
) -> Scales {
  summary = Column { left: core_x + core_width + gutter, width: 80.0, most: 100 }
  (plants, next_left) = plant_columns(levels, plant_count, minimum, summary.right() + 2.0 * gutter)
  most_grains = max(minimum, levels.map(level => level.total).max() else 0)
  totals = Column { left: next_left + gutter, width: 50.0, most: most_grains }
  zones = Column { left: totals.right() + gutter, width: 30.0, most: 1 }
  tree = Column { left: zones.right() + gutter, width: 110.0, most: 1 }
  axis = if by_age is some(chronology) { Axis.of_ages(levels, chronology) } else { Axis(levels) }
  Scales { axis, summary, plants, totals, zones, tree }
}

pub fn Scales.width(self) -> F64 { @tree.right() + 2.0 * gutter }

// A percent is as wide in every column, so that plants can be compared by eye. Only one that passes
// 100% is squeezed. This also returns where the next column can start.
fn plant_columns(
  levels: [Level],
  plant_count: Int,
  minimum: Int,
  start: F64,
) -> (Map<Int, Column>, F64) {
  // A depth with a few grains can have any share, so it doesn't set a scale unless all are so thin.
  has_enough = levels.any(level => level.reaches(minimum))
  scaled_by = levels.filter(level => level.reaches(minimum) or not has_enough)
  var ends = Map<Int, Int>()
  for plant in 0..plant_count {
    if levels.any(level => level.grains[plant] > 0) { ends[plant] = axis_end(scaled_by, plant) }
  }

  room = room_for_plants - gutter * F64(ends.size)
  percents = max(100, ends.values().sum(most => min(most, 100)))
  scale = max(least_width_of_a_percent, room / F64(percents))
  var columns = Map<Int, Column>(), left = start
  for plant, most in ends {
    width = F64(min(most, 100)) * scale
    columns[plant] = Column { left, width, most }
    left += max(width, narrowest_column) + gutter
  }

  (columns, max(left, start + room_for_plants))
}

// A plant's highest share, rounded up to the next ten percent.
fn axis_end(levels: [Level], plant: Int) -> Int {
  peak: Percent = levels.filter_map(level => level.share(plant)).max() else 0
  max(1, peak.units.ceil_div(100)) * 10
}
