// Where things go in the pollen diagram, in the units of its viewBox.
import ../../../share/ages { Chronology }
import ../../../share/depths { Depth, FineDepth }
import ../../../share/levels { Level, Percent }
import ./span { Span, round_up }

pub const top = 0.0  // The slanted headings go above this.
pub const ages_x = 0.0
pub const ages_width = 74.0  // The drawing grows to the left for a core that has ages.
pub const core_x = 54.0
pub const core_width = 16.0

const gutter = 10.0
const room_for_plants = 880.0
const narrowest_column = 26.0
const least_width_of_a_percent = 1.8

// The axis that runs down the page, and gives each depth its place.
pub type Axis = by_depth(millimeters: Span) | by_age(years: Span, chronology: Chronology)

// The axis covers the part of the core that has been counted, so that a short section fills it.
pub fn Axis.of_depths(levels: [Level]) -> Axis {
  shallowest = levels.first()?.depth.units else 0
  deepest = levels.last()?.depth.units else 0
  step = depth_step(deepest - shallowest)
  first = shallowest / step * step
  last = max(first + step, deepest.ceil_div(step) * step)
  :by_depth(Span { first, last, start: top, length: height_for(levels.size) }.with_ticks(step))
}

// The millimeters between labels, so that there are about ten, each at a whole centimeter.
pub fn depth_step(millimeters: Int) -> Int { round_up(max(10, millimeters.ceil_div(10))) }

// This isn't rounded out to a step, which could begin it centuries from now.
pub fn Axis.of_ages(levels: [Level], chronology: Chronology) -> Axis {
  dated = levels.filter_map(level => chronology.unrounded_age(depths.fine(level.depth)))
  first = (dated.first() else 0.0).floor().to_int() else never
  last = max(first + 1, (dated.last() else 0.0).ceil().to_int() else never)
  years = Span { first, last, start: top, length: height_for(dated.size) }
  :by_age(years.with_ticks(round_up((last - first).ceil_div(10))), chronology)
}

fn height_for(depth_count: Int) -> F64 { F64((depth_count * 6).clamp(500, 1500)) }

pub fn Axis.height(self) -> F64 {
  match self {
    :by_depth(millimeters) => millimeters.length
    :by_age(years, _) => years.length
  }
}

pub fn Axis.bottom(self) -> F64 { top + @height() }

// An undated depth has no place in a drawing by age.
pub fn Axis.place(self, depth: FineDepth) -> F64? {
  match self {
    :by_depth(millimeters) => millimeters.place(F64(depth.units) / 10.0)
    :by_age(years, chronology) => years.place(try chronology.unrounded_age(depth))
  }
}

pub fn Axis.draws(self, depth: Depth) -> Bool { @place(depths.fine(depth)) is not none }

pub fn Axis.y(self, depth: Depth) -> F64 {
  @place(depths.fine(depth)) else panic("this depth is left out of the drawing")
}

pub fn Axis.y_halfway(self, upper: Depth, lower: Depth) -> F64 {
  @place(depths.halfway(upper, lower)) else panic("what's between two drawn depths is drawn")
}

pub data Band { top: F64, bottom: F64 }

// The height between two edges, cut off at the ends of the axis. An undated edge is beyond its end.
pub fn Axis.band(self, top_edge: FineDepth, bottom_edge: FineDepth) -> Band {
  Band {
    top: max(top, @place(top_edge) else top),
    bottom: min(@bottom(), @place(bottom_edge) else @bottom()),
  }
}

// A column's axis runs from 0 at its left to `most` at its right.
pub data Column { left: F64, width: F64, most: Int }

pub fn Column.right(self) -> F64 { @left + @width }
pub fn Column.x(self, amount: F64) -> F64 { @left + @width * min(1.0, amount / F64(@most)) }

pub fn Column.holds(self, share: Percent) -> Bool { share.units <= @most * 10 }

pub data Scales {
  axis: Axis,
  summary: Column,
  plants: Map<Int, Column>,  // By place in the lab's list, for those that were found in this core.
  totals: Column,
  zones: Column,
  tree: Column,
}

// The columns are those of the whole core, even if it's drawn by age.
pub fn Scales.new(
  levels: [Level],
  plant_count: Int,
  minimum: Int,
  by_age: Chronology? = none,
) -> Scales {
  summary = Column { left: core_x + core_width + gutter, width: 80.0, most: 100 }
  (plants, next_left) = plant_columns(levels, plant_count, minimum, summary.right() + 2.0 * gutter)
  most_grains = max(minimum, levels.map(level => level.total).max() else 0)
  totals = Column { left: next_left + gutter, width: 50.0, most: most_grains }
  zones = Column { left: totals.right() + gutter, width: 30.0, most: 1 }
  tree = Column { left: zones.right() + gutter, width: 110.0, most: 1 }
  axis = if by_age is some(chronology) {
    Axis.of_ages(levels, chronology)
  } else {
    Axis.of_depths(levels)
  }

  Scales { axis, summary, plants, totals, zones, tree }
}

pub fn Scales.width(self) -> F64 { @tree.right() + 2.0 * gutter }

// A percent is as wide in every column, so that plants can be compared by eye. Only one that passes
// 100% is squeezed. This also returns where the next column can start.
fn plant_columns(
  levels: [Level],
  plant_count: Int,
  minimum: Int,
  start: F64,
) -> (Map<Int, Column>, F64) {
  // A depth with a few grains can have any share, so it doesn't set a scale unless all are so thin.
  has_enough = levels.any(level => level.reaches(minimum))
  scaled_by = levels.filter(level => level.reaches(minimum) or not has_enough)
  var ends = Map<Int, Int>()
  for plant in 0..plant_count {
    if levels.any(level => level.grains[plant] > 0) { ends[plant] = axis_end(scaled_by, plant) }
  }

  room = room_for_plants - gutter * F64(ends.size)
  percents = max(100, ends.values().sum(most => min(most, 100)))
  scale = max(least_width_of_a_percent, room / F64(percents))
  var columns = Map<Int, Column>(), left = start
  for plant, most in ends {
    width = F64(min(most, 100)) * scale
    columns[plant] = Column { left, width, most }
    left += max(width, narrowest_column) + gutter
  }

  (columns, max(left, start + room_for_plants))
}

// A plant's highest share, rounded up to the next ten percent.
fn axis_end(levels: [Level], plant: Int) -> Int {
  peak: Percent = levels.filter_map(level => level.share(plant)).max() else 0
  max(1, peak.units.ceil_div(100)) * 10
}
