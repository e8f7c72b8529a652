// Gives a depth its age, from a core's dates in use.
import ./dating { Age, DateDetails }
import ./depths { Depth, FineDepth }

// A date in use ties a depth to an age.
pub data Tie { depth: Depth, age: Age }

// A core's dates in use, from the top down.
pub data Chronology { ties: List<Tie> }

pub fn Chronology.new(dates: [DateDetails]) -> Chronology {
  ties =
    dates.filter(date => date.is_in_use()).map(date => Tie { depth: date.depth, age: date.age })
  Chronology { ties: ties.sorted_by(tie => tie.depth) }
}

pub fn Chronology.has_dates(self) -> Bool { @ties.size > 0 }

pub fn Chronology.spans_time(self) -> Bool { @ties.size >= 2 }

// To the nearest year, with a half going to the older. There's none if the depth is undated.
pub fn Chronology.age(self, depth: FineDepth) -> Int? {
  (dividend, divisor) = try @exact_age(depth)
  (2 * dividend + divisor).floor_div(2 * divisor)
}

// For drawing, where two depths of one year still mustn't fall on each other.
pub fn Chronology.unrounded_age(self, depth: FineDepth) -> F64? {
  (dividend, divisor) = try @exact_age(depth)
  F64(dividend) / F64(divisor)
}

// The age as a fraction, on the straight line between the dates on each side.
fn Chronology.exact_age(self, depth: FineDepth) -> (Int, Int)? {
  next = @ties.partition_point(tie => depths.fine(tie.depth) < depth)
  below = try @ties.get(next)
  if depths.fine(below.depth) == depth { return (below.age, 1) }
  above = try @ties.get(next - 1)
  (top, bottom) = (depths.fine(above.depth).units, depths.fine(below.depth).units)
  (above.age * (bottom - depth.units) + below.age * (depth.units - top), bottom - top)
}

pub const heading = "Age (cal BP)"

// An age as it's shown under that heading.
pub fn number(age: Int?) -> Text { age?.with_commas() else "undated" }

pub fn cal_bp(age: Int?) -> Text {
  if age is none { number(age) } else { "{number(age)} cal BP" }
}
