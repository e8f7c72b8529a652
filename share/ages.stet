// Gives a depth its age, from a core's dates in use.
import ./dating { Age, DateDetails }
import ./depths { Depth, FineDepth }

// A date in use ties a depth to an age.
pub data Tie { depth: Depth, age: Age }

// A core's dates in use, from the top down.
pub data Chronology { ties: List<Tie> }

pub fn Chronology.new(dates: [DateDetails]) -> Chronology {
  claim result.is_of(dates)

  ties =
    dates.filter(date => date.is_in_use()).map(date => Tie { depth: date.depth, age: date.age })
  Chronology { ties: ties.sorted_by(tie => tie.depth) }
}

// It has just those of these dates that are in use, from the top down.
pub spec fn Chronology.is_of(self, dates: [DateDetails]) -> Bool {
  (every date in dates {
    if date.why_set_aside is none { @ties.has(Tie { depth: date.depth, age: date.age }) }
  })
    and (every tie in @ties {
      any date in dates {
        date.why_set_aside is none and date.depth == tie.depth and date.age == tie.age
      }
    })
    and @ties.sorted((a, b) => a.depth < b.depth)
}

// The deeper of two dates comes later, and is the older.
pub spec fn Chronology.is_in_order(self) -> Bool {
  @ties.sorted((a, b) => a.depth < b.depth) and every a in @ties {
    every b in @ties { (a.depth < b.depth) == (a.age < b.age) }
  }
}

pub fn Chronology.has_dates(self) -> Bool { @ties.size > 0 }

pub fn Chronology.spans_time(self) -> Bool { @ties.size >= 2 }

// To the nearest year, with a half going to the older. There's none if the depth is undated.
pub fn Chronology.age(self, depth: FineDepth) -> Int? {
  claim if @is_in_order() {
    (result is none)
      == ((every tie in @ties { tie.depth.units * 10 > depth.units })
        or (every tie in @ties { tie.depth.units * 10 < depth.units }))
  }

  claim if @is_in_order() {
    every tie in @ties {
      if tie.depth.units * 10 == depth.units { result == tie.age }
    }
  }

  claim if @is_in_order() and result is some(age) {
    every i in 1..@ties.size { is_on_the_line(@ties[i - 1], @ties[i], depth, age) }
  }

  // No depth is younger than a date above it, or older than one below it.
  claim if @is_in_order() and result is some(age) {
    every tie in @ties {
      if tie.depth.units * 10 <= depth.units { tie.age <= age } else { age <= tie.age }
    }
  }

  (dividend, divisor) = try @exact_age(depth)
  (2 * dividend + divisor).floor_div(2 * divisor)
}

// If the depth is between these dates, the age is less than half a year younger than the straight
// line between them, and at most half a year older.
spec fn is_on_the_line(upper: Tie, lower: Tie, depth: FineDepth, age: Int) -> Bool {
  way = depth.units - upper.depth.units * 10
  span = (lower.depth.units - upper.depth.units) * 10
  if 0 < way < span {
    -span < 2 * ((age - upper.age) * span - (lower.age - upper.age) * way) <= span
  } else {
    true
  }
}

pub proof fn deeper_mud_is_never_younger(
  chronology: Chronology,
  upper: FineDepth,
  lower: FineDepth,
) {
  require chronology.is_in_order() and upper <= lower
  claim if chronology.age(upper) is some(above) and chronology.age(lower) is some(below) {
    above <= below
  }

  if chronology.age(upper) is some(above) and chronology.age(lower) is some(below) {
    // Either the next date lies between the two depths, or they're on one line.
    next = chronology.ties.partition_point(tie => depths.fine(tie.depth) < upper)
    if depths.fine(chronology.ties[next].depth) <= lower {
      prove above <= chronology.ties[next].age <= below
    } else if upper < lower {
      a_line_gets_older(
        chronology.ties[next - 1],
        chronology.ties[next],
        (upper, above),
        (lower, below),
      )
    }
  }
}

proof fn a_line_gets_older(
  top: Tie,
  bottom: Tie,
  upper: (FineDepth, Int),
  lower: (FineDepth, Int),
) {
  require depths.fine(top.depth) < upper.0 < lower.0 < depths.fine(bottom.depth)
    and top.age < bottom.age
  require is_on_the_line(top, bottom, upper.0, upper.1)
    and is_on_the_line(top, bottom, lower.0, lower.1)
  claim upper.1 <= lower.1
}

// For drawing, where two depths of one year still mustn't fall on each other.
pub fn Chronology.unrounded_age(self, depth: FineDepth) -> F64? {
  (dividend, divisor) = try @exact_age(depth)
  F64(dividend) / F64(divisor)
}

// The age as a fraction, on the straight line between the dates on each side.
fn Chronology.exact_age(self, depth: FineDepth) -> (Int, Int)? {
  next = @ties.partition_point(tie => depths.fine(tie.depth) < depth)
  below = try @ties.get(next)
  if depths.fine(below.depth) == depth { return (below.age, 1) }
  above = try @ties.get(next - 1)
  (top, bottom) = (depths.fine(above.depth).units, depths.fine(below.depth).units)
  (above.age * (bottom - depth.units) + below.age * (depth.units - top), bottom - top)
}

pub const heading = "Age (cal BP)"

// An age as it's shown under that heading.
pub fn number(age: Int?) -> Text { age?.with_commas() else "undated" }

pub fn cal_bp(age: Int?) -> Text {
  if age is none { number(age) } else { "{number(age)} cal BP" }
}
