// The outlines that the pollen diagram is drawn from.
import ../../../share/depths { Depth }
import ../../../share/levels { Level, Percent }
import ../../../src/merging { Merge }
import ./scales { Column, Axis }

pub data Point { x: F64, y: F64 }

fn Point.text(self) -> Text { "{@x.to_fixed(2)},{@y.to_fixed(2)}" }

// A point for each depth that has percentages, at the share that `grains` of it makes.
pub fn curve(levels: [Level], axis: Axis, column: Column, grains: fn(Level) -> Int) -> List<Point> {
  levels.filter_map(level => {
    share = try level.percent(grains(level))
    some(point_at(axis, column, level.depth, share))
  })
}

pub fn point_at(axis: Axis, column: Column, depth: Depth, share: Percent) -> Point {
  Point { x: column.x(F64(share.units) / 10.0), y: axis.y(depth) }
}

// The points of a triangle that points to the right.
pub fn arrowhead(tip: Point) -> Text {
  (upper, lower) =
    (Point { x: tip.x - 6.0, y: tip.y - 3.2 }, Point { x: tip.x - 6.0, y: tip.y + 3.2 })
  "{tip.text()} {upper.text()} {lower.text()}"
}

// The points of a polygon that fills from a column's edge out to a curve.
pub fn silhouette(column: Column, points: [Point]) -> Text {
  if points.is_empty() { return "" }

  // A lone depth would have no height, so it's drawn as a bar.
  if points is [only] {
    return silhouette(column, [
      Point { ..only, y: only.y - 6.0 },
      Point { ..only, y: only.y + 6.0 },
    ])
  }

  start = Point { x: column.left, y: points[0].y }
  end = Point { x: column.left, y: points[points.size - 1].y }
  "{start.text()} {points.map(point => point.text()).join(" ")} {end.text()}"
}

// A path with a line from a column's edge out to each point.
pub fn bars(column: Column, points: [Point]) -> Text {
  points.map(point => "M{point.text()}H{column.left.to_fixed(2)}").join(" ")
}

// The path of the tree of merges. Each fork stands at the spread that has built up by then.
// A group has no tip if none of its depths is drawn, and then makes no fork.
pub fn tree(levels: [Level], merges: [Merge], axis: Axis, column: Column) -> Text {
  whole_spread = max(1, merges.sum(merge => merge.cost))

  // A group's tip is kept at the position of its first depth.
  var tips =
    levels.map(level => axis.place(depths.fine(level.depth)).map(y => Point { x: column.left, y }))
  var forks = List<Text>(), spread = 0
  for merge in merges {
    spread += merge.cost
    (some(upper), some(lower)) = (tips[merge.start], tips[merge.seam]) else {
      if tips[merge.start] is none { tips[merge.start] = tips[merge.seam] }
      continue
    }

    x = column.x(F64(spread) / F64(whole_spread))
    corners = [upper, Point { x, y: upper.y }, Point { x, y: lower.y }, lower]
    forks.push("M{corners.map(point => point.text()).join(" ")}")
    tips[merge.start] = Point { x, y: (upper.y + lower.y) / 2.0 }
  }

  forks.join(" ")
}
