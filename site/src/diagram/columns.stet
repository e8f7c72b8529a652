// The columns of the pollen diagram.
import ../../../share/botany { Group }
import ../../../share/levels { Level }
import ../../../src/plants { PlantType }
import ./marks { Mark }
import ./scales { Column, Axis }
import ./shapes

// A plant whose column ends at 10% is also drawn this many times as wide, in a paler color.
pub const magnification = 5

// A scale down the page, whose ticks end at `x`.
pub view Labels(x: F64, heading: Str, marks: List<Mark>, ...g) {
  <g class="labels" ...>
    <Heading x={x}>{heading}</Heading>
    for i, mark in marks key i {
      <text x={x - 9.0} y={mark.y}>{mark.text}</text>
      <line class="rule" x1={x - 5.0} x2={x} y1={mark.y} y2={mark.y}/>
    }
  </g>
}

// The core itself, with a dot at each depth that has been counted.
pub view Mud(axis: Axis, levels: List<Level>, minimum: Int) {
  <rect
    class="mud"
    x={scales.core_x}
    y={scales.top - 6.0}
    width={scales.core_width}
    height={axis.height() + 12.0}
    rx="5"
  />
  for level in levels key level.depth {
    <circle
      class="sample"
      class.short={not level.reaches(minimum)}
      cx={scales.core_x + scales.core_width / 2.0}
      cy={axis.y(level.depth)}
      r="2.6"
    />
  }
}

// The groups' shares of the total, side by side. The widest is drawn first, under the rest.
pub view GroupStack(axis: Axis, column: Column, by_group: List<Level>) {
  for group in Group.all.reversed()
      if by_group.any(level => level.grains[Int(group)] > 0)
      key group {
    points = shapes.curve(by_group, axis, column, level => level.grains[..Int(group) + 1].sum())
    <polygon class="stacked group-{group.name}" points={shapes.silhouette(column, points)}/>
  }
}

// One plant's share down the core. A depth below the minimum doesn't bend the curve. It gets a
// ring, or an arrowhead at the edge if its share is beyond the column's end.
pub view PlantCurve(
  axis: Axis,
  column: Column,
  plant: PlantType,
  index: Int,
  remaining: List<Level>,
  thin: List<Level>,
) {
  points = shapes.curve(remaining, axis, column, level => level.grains[index])

  <g class="plant group-{plant.details.group.name}" class.outside={not plant.is_in_total}>
    if column.most == 10 {
      wider = shapes.curve(remaining, axis, column, level => level.grains[index] * magnification)
      <polygon class="magnified" points={shapes.silhouette(column, wider)}/>
    }
    <polygon class="share" points={shapes.silhouette(column, points)}/>
    <path class="bars" d={shapes.bars(column, points)}/>
    for level in thin key level.depth {
      share = level.share(index) else continue
      point = shapes.point_at(axis, column, level.depth, share)
      if column.holds(share) {
        <circle class="ring" cx={point.x} cy={point.y} r="2.4"/>
      } else {
        <polygon class="beyond" points={shapes.arrowhead(point)}/>
      }
    }
    <Heading x={column.left}>{plant.details.name}</Heading>
    <Ruler axis={axis} column={column} unit="%"/>
  </g>
}

// How many grains each depth has in the total, against a line at the minimum.
pub view Totals(axis: Axis, column: Column, levels: List<Level>, minimum: Int) {
  minimum_x = column.x(F64(minimum))

  <g class="totals">
    for level in levels key level.depth {
      y = axis.y(level.depth)
      <line
        class="total"
        class.short={not level.reaches(minimum)}
        x1={column.left}
        x2={column.x(F64(level.total))}
        y1={y}
        y2={y}
      />
    }
    <line class="minimum" x1={minimum_x} x2={minimum_x} y1={scales.top} y2={axis.bottom()}/>
    <Heading x={column.left}>"Grains in total"</Heading>
    <Ruler axis={axis} column={column}/>
  </g>
}

pub view Heading(x: F64, children: view()) {
  <text class="heading" transform="translate({x + 8.0} {scales.top - 12.0}) rotate(-45)">
    children()
  </text>
}

pub view Ruler(axis: Axis, column: Column, unit: Str = "") {
  y = axis.bottom() + 8.0

  <line class="rule" x1={column.left} x2={column.left} y1={scales.top - 6.0} y2={y + 4.0}/>
  <line class="rule ruler" x1={column.left} x2={column.right()} y1={y} y2={y}/>
  <line class="rule" x1={column.right()} x2={column.right()} y1={y} y2={y + 4.0}/>
  <text class="most" x={column.right() + 3.0} y={y + 17.0}>"{column.most}{unit}"</text>
}
