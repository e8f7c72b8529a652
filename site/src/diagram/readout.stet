// Shows the figures of the depth that's under the pointer, and lets it be picked. With a keyboard,
// a depth is picked from the Counts tab.
import ../../../share/ages { Chronology }
import ../../../share/depths { Depth }
import ../../../share/levels { Level }
import ./scales { Axis, Band, Scales }

pub view Readout(at: Scales, levels: List<Level>, chronology: Chronology, on.pick: Depth) {
  var pointed_at: Depth? = none

  <g on.pointerleave={@pointed_at = none}>
    for i, level in levels key level.depth {
      band = strip(at.axis, levels, i)
      <rect
        class="strip"
        role="presentation"
        x="0"
        y={band.top}
        width={at.zones.right()}
        height={band.bottom - band.top}
        on.pointerenter={@pointed_at = level.depth}
        on.click={on.pick(level.depth)}
      />
    }
    if levels.first_where(level => level.depth == @pointed_at) is some(level) {
      <Figures at={at} level={level} chronology={chronology}/>
    }
  </g>
}

// A depth's strip reaches halfway to each neighbor, or to the end of the axis where it has none.
fn strip(axis: Axis, drawn: [Level], at: Int) -> Band {
  depth = drawn[at].depth
  Band {
    top: if at > 0 { axis.y_halfway(drawn[at - 1].depth, depth) } else { scales.top },
    bottom: if at < drawn.size - 1 {
      axis.y_halfway(depth, drawn[at + 1].depth)
    } else {
      axis.bottom()
    },
  }
}

view Figures(at: Scales, level: Level, chronology: Chronology) {
  y = at.axis.y(level.depth)

  <g class="readout">
    <line x1={scales.core_x - 20.0} x2={at.zones.left} y1={y} y2={y}/>
    if chronology.has_dates() {
      age = ages.number(chronology.age(depths.fine(level.depth)))
      <Tag x={scales.ages_x - 2.0 - tag_width(age)} y={y} text={age}/>
    }
    <Tag x={0.0} y={y} text={depths.cm(level.depth)}/>
    for i, column in at.plants key i {
      if level.share(i) is some(share) { <Tag x={column.left} y={y} text="{share}"/> }
    }
    <Tag x={at.totals.left} y={y} text="{level.total}"/>
  </g>
}

fn tag_width(text: Str) -> F64 { 6.0 + 6.3 * F64(text.size) }

view Tag(x: F64, y: F64, text: Str) {
  width = tag_width(text)

  <rect x={x} y={y - 8.5} width={width} height="17" rx="4"/>
  <text x={x + width / 2.0} y={y}>{text}</text>
}
