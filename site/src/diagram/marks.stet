// The labels on the scales at the diagram's left.
import ../../../share/ages { Chronology }
import ../../../share/depths { Depth }
import ../../../share/levels { Level }
import ./scales { Axis }

pub data Mark { y: F64, text: Text }

const line_height = 14.0

// A drawing by age has uneven depths, so it labels those that it draws.
pub fn of_depths(axis: Axis, drawn: [Level]) -> List<Mark> {
  if axis.by_age is not none {
    return spaced(drawn.map(level => Mark {
      y: axis.y(level.depth),
      text: depths.number(level.depth),
    }))
  }

  axis.steps()
    .map(millimeters => Mark { y: axis.y_of(F64(millimeters)), text: "{millimeters / 10}" })
}

// A drawing by depth has ages where the dated part begins and ends, and beside each labeled depth.
pub fn of_ages(axis: Axis, chronology: Chronology) -> List<Mark> {
  if axis.by_age is not none {
    return axis.steps().map(age => Mark { y: axis.y_of(F64(age)), text: ages.number(age) })
  }

  ends = [chronology.ties.first(), chronology.ties.last()].filter_map(tie => tie?.depth)

  // The axis is rounded outward, so its last label may be deeper than any core.
  labeled = axis.steps().filter(step => step <= depths.deepest.units).map(step => Depth.units(step))
  marks = (ends + labeled).map(depth => Mark {
    y: axis.y(depth),
    text: ages.number(chronology.age(depths.fine(depth))),
  })

  spaced(marks.filter(mark => scales.top <= mark.y <= axis.bottom()))
}

// Leaves out each mark that would be drawn over an earlier one.
fn spaced(marks: [Mark]) -> List<Mark> {
  var kept = List<Mark>()
  for mark in marks {
    if kept.all(other => (other.y - mark.y).abs() >= line_height) { kept.push(mark) }
  }

  kept.sorted_by(mark => mark.y)
}
