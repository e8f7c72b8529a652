// The labels on the scales at the diagram's left.
import ../../../share/ages { Chronology }
import ../../../share/depths { Depth }
import ../../../share/levels { Level }
import ./scales { Axis }
import ./span { Span }

pub data Mark { y: F64, text: Text }
pub data Marks { depths: List<Mark>, ages: List<Mark> }

const line_height = 14.0

pub fn Marks.new(axis: Axis, drawn: [Level], chronology: Chronology) -> Marks {
  match axis {
    :by_depth(millimeters) => Marks {
      depths: of_millimeters(millimeters),
      ages: ages_beside(millimeters, chronology),
    }
    :by_age(years, _) => Marks { depths: of_drawn_depths(axis, drawn), ages: of_years(years) }
  }
}

pub fn of_millimeters(millimeters: Span) -> List<Mark> {
  millimeters.ticks.map(tick => Mark { y: millimeters.place(F64(tick)), text: "{tick / 10}" })
}

// There's an age where the dated part begins and ends, and beside each labeled depth.
fn ages_beside(millimeters: Span, chronology: Chronology) -> List<Mark> {
  ends = [chronology.ties.first(), chronology.ties.last()].filter_map(tie => tie?.depth)

  // The axis is rounded outward, so its last label may be deeper than any core.
  labeled =
    millimeters.ticks.filter(tick => tick <= depths.deepest.units).map(tick => Depth.units(tick))
  on_the_axis =
    (ends + labeled).filter(depth => millimeters.first <= depth.units <= millimeters.last)
  spaced(on_the_axis.map(depth => Mark {
    y: millimeters.place(F64(depth.units)),
    text: ages.number(chronology.age(depths.fine(depth))),
  }))
}

fn of_years(years: Span) -> List<Mark> {
  years.ticks.map(age => Mark { y: years.place(F64(age)), text: ages.number(age) })
}

// A drawing by age has uneven depths, so it labels those that it draws.
fn of_drawn_depths(axis: Axis, drawn: [Level]) -> List<Mark> {
  spaced(drawn.map(level => Mark { y: axis.y(level.depth), text: depths.number(level.depth) }))
}

// Leaves out each mark that would be drawn over an earlier one.
fn spaced(marks: [Mark]) -> List<Mark> {
  var kept = List<Mark>()
  for mark in marks {
    if kept.all(other => (other.y - mark.y).abs() >= line_height) { kept.push(mark) }
  }

  kept.sorted_by(mark => mark.y)
}
