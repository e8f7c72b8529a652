// A core's diagram, and what can be read from it.
import icons { Icon }
import ../../share/ages { Chronology }
import ../../share/depths { Depth, cm }
import ../../src/diagrams { Diagram }
import ../../src/sampling { Gap }
import ./diagram/figure { PollenDiagram }
import ./history
import ./zone_list { ZoneCount, ZoneList }

// What runs down the page.
pub table Measure | label: Str {
  depth           | "By depth"
  age             | "By age"
}

pub view DiagramTab(
  core_id: Str,
  diagram: Diagram,
  edit zone_count: Int?,
  edit measure: Measure,
  on.pick: Depth,
) {
  if diagram.levels.is_empty() {
    <p class="empty">"The diagram begins with the first slide that's counted."</p>
    return
  }

  if diagram.sharpest_change is some(gap) {
    <Suggestion core_id={core_id} diagram={diagram} gap={gap}/>
  } else {
    <p class="alert">
      "Once two depths reach {diagram.minimum} grains in the total and differ, this will suggest where to sample next."
    </p>
  }
  <PollenDiagram
    diagram={diagram}
    is_by_age={@measure is :age and diagram.chronology.spans_time()}
    on.pick={on.pick(value)}
  >
    <div class="controls">
      <ZoneCount zoning={diagram.zoning} wanted={edit @zone_count}/>
      if diagram.chronology.spans_time() {
        <div class="segmented" role="group" aria-label="Draw">
          for choice in Measure.all key choice {
            <button aria-pressed={choice == @measure} on.click={@measure = choice}>
              {choice.label}
            </button>
          }
        </div>
      }
    </div>
  </PollenDiagram>
  <div class="with-aside">
    <ZoneList diagram={diagram}/>
    <ThinDepths core_id={core_id} diagram={diagram}/>
  </div>
}

view Suggestion(core_id: Str, diagram: Diagram, gap: Gap) {
  <div class="suggestion">
    <Icon name={icons.crosshair} class="wide-only"/>
    <div>
      <h2>"It changed most between {depths.number(gap.upper)} and {cm(gap.lower)}"</h2>
      <p>{history.change(diagram, older: [gap.lower], newer: [gap.upper])}</p>
      if diagram.chronology.has_dates() { <p>{when(diagram.chronology, gap)}</p> }
      // The step is to blame only if a finer one would leave room.
      if gap.middle is none and depths.have_one_between(gap.upper, gap.lower) {
        <p>"No multiple of this core's sampling step lies between them."</p>
      }
    </div>
    if gap.middle is some(depth) {
      <a class="button" href="/cores/{core_id}/count?depth={depth}">
        if diagram.levels.first_where(level => level.depth == depth) is some(begun) {
          "Count {diagram.minimum - begun.total} more at {cm(depth)}"
        } else {
          "Sample at {cm(depth)} next"
        }
      </a>
    } else {
      <p class="muted">"There's no room for another sample between them."</p>
    }
  </div>
}

fn when(chronology: Chronology, gap: Gap) -> Text {
  (upper, lower) = (chronology.age(depths.fine(gap.upper)), chronology.age(depths.fine(gap.lower)))
  both = "{cm(gap.upper)} is {ages.cal_bp(upper)} and {cm(gap.lower)} is {ages.cal_bp(lower)}"
  (some(newer), some(older)) = (upper, lower) else return "{both}."
  "{both}, {(older - newer).with_noun("year", "years")} apart."
}

view ThinDepths(core_id: Str, diagram: Diagram) {
  live thin = diagram.levels.filter(level => not level.reaches(diagram.minimum))

  <div class="stack">
    <h2>"Below the minimum"</h2>
    <p class="muted">
      if @thin.is_empty() {
        "Every depth has at least {diagram.minimum} grains in the total."
      } else {
        "These don't shape the zones until they have {diagram.minimum} grains in the total."
      }
    </p>
    <ul class="list thin-depths">
      for level in @thin key level.depth {
        <li>
          <div>
            <b>{cm(level.depth)}</b><small>"Needs {diagram.minimum - level.total} more"</small>
          </div>
          <a
            class="button small"
            href="/cores/{core_id}/count?depth={level.depth}"
            aria-label="Add a slide at {cm(level.depth)}"
          >
            "Add a slide"
          </a>
        </li>
      }
    </ul>
  </div>
}
