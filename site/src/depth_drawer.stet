// One depth's slides side by side, and how they add up.
import fields
import icons { Icon }
import extra/data_table
import widgets/dialog
import ../../share/ages
import ../../share/depths { Depth, cm }
import ../../share/levels { Level }
import ../../src/diagrams { Diagram }
import ../../src/slides { ListedSlide }
import ./plant_name { starred_name }
import ./slide_menu { SlideMenu }
import ./sums
import ./zone_facts

pub view DepthDrawer(
  core_id: Str,
  depth: Depth,
  diagram: Diagram,
  all_slides: List<ListedSlide>,
  on.close,
) {
  live here = all_slides.filter(listed => listed.slide.sheet.depth == depth)

  <dialog.Sheet side={:right} class="drawer" aria-label={cm(depth)} on.close={on.close()}>
    <div class="stack">
      <div class="row">
        <h2>{cm(depth)}</h2>
        if diagram.chronology.has_dates() {
          <span class="age">{ages.cal_bp(diagram.chronology.age(depths.fine(depth)))}</span>
        }
        match zone_facts.number_at_depth(diagram.zoning.zones, depth) {
          some(number) => <span class="badge primary">"Zone {number}"</span>
          none => <span class="badge warning">"Too few grains"</span>
        }
        <button class="ghost icon end" aria-label="Close" on.click={on.close()}>
          <Icon name={icons.x}/>
        </button>
      </div>
      <ul class="list">
        for i, listed in @here key listed.slide.id {
          <li>
            <SlideFacts number={i + 1} listed={listed}/>
            <SlideMenu core_id={core_id} listed={listed}/>
          </li>
        }
      </ul>
      if diagram.levels.first_where(level => level.depth == depth) is some(level) {
        <Addition diagram={diagram} level={level} here={@here}/>
      }
      <a class="button" href="/cores/{core_id}/count?depth={depth}">
        "Count a slide from this depth"
      </a>
    </div>
  </dialog.Sheet>
}

view SlideFacts(number: Int, listed: ListedSlide) {
  sheet = listed.slide.sheet

  <div>
    <span><b>"Slide {number}"</b>" by {listed.analyst}"</span>
    if not sheet.note.is_blank() { <small>{sheet.note}</small> }
    if listed.why_set_aside is some(reason) { <small class="danger">"Set aside: {reason}"</small> }
  </div>
  <span class="muted">{sheet.label}</span>
}

data PlantRow { id: Text, plant: Text, added: Int, share: Text }

PlantRow is fields.Fields

view Addition(diagram: Diagram, level: Level, here: List<ListedSlide>) {
  live rows = List.filled_by(level.grains.size, i => PlantRow {
    id: diagram.plant_types[i].id,
    plant: starred_name(diagram.plant_types[i]),
    added: level.grains[i],
    share: level.percent_text(level.grains[i]),
  })

  live table = data_table.table(@rows, row => row.id, columns(level, here), is_paged: false)

  <data_table.Table
    table={@table}
    label="Grains on each slide"
    cards={false}
    class="pin-first long-table"
  >
    view cell(row, field) {
      match here.first_where(listed => listed.slide.id == field) {
        some(listed) => "{sums.of_plant(listed.slide.sheet.counts, row.id)}"
        none => "{@table.cell_text(row, field)}"
      }
    }
  </data_table.Table>
}

// A slide's column is named by its id. The sums come first, so that they show on a phone.
fn columns(level: Level, here: [ListedSlide]) -> List<data_table.Column> {
  var all: List<data_table.Column> = [
    data_table.column("plant", "Plant type", width: 112, cell_class: "wrap"),
    data_table.column("share", "% of {level.total}", sortable: false, width: 92, numeric: true),
    data_table.column("added", "Grains", width: 80),
  ]
  for i, listed in here {
    if listed.why_set_aside is not none { continue }
    all.push(
      data_table.column(listed.slide.id, "Slide {i + 1}", width: 72, numeric: true, has_data: false)
    )
  }

  all
}
