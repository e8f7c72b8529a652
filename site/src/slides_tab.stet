// Every slide from a core, and who counted it.
import fields
import extra/data_table { DataTable }
import ../../share/depths { Depth, cm }
import ../../src/plants { PlantType }
import ../../src/slides { ListedSlide }
import ./slide_menu { SlideMenu }
import ./sums

data SlideRow {
  id: Text,
  depth: Depth,
  label: Text,
  analyst: Text,
  in_total: Int,
  outside: Int,
  entered_at: Moment,
  note: Text,
  why_set_aside: Text?,
}

SlideRow is fields.Fields

fn SlideRow.new(listed: ListedSlide, plant_types: [PlantType]) -> SlideRow {
  sheet = listed.slide.sheet
  in_total = sums.in_total(sheet.counts, plant_types)
  SlideRow {
    id: listed.slide.id,
    depth: sheet.depth,
    label: sheet.label,
    analyst: listed.analyst,
    in_total,
    outside: sheet.counts.sum(count => count.grains) - in_total,
    entered_at: listed.entered_at,
    note: sheet.note,
    why_set_aside: listed.why_set_aside,
  }
}

pub view SlidesTab(
  core_id: Str,
  all_slides: List<ListedSlide>,
  plant_types: List<PlantType>,
  on.pick: Depth,
) {
  live rows = all_slides.map(listed => SlideRow(listed, plant_types))
  live columns = [
    data_table.column("depth", "Depth", width: 110),
    data_table.column("label", "Label"),
    data_table.column("analyst", "Analyst", filter: true),
    data_table.column("in_total", "In the total"),
    data_table.column("outside", "Outside it"),
    data_table.column("entered_at", "Entered"),
    data_table.column("note", "Note", sortable: false, cell_class: "wrap"),
    data_table.actions_column("Actions"),
  ]
  live table = data_table.table(@rows, row => row.id, @columns, default_sort: "depth")

  <DataTable table={@table} label="Slides" empty="Nothing has been counted yet.">
    view cell(row, field) {
      match field {
        "depth" => <button class="link" on.click={on.pick(row.depth)}>{cm(row.depth)}</button>
        "note" => <div>
          {row.note}
          if row.why_set_aside is some(reason) { <p class="danger">"Set aside: {reason}"</p> }
        </div>
        "actions" => if all_slides.first_where(listed => listed.slide.id == row.id)
            is some(listed) {
          <SlideMenu core_id={core_id} listed={listed}/>
        }
        else => "{@table.cell_text(row, field)}"
      }
    }
  </DataTable>
}
