// The figures behind the diagram, with a row for each depth.
import browser
import csv
import fields
import icons { Icon }
import extra/data_table
import ../../share/ages
import ../../share/depths { Depth, cm }
import ../../share/levels { Level }
import ../../src/diagrams { Diagram }
import ./plant_name { starred_name }
import ./zone_facts

table Unit    | label: Str {
  percentages | "Percentages"
  grains      | "Grains"
}

data DepthRow {
  depth: Depth,
  age: Int?,
  zone: Int?,
  slide_count: Int,
  total: Int,
  figures: List<Text>,
}

DepthRow is fields.Fields

pub view CountsTab(core_name: Str, diagram: Diagram, on.pick: Depth) {
  var unit = Unit.percentages
  live rows = diagram.levels.map(level => DepthRow(diagram, level, @unit))
  live table = data_table.table(
    @rows,
    row => "{row.depth}",
    columns(diagram),
    default_sort: "depth",
    is_paged: false,
  )

  <div class="row">
    <div class="segmented" role="group" aria-label="Show">
      for choice in Unit.all key choice {
        <button aria-pressed={choice == @unit} on.click={@unit = choice}>{choice.label}</button>
      }
    </div>
    <span class="muted">
      "Each row adds up the slides from its depth. A * marks a type outside the total."
    </span>
    <button
      class="end"
      on.click={Files.download(File([as_csv(diagram, @rows)], "{core_name} {@unit.name}.csv"))}
    >
      <Icon name={icons.download}/>"Download CSV"
    </button>
  </div>
  <data_table.Table
    table={@table}
    label="Counts by depth"
    empty="Nothing has been counted yet."
    cards={false}
    class="pin-first long-table"
  >
    view cell(row, field) {
      match field {
        "depth" => <button class="link" on.click={on.pick(row.depth)}>{cm(row.depth)}</button>
        "age" => "{ages.number(row.age)}"
        "zone" if row.zone is none => <span class="badge warning">"Too few grains"</span>
        else => if field.to_int() is some(plant) {
          {row.figures.get(plant) else ""}
        } else {
          {@table.cell_text(row, field)}
        }
      }
    }
  </data_table.Table>
}

fn DepthRow.new(diagram: Diagram, level: Level, unit: Unit) -> DepthRow {
  DepthRow {
    depth: level.depth,
    age: diagram.chronology.age(depths.fine(level.depth)),
    zone: zone_facts.number_at_depth(diagram.zoning.zones, level.depth),
    slide_count: level.slide_count,
    total: level.total,
    figures: level.grains.map(grains => match unit {
      :percentages => level.percent_text(grains)
      :grains => "{grains}"
    }),
  }
}

// A plant's column is named by its place in the lab's list.
fn columns(diagram: Diagram) -> List<data_table.Column> {
  var all: List<data_table.Column> = [
    data_table.column("depth", "Depth", width: 88),
    data_table.column("zone", "Zone", width: 124),
    data_table.column("slide_count", "Slides", width: 80),
    data_table.column("total", "Total", width: 80),
  ]
  if diagram.chronology.has_dates() {
    all.insert(1, data_table.column("age", ages.heading, width: 130))
  }

  for i, heading in diagram.plant_types.map(starred_name) {
    width = (28 + 7 * heading.char_count()).clamp(64, 250)
    all.push(data_table.column("{i}", heading, width: width, numeric: true, has_data: false))
  }

  all
}

fn as_csv(diagram: Diagram, rows: [DepthRow]) -> Text {
  var sheet = csv.Writer.for_people(',')
  sheet.write_cell("Depth (cm)")
  if diagram.chronology.has_dates() { sheet.write_cell(ages.heading) }
  for heading in ["Zone", "Slides", "Grains in total"] { sheet.write_cell(heading) }
  for heading in diagram.plant_types.map(starred_name) { sheet.write_cell(heading) }
  sheet.end_row()

  // These rows have only numbers. A writer for people would put quotes around a negative age.
  var numbers = csv.Writer.for_programs(',')
  for row in rows {
    zone: Text = row.zone.map(number => "{number}") else ""
    var cells: List<Text> = [depths.number(row.depth), zone, "{row.slide_count}", "{row.total}"]
    if diagram.chronology.has_dates() { cells.insert(1, row.age.map(age => "{age}") else "") }
    numbers.write_row(cells + row.figures)
  }

  "\u{feff}{sheet.take_text()}{numbers.take_text()}"  // Excel needs this mark to read accents.
}
