// A core's dates, which everyone reads and a lab head changes.
import fields
import icons { Icon }
import extra/data_table
import ../../../share/dating { DateDetails }
import ../../../share/depths { Depth, cm }
import ../../../src/dates { Date }
import ./date_chart { DateChart }
import ./date_forms { DateMenu, NewDateDialog }

pub view DatesTab(core_id: Str, length: Depth, all_dates: List<Date>, is_head: Bool) {
  var is_adding = false

  <div class="row">
    <span class="muted">
      "Ages are calendar years before 1950. A depth between two dates in use is on the straight line between them."
    </span>
    if is_head {
      <button class="end" on.click={@is_adding = true}>
        <Icon name={icons.plus}/>"Add a date"
      </button>
    }
  </div>
  <div class.with-chart={not all_dates.is_empty()}>
    <DateTable all_dates={all_dates} is_head={is_head}/>
    if not all_dates.is_empty() { <DateChart length={length} all_dates={all_dates}/> }
  </div>
  if @is_adding {
    <NewDateDialog core_id={core_id} on.close={@is_adding = false}/>
  }
}

data DateRow {
  id: Text,
  depth: Depth,
  age: Int,
  error: Int?,
  label: Text,
  why_set_aside: Text?,
  pace: Text,
}

DateRow is fields.Fields

fn DateRow.new(date: Date, all_dates: [Date]) -> DateRow {
  DateDetails { depth, age, error, label, why_set_aside } = date.details
  next = all_dates.first_where(other => other.details.is_in_use() and other.details.depth > depth)
  pace: Text = if date.details.is_in_use() and next is some(below) {
    "{years_per_cm(below.details.age - age, below.details.depth.units - depth.units)} down to {cm(below.details.depth)}"
  } else {
    ""
  }

  DateRow { id: date.id, depth, age, error, label, why_set_aside, pace }
}

// To the nearest hundredth, with no zeros at the end.
fn years_per_cm(years: Int, millimeters: Int) -> Text {
  hundredths = (2000 * years + millimeters) / (2 * millimeters)
  if hundredths == 0 { return "under 0.01" }
  (whole, rest) = ((hundredths / 100).with_commas(), hundredths % 100)
  if rest == 0 {
    whole
  } else if rest % 10 == 0 {
    "{whole}.{rest / 10}"
  } else {
    "{whole}.{rest.zero_pad(2)}"
  }
}

expect years_per_cm(2000, 400) == "50" and years_per_cm(5, 20) == "2.5"
expect years_per_cm(200, 30) == "66.67" and years_per_cm(1, 2000) == "0.01"
expect years_per_cm(1, 2001) == "under 0.01" and years_per_cm(10_000_200, 1) == "100,002,000"

view DateTable(all_dates: List<Date>, is_head: Bool) {
  live rows = all_dates.map(date => DateRow(date, all_dates))
  live table =
    data_table.table(@rows, row => row.id, columns(is_head), default_sort: "depth", is_paged: false)

  <data_table.Table
    table={@table}
    label="Dates"
    empty="This core has no dates yet."
    class="long-table"
  >
    view cell(row, field) {
      match field {
        "depth" => "{cm(row.depth)}"
        "age" => "{row.age.with_commas()}"
        "error" => if row.error is some(error) { "± {error.with_commas()}" }
        "label" => <div>
          {row.label}
          if row.why_set_aside is some(reason) { <p class="danger">"Set aside: {reason}"</p> }
        </div>
        "actions" => if all_dates.first_where(date => date.id == row.id) is some(date) {
          <DateMenu date={date}/>
        }
        else => "{@table.cell_text(row, field)}"
      }
    }
  </data_table.Table>
}

fn columns(is_head: Bool) -> List<data_table.Column> {
  var all: List<data_table.Column> = [
    data_table.column("depth", "Depth", width: 96),
    data_table.column("age", "Age (cal BP)", width: 130),
    data_table.column("error", "Error", width: 104),
    data_table.column("pace", "Years per cm", sortable: false, width: 220, cell_class: "wrap"),
    data_table.column("label", "Label", cell_class: "wrap"),
  ]
  if is_head { all.push(data_table.actions_column("Actions")) }
  all
}
