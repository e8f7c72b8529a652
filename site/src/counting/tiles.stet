// A tile for each plant type, to tap for one more grain or to type a count in.
import editing { Draft }
import ../../../share/records { Count, Grains, grains_message }
import ../../../src/plants { PlantType }
import ../plant_name { PlantName }
import ../sums
import ./entries { Entry, Row }
import ./tally { tally_counter }

pub view Tiles(
  title: Str,
  plant_types: List<PlantType>,
  rows: List<Row>,
  saved_counts: List<Count>?,
  counter: tally_counter,
  on.type: Row,
) {
  if plant_types.is_empty() { return }

  <h2>{title}</h2>
  <ul class="tiles">
    for plant in plant_types {
      <Tile
        plant={plant}
        entry={entries.of_plant(rows, plant.id)}
        saved={saved_counts.map(counts => sums.of_plant(counts, plant.id))}
        class.latest={counter.latest == plant.id}
        on.tap={counter.add_grain(plant.id)}
        on.type={on.type(Row { plant_id: plant.id, entry: value })}
      />
    }
  </ul>
}

// The form refuses such a count by itself, but doesn't know which tile has it.
pub fn focus_a_mistyped_count() { Window.focus_match(".tiles [aria-invalid=true]", 0) }

view Tile(plant: PlantType, entry: Entry, saved: Grains?, on.tap, on.type: Entry, ...li) {
  // The sheet may have no row for this plant yet, so the field is tied to a draft of its own.
  var field = field_with(entry)
  var is_typing = false

  task follow_the_sheet {
    restart on entry

    if entry_in(@field) != entry { @field = field_with(entry) }
  }

  <li ...>
    // Tab goes from number to number, which suits copying from a paper sheet.
    <button
      type="button"
      class="plain"
      tabindex="-1"
      aria-label="One more {plant.details.name}"
      on.click={on.tap()}
    >
      <PlantName details={plant.details}/>
      if saved is some(number) and entry != :count(number) {
        <small class="badge warning">"was {number}"</small>
      }
      if plant.details.tally_key is some(tally_key) { <kbd class="wide-only">{tally_key}</kbd> }
    </button>
    <input
      aria-label={plant.details.name}
      inputmode="numeric"
      placeholder="0"
      autocomplete="off"
      aria-invalid={entry is :mistyped(_)}
      value={edit @field}
      on.input={
        if entry is :count(_) { @is_typing = true }
        on.type(entry_in(@field))
      }
      on.blur={
        @is_typing = false
        @field = field_with(entry)
      }
    />
    if entry is :mistyped(_) and not @is_typing {
      <small class="field-error" role="alert">{grains_message}</small>
    }
  </li>
}

fn field_with(entry: Entry) -> Draft<Grains?> {
  var field = Draft<Grains?>.blank()
  match entry {
    :count(grains) => if grains > 0 { field.set(grains) }
    :mistyped(text) => editing.enter_invalid(edit field, text)
  }

  field
}

fn entry_in(field: Draft<Grains?>) -> Entry {
  if field.text().is_blank() { return :count(0) }
  if field.value() is some(grains) { :count(grains) } else { :mistyped(field.text()) }
}
