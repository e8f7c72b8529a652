// The part of the count sheet where grains are entered.
import icons { Icon }
import ../../../share/records { Count }
import ../../../src/plants { PlantType }
import ./entries { Row }
import ./tally { tally_counter }
import ./tiles { Tiles }

pub view Pad(
  plant_types: List<PlantType>,
  rows: List<Row>,
  saved_counts: List<Count>?,
  counter: tally_counter,
  on.type: Row,
) {
  <div
    id="pad"
    class="stack"
    tabindex="-1"
    on.keydown={if event.in_text_field { tally_at_enter(event) }}
  >
    <div class="row">
      <p class="muted keys-on">
        "Press a plant's key or tap its name for each grain, or type in its count."
      </p>
      <p class="keys-off">"The tally keys are off while you type. Press Enter to tally."</p>
      <button
        type="button"
        class="end"
        disabled={counter.latest is none}
        data-tip="Take back the last grain"
        data-tip-keys="Backspace"
        on.click={counter.take_back()}
      >
        <Icon name={icons.undo_2}/>"Take back"
      </button>
    </div>
    if plant_types.is_empty() {
      <p class="empty">"The lab head hasn't listed any plant types yet."</p>
    }
    for row in rows if not plant_types.any(plant => plant.id == row.plant_id) {
      <div class="alert warning row">
        <p>"The lab head has removed a plant type of which you've counted {row.entry.text()}."</p>
        <button type="button" on.click={on.type(Row { ..row, entry: :count(0) })}>
          "Drop that count"
        </button>
      </div>
    }
    <Tiles
      title="In the total"
      plant_types={plant_types.filter(plant => plant.is_in_total)}
      rows={rows}
      saved_counts={saved_counts}
      counter={counter}
      on.type={on.type(value)}
    />
    <Tiles
      title="Outside the total"
      plant_types={plant_types.filter(plant => not plant.is_in_total)}
      rows={rows}
      saved_counts={saved_counts}
      counter={counter}
      on.type={on.type(value)}
    />
  </div>
}

// Enter in a field would otherwise save a slide that has only just been begun. `on.keydown.enter`
// won't do, since it isn't run while Shift is held.
pub fn tally_at_enter(event: KeyEvent) {
  if event.key != "Enter" { return }
  event.prevent_default()
  Window.focus("pad")
}
