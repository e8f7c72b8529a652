// A tile for each plant type, to tap for one more grain or to type a count in.
import ../../../share/records { Count, Grains }
import ../../../src/plants { PlantType }
import ../plant_name { PlantName }
import ../sums
import ./tally { tally_counter }

pub view Tiles(
  title: Str,
  plant_types: List<PlantType>,
  counts: List<Count>,
  saved_counts: List<Count>?,
  counter: tally_counter,
  on.type: Count,
) {
  if plant_types.is_empty() { return }

  <h2>{title}</h2>
  <ul class="tiles">
    for plant in plant_types {
      <Tile
        plant={plant}
        grains={sums.of_plant(counts, plant.id)}
        saved={saved_counts.map(rows => sums.of_plant(rows, plant.id))}
        class.latest={counter.latest == plant.id}
        on.tap={counter.add_grain(plant.id)}
        on.type={on.type(Count { plant_id: plant.id, grains: value })}
      />
    }
  </ul>
}

view Tile(plant: PlantType, grains: Grains, saved: Grains?, on.tap, on.type: Grains, ...li) {
  live shown: Grains? = if grains > 0 { grains } else { none }

  <li ...>
    // Tab goes from number to number, which suits copying from a paper sheet.
    <button
      type="button"
      class="plain"
      tabindex="-1"
      aria-label="One more {plant.details.name}"
      on.click={on.tap()}
    >
      <PlantName details={plant.details}/>
      if saved is some(number) and number != grains {
        <small class="badge warning">"was {number}"</small>
      }
      if plant.details.tally_key is some(tally_key) { <kbd class="wide-only">{tally_key}</kbd> }
    </button>
    <input
      aria-label={plant.details.name}
      inputmode="numeric"
      placeholder="0"
      autocomplete="off"
      value={@shown}
      on.change={on.type(value else 0)}
    />
  </li>
}
