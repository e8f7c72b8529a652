// The lab's plant types and its minimum. A lab head changes them, and analysts read them.
import calls
import icons { Icon }
import extra/sortable { Sortable }
import widgets/dialog
import widgets/menus
import ../../src/account
import ../../src/plants { PlantType }
import ./plant_forms { MinimumForm, NewPlantForm, PlantEditor }
import ./plant_name { PlantName }
import ./shell { Shell }

view PlantsScreen() at "/plants" in Shell {
  live plant_types = await Server.plants.list()
  live minimum = await Server.plants.minimum()
  live is_head = await Server.account.is_head()

  <title>"Plant types"</title>
  <main class="flow">
    <hgroup>
      <h1>"Plant types"</h1>
      <p>
        "Every share is a percentage of the grains in the total, and only the types in the total shape the zones."
      </p>
    </hgroup>
    <div class="with-aside">
      if @plant_types.is_empty() {
        <p class="empty">"The lab head hasn't listed any plant types yet."</p>
      } else if @is_head {
        <EditableList plant_types={@plant_types}/>
      } else {
        <PlainList plant_types={@plant_types}/>
      }
      <div class="stack">
        if @is_head { <NewPlantForm/> }
        <div class="card stack">
          <h2>"The minimum"</h2>
          <p>
            "A depth needs {@minimum.with_noun("grain", "grains")} in the total to shape the zones."
          </p>
          if @is_head { <MinimumForm minimum={@minimum}/> }
        </div>
      </div>
    </div>
  </main>
}

view PlainList(plant_types: List<PlantType>) {
  <ul class="list">
    for plant in plant_types {
      <li>
        <PlantFacts plant={plant}>
          <span class="badge" class.primary={plant.is_in_total}>
            if plant.is_in_total { "In the total" } else { "Outside it" }
          </span>
        </PlantFacts>
      </li>
    }
  </ul>
}

view EditableList(plant_types: List<PlantType>) {
  // A dropped row stays where it was put while the server saves that.
  live moves = Server.plants.move.pending.map(call => (call.args.id, call.args.before))

  <Sortable
    items={with_moves(plant_types, @moves)}
    id={plant => plant.id}
    name={plant => plant.details.name}
    label="Plant types, in the diagram's order"
    by_handle_only
    on.move={Server.plants.move(value.id, value.before)}
  >
    view row(plant) { <EditableRow plant={plant}/> }
  </Sortable>
}

fn with_moves(take order: List<PlantType>, moves: [(Text, Text?)]) -> List<PlantType> {
  for (id, before) in moves {
    if before is not none and not order.any(plant => plant.id == before) { continue }
    moved = order.remove(order.find_where(plant => plant.id == id) else continue)
    order.insert(order.find_where(plant => plant.id == before) else order.size, moved)
  }

  order
}

view EditableRow(plant: PlantType) {
  live name = plant.details.name
  live decision = calls.deciding_on(plant)
  live is_in_total =
    Server.plants.set_in_total.pending_for(plant.id)?.is_in_total else plant.is_in_total
  var is_editing = false

  fn remove() {
    if await dialog.confirm("Remove {@name}?", accept: "Remove it", is_destructive: true) {
      await Server.plants.remove(@decision.seen)
    }
  }

  <PlantFacts plant={plant}>
    <label>
      <input
        type="checkbox"
        role="switch"
        aria-label="{@name} is in the total"
        checked={@is_in_total}
        on.change={Server.plants.set_in_total(plant.id, checked)}
      />
      "In the total"
    </label>
    <menus.Menu class="ghost icon" aria-label="Change {@name}">
      view label() { <Icon name={icons.ellipsis}/> }
      <menus.MenuItem on.click={@is_editing = true}>"Edit"</menus.MenuItem>
      <menus.MenuItem on.click={await remove()}>"Remove"</menus.MenuItem>
    </menus.Menu>
  </PlantFacts>
  if @is_editing {
    <PlantEditor plant={plant} on.close={@is_editing = false}/>
  }
}

view PlantFacts(plant: PlantType, children: view()) {
  <div class="plant-facts">
    <PlantName details={plant.details}/>
    <span class="muted wide-only">{plant.details.group.label}</span>
    <span class="wide-only">
      if plant.details.tally_key is some(tally_key) { <kbd data-tip="Tally key">{tally_key}</kbd> }
    </span>
    <span class="row">children()</span>
  </div>
}
