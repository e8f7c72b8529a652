// A tally counter, on which an analyst presses a key or taps a tile for each grain as they see it.
import widgets/shortcuts { Command }
import ../../../src/plants { PlantType }
import ./sounds

type Stroke = grain(plant_id: Text) | take_back

// `on.change` is given a plant's id, and how many grains to add to it.
pub helper tally_counter(plant_types: List<PlantType>, on.change: (Text, Int)) {
  var tallied: List<Text> = []  // Each grain's plant id, so that they can be taken back in turn.
  var listener = shortcuts.Listener()
  pub live latest: Text? = @tallied.last()

  pub fn add_grain(plant_id: Text) {
    @tallied.push(plant_id)
    on.change((plant_id, 1))
    sounds.play(:grain)
  }

  pub fn take_back() {
    plant_id = @tallied.pop() else return
    on.change((plant_id, -1))
    sounds.play(:taken_back)
  }

  // Once a number has been typed over a tally, there's nothing of that tally to take back.
  pub fn forget(plant_id: Text) { @tallied.retain(other => other != plant_id) }

  pub fn press(event: KeyEvent) {
    if event.repeat { return }  // A key that's held down is still one grain.
    match @listener.press(event, commands(plant_types)) else return {
      :grain(plant_id) => add_grain(plant_id)
      :take_back => take_back()
    }
  }
}

fn commands(plant_types: [PlantType]) -> List<Command<Stroke>> {
  var found: List<Command<Stroke>> = [
    Command { id: :take_back, label: "Take back", keys: "backspace" },
  ]
  for plant in plant_types {
    keys = plant.details.tally_key else continue
    found.push(Command { id: :grain(plant.id), label: plant.details.name, keys })
  }

  found
}
