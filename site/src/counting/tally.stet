// A tally counter, on which an analyst presses a key or taps a tile for each grain as they see it.
import widgets/shortcuts { Command }
import ../../../share/records { Count, Grains }
import ../../../src/plants { PlantType }
import ../sums
import ./sounds

type Stroke = grain(plant_id: Text) | take_back

pub helper tally_counter(plant_types: List<PlantType>, counts: List<Count>, on.change: Count) {
  var tallied: List<Text> = []  // Each grain's plant id, so that they can be taken back in turn.
  var left_at = Map<Text, Grains>()  // Each plant's count, as this counter last set it.
  var listener = shortcuts.Listener()

  // Once anything else has changed a count, there's nothing of its tally to take back.
  live standing = @tallied.filter(id => @left_at.get(id) == sums.of_plant(counts, id))
  pub live latest: Text? = @standing.last()

  pub fn add_grain(plant_id: Text) {
    grains = Grains.of(sums.of_plant(counts, plant_id) + 1) else return
    @tallied = @standing + [plant_id]
    set_count(plant_id, grains)
    sounds.play(:grain)
  }

  pub fn take_back() {
    @tallied = @standing
    plant_id = @tallied.pop() else return
    set_count(plant_id, sums.of_plant(counts, plant_id) - 1)
    sounds.play(:taken_back)
  }

  fn set_count(plant_id: Text, grains: Grains) {
    @left_at[plant_id] = grains
    on.change(Count { plant_id, grains })
  }

  pub fn press(event: KeyEvent) {
    if event.repeat { return }  // A key that's held down is still one grain.
    match @listener.press(event, commands(plant_types)) else return {
      :grain(plant_id) => add_grain(plant_id)
      :take_back => take_back()
    }
  }
}

fn commands(plant_types: [PlantType]) -> List<Command<Stroke>> {
  var found: List<Command<Stroke>> = [
    Command { id: :take_back, label: "Take back", keys: "backspace" },
  ]
  for plant in plant_types {
    keys = plant.details.tally_key else continue
    found.push(Command { id: :grain(plant.id), label: plant.details.name, keys })
  }

  found
}
