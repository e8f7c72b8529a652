// A tally counter, on which an analyst presses a key or taps a tile for each grain as they see it.
import widgets/shortcuts { Command }
import ../../../share/records { Grains }
import ../../../src/plants { PlantType }
import ./entries { Row }
import ./sounds

type Stroke = grain(plant_id: Text) | take_back

pub helper tally_counter(plant_types: List<PlantType>, rows: List<Row>, on.change: Row) {
  var tallied: List<Text> = []  // Each grain's plant id, so that they can be taken back in turn.
  var left_at = Map<Text, Grains>()  // Each plant's count, as this counter last set it.
  var listener = shortcuts.Listener()

  // Once anything else has changed a count, there's nothing of its tally to take back.
  live standing = @tallied.filter(id => @left_at.get(id) == entries.of_plant(rows, id).grains())
  pub live latest: Text? = @standing.last()

  pub fn add_grain(plant_id: Text) {
    before = entries.of_plant(rows, plant_id).grains() else return
    grains = Grains.of(before + 1) else return
    @tallied = @standing + [plant_id]
    set_count(plant_id, grains)
    sounds.play(:grain)
  }

  pub fn take_back() {
    @tallied = @standing
    plant_id = @tallied.pop() else return
    before = @left_at.get(plant_id) else panic("it was set as that grain was tallied")
    set_count(plant_id, before - 1)
    sounds.play(:taken_back)
  }

  fn set_count(plant_id: Text, grains: Grains) {
    @left_at[plant_id] = grains
    on.change(Row { plant_id, entry: :count(grains) })
  }

  pub fn press(event: KeyEvent) {
    if event.repeat { return }  // A key that's held down is still one grain.
    match @listener.press(event, commands(plant_types)) else return {
      :grain(plant_id) => add_grain(plant_id)
      :take_back => take_back()
    }
  }
}

fn commands(plant_types: [PlantType]) -> List<Command<Stroke>> {
  var found: List<Command<Stroke>> = [
    Command { id: :take_back, label: "Take back", keys: "backspace" },
  ]
  for plant in plant_types {
    keys = plant.details.tally_key else continue
    found.push(Command { id: :grain(plant.id), label: plant.details.name, keys })
  }

  found
}
