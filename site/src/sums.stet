// Sums over the rows of a count sheet.
import ../../share/records { Count, Grains }
import ../../src/plants { PlantType }

pub fn of_plant(counts: [Count], plant_id: Str) -> Grains {
  counts.first_where(count => count.plant_id == plant_id)?.grains else 0
}

pub fn in_total(counts: [Count], plant_types: [PlantType]) -> Int {
  plant_types.sum(plant => if plant.is_in_total { of_plant(counts, plant.id) } else { 0 })
}
