import ../../share/botany { PlantDetails }
import ../../src/plants { PlantType }

// A plant type's names, after a dot in its group's color.
pub view PlantName(details: PlantDetails) {
  <span class="plant-name group-{details.group.name}">
    <span class="name">{details.name}</span>
    if not details.latin_name.is_blank() { <i>{details.latin_name}</i> }
  </span>
}

// In a table, a star marks a type that's outside the total.
pub fn starred_name(plant: PlantType) -> Text {
  if plant.is_in_total { plant.details.name } else { "{plant.details.name}*" }
}
