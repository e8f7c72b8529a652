import ../../share/botany { PlantDetails }

// A plant type's names, after a dot in its group's color.
pub view PlantName(details: PlantDetails) {
  <span class="plant-name group-{details.group.name}">
    <span class="name">{details.name}</span>
    if not details.latin_name.is_blank() { <i>{details.latin_name}</i> }
  </span>
}
