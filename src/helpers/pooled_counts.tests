// Plant types and pooled depths, for tests of the method that need no server.
import ../../share/botany { PlantDetails }
import ../../share/depths { Depth }
import ../../share/levels { Level }
import ../plants { PlantType }

pub const three_types: List<PlantType> = [
  PlantType { id: "oak", details: PlantDetails { name: "Oak" }, is_in_total: true },
  PlantType { id: "grass", details: PlantDetails { name: "Grass" }, is_in_total: true },
  PlantType { id: "fern", details: PlantDetails { name: "Fern" }, is_in_total: false },
]

pub fn level(depth: Depth, oak: Int, grass: Int, fern: Int = 0) -> Level {
  Level { depth, slide_count: 1, grains: [oak, grass, fern], total: oak + grass }
}
