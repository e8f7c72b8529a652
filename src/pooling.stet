// Adds up the slides from each depth, whoever counted them. Percentages are only ever taken of the
// Levels that come from here.
import ../share/depths { Depth }
import ../share/levels { Level }
import ./plants { PlantType }
import ./state { Slide }

// One Level for each depth that has a slide, from the top down.
pub fn pool(slides: [Slide], plant_types: [PlantType]) -> List<Level> {
  claim every slide in slides {
    any level in result { level.depth == slide.depth }
  }

  claim every i in 1..result.size { result[i - 1].depth < result[i].depth }
  claim every level in result { adds_up(level, slides, plant_types) }

  depths_of(slides).map(depth => level_at(depth, slides, plant_types))
}

spec fn adds_up(level: Level, slides: [Slide], plant_types: [PlantType]) -> Bool {
  here = slides.filter(slide => slide.depth == level.depth)
  level.grains == plant_types.map(plant => here.sum(slide => slide.grains.get(plant.id) else 0))
    and level.total == plant_types
      .filter(plant => plant.is_in_total)
      .sum(plant => here.sum(slide => slide.grains.get(plant.id) else 0))
}

fn depths_of(slides: [Slide]) -> List<Depth> {
  claim every slide in slides { result.has(slide.depth) }
  claim every i in 1..result.size { result[i - 1] < result[i] }

  in_order = slides.map(slide => slide.depth).sorted()
  var depths = List<Depth>()
  for at, depth in in_order {
    invariant depths.last() == in_order[..at].last()
    invariant every i in 0..at { depths.has(in_order[i]) }
    invariant every i in 1..depths.size { depths[i - 1] < depths[i] }

    if depths.last() != depth { depths.push(depth) }
  }

  depths
}

fn level_at(depth: Depth, slides: [Slide], plant_types: [PlantType]) -> Level {
  claim result.depth == depth and adds_up(result, slides, plant_types)

  here = slides.filter(slide => slide.depth == depth)
  Level {
    depth,
    slide_count: here.size,
    grains: plant_types.map(plant => grains_on(here, plant)),
    total: plant_types.filter(plant => plant.is_in_total).sum(plant => grains_on(here, plant)),
  }
}

fn grains_on(slides: [Slide], plant: PlantType) -> Int {
  slides.sum(slide => slide.grains.get(plant.id) else 0)
}
