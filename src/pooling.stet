// Adds up the slides from each depth, whoever counted them. Percentages are only ever taken of the
// Levels that come from here.
import ../share/depths { Depth }
import ../share/levels { Level }
import ./plants { PlantType }
import ./state { Slide }

// One Level for each depth that has a slide, from the top down.
pub fn pool(slides: [Slide], plant_types: [PlantType]) -> List<Level> {
  claim is_pool_of(result, slides, plant_types)

  // No slide is lost or counted twice.
  claim result.sum(level => level.slide_count) == slides.size

  levels = depths_of(slides).map(depth => level_at(depth, slides, plant_types))
  proof each_slide_counts_once(levels, slides)
  levels
}

pub spec fn is_pool_of(levels: [Level], slides: [Slide], plant_types: [PlantType]) -> Bool {
  (every slide in slides {
    any level in levels { level.depth == slide.depth }
  })
    and (every level in levels {
      any slide in slides { slide.depth == level.depth }
    })
    and (every i in 1..levels.size { levels[i - 1].depth < levels[i].depth })
    and (every level in levels { adds_up(level, slides, plant_types) })
}

spec fn adds_up(level: Level, slides: [Slide], plant_types: [PlantType]) -> Bool {
  here = slides.filter(slide => slide.depth == level.depth)
  level.slide_count == here.size
    and level.grains
      == plant_types.map(plant => here.sum(slide => slide.grains.get(plant.id) else 0))
    and level.total == plant_types
      .filter(plant => plant.is_in_total)
      .sum(plant => here.sum(slide => slide.grains.get(plant.id) else 0))
}

fn depths_of(slides: [Slide]) -> List<Depth> {
  claim every slide in slides { result.has(slide.depth) }
  claim every depth in result {
    any slide in slides { slide.depth == depth }
  }

  claim every i in 1..result.size { result[i - 1] < result[i] }

  in_order = slides.map(slide => slide.depth).sorted()
  var depths = List<Depth>()
  for at, depth in in_order {
    invariant depths.last() == in_order[..at].last()
    invariant every i in 0..at { depths.has(in_order[i]) }
    invariant every i in 1..depths.size { depths[i - 1] < depths[i] }

    if depths.last() != depth { depths.push(depth) }
  }

  depths
}

fn level_at(depth: Depth, slides: [Slide], plant_types: [PlantType]) -> Level {
  claim result.depth == depth and adds_up(result, slides, plant_types)

  here = slides.filter(slide => slide.depth == depth)
  Level {
    depth,
    slide_count: here.size,
    grains: plant_types.map(plant => grains_on(here, plant)),
    total: plant_types.filter(plant => plant.is_in_total).sum(plant => grains_on(here, plant)),
  }
}

fn grains_on(slides: [Slide], plant: PlantType) -> Int {
  slides.sum(slide => slide.grains.get(plant.id) else 0)
}

proof fn each_slide_counts_once(levels: [Level], slides: [Slide]) {
  require every i in 1..levels.size { levels[i - 1].depth < levels[i].depth }
  require every level in levels {
    level.slide_count == slides.count(slide => slide.depth == level.depth)
  }

  claim levels.sum(level => level.slide_count)
    == slides.count(slide => levels.any(level => level.depth == slide.depth))

  if levels.last() is some(last) {
    above = levels[..levels.size - 1]
    each_slide_counts_once(above, slides)
    prove every level in above { level.depth < last.depth }
    prove every n in 0..=slides.size {
      slides[..n].count(slide => levels.any(level => level.depth == slide.depth))
        == slides[..n].count(slide => above.any(level => level.depth == slide.depth))
          + slides[..n].count(slide => slide.depth == last.depth)
    }
  }
}
