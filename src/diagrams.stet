// Everything that's worked out from a core's slides and dates. None of it is saved, so it can't
// fall behind.
import server/backend { User }
import ../share/ages { Chronology }
import ../share/botany { Group }
import ../share/levels { Level }
import ./access
import ./lake_cores { Core }
import ./plants { PlantType }
import ./pooling
import ./sampling { Gap }
import ./state { Slide, State }
import ./zoning { Zoning }

pub data Diagram {
  plant_types: List<PlantType>,
  minimum: Int,
  levels: List<Level>,
  by_group: List<Level>,  // The depths that reach the minimum, with grains for each Group.
  zoning: Zoning,
  sharpest_change: Gap?,
  chronology: Chronology,
}

export query of_core(user: User, db: State, core_id: Text, zone_count: Int?) -> Diagram {
  claim succeeds == (db.cores.row(core_id) is not none)
  claim if succeeds {
    result.minimum == db.minimum and plants.is_the_list(result.plant_types, db)
  }

  claim if succeeds {
    pooling.is_pool_of(result.levels, slides_to_pool(db, core_id), result.plant_types)
  }

  claim if succeeds {
    result.zoning == zoning.divide(result.levels, result.plant_types, db.minimum, zone_count)
  }

  claim if succeeds {
    db.cores.row(core_id) is some(core)
      and result.sharpest_change == sampling.sharpest_change(
        result.levels, result.plant_types, db.minimum, core.details.step,
      )
  }

  claim if succeeds {
    result.by_group == result.levels
      .filter(level => level.total >= db.minimum)
      .map(level => by_group(level, result.plant_types))
  }

  claim if succeeds { result.chronology.is_of(db.dates_in(core_id).values()) }
  claim if succeeds and db.is_valid() { result.chronology.is_in_order() }

  step = access.core(db, user, core_id).details.step
  plant_types = plants.list(user, db)
  slides = access.pooled_slides(db, user, core_id).map(((_, slide)) => slide)
  levels = pooling.pool(slides, plant_types)
  Diagram {
    by_group: zoning.remaining(levels, db.minimum).map(level => by_group(level, plant_types)),
    zoning: zoning.divide(levels, plant_types, db.minimum, zone_count),
    sharpest_change: sampling.sharpest_change(levels, plant_types, db.minimum, step),
    chronology: Chronology(access.dates(db, user, core_id).values()),
    minimum: db.minimum,
    plant_types,
    levels,
  }
}

// This core's slides, less those that are set aside. It's read from the rows, and not the index.
spec fn slides_to_pool(db: State, core_id: Str) -> [Slide] {
  db.slides.entries()
    .filter(((_, slide)) => slide.core_id == core_id)
    .filter(((id, _)) => db.set_aside.row(id) is none)
    .map(((_, slide)) => slide)
}

fn by_group(level: Level, plant_types: [PlantType]) -> Level {
  claim result == Level { ..level, grains: result.grains }
  claim result.grains.size == Group.all.size
  claim every group: Group {
    result.grains[Int(group)] == grains_of(group, level, plant_types)
  }

  var grains = List.filled(Group.all.size, 0)
  for i, plant in plant_types {
    invariant every group: Group {
      grains[Int(group)] == grains_of(group, level, plant_types[..i])
    }

    if plant.is_in_total { grains[Int(plant.details.group)] += level.grains[i] }
  }

  Level { ..level, grains }
}

// The grains of the plant types that are both in this group and in the total.
spec fn grains_of(group: Group, level: Level, plant_types: [PlantType]) -> Int {
  plant = plant_types.last() else return 0
  at = plant_types.size - 1
  own = if plant.is_in_total and plant.details.group == group {
    level.grains.get(at) else 0
  } else {
    0
  }

  grains_of(group, level, plant_types[..at]) + own
}

pub data Summary {
  core: Core,
  slide_count: Int,
  depth_count: Int,
  zone_count: Int,
  by_group: List<Level>,
  sharpest_change: Gap?,
}

export query summaries(user: User, db: State) -> List<Summary> {
  claim if succeeds {
    every summary in result {
      if summary.sharpest_change?.middle is some(depth) {
        depth.units % summary.core.details.step.units == 0
      }
    }
  }

  access.core_ids(db, user).map(id => {
    diagram = of_core(user, db, id, none)
    Summary {
      core: lake_cores.one(user, db, id),
      slide_count: diagram.levels.sum(level => level.slide_count),
      depth_count: diagram.levels.size,
      zone_count: diagram.zoning.zones.size,
      by_group: diagram.by_group,
      sharpest_change: diagram.sharpest_change,
    }
  })
}
