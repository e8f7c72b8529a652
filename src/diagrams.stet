// Everything that's worked out from a core's slides. None of it is saved, so it can't fall behind.
import server/backend { User }
import ../share/botany { Group }
import ../share/levels { Level }
import ./access
import ./lake_cores { Core }
import ./plants { PlantType }
import ./pooling
import ./sampling { Gap }
import ./state { State }
import ./zoning { Zoning }

pub data Diagram {
  plant_types: List<PlantType>,
  minimum: Int,
  levels: List<Level>,
  by_group: List<Level>,  // The depths that reach the minimum, with grains for each Group.
  zoning: Zoning,
  sharpest_change: Gap?,
}

export query of_core(user: User, db: State, core_id: Text, zone_count: Int?) -> Diagram {
  plant_types = plants.list(user, db)
  slides = access.pooled_slides(db, user, core_id).map(((_, slide)) => slide)
  levels = pooling.pool(slides, plant_types)
  Diagram {
    by_group: zoning.remaining(levels, db.minimum).map(level => by_group(level, plant_types)),
    zoning: zoning.divide(levels, plant_types, db.minimum, zone_count),
    sharpest_change: sampling.sharpest_change(levels, plant_types, db.minimum),
    minimum: db.minimum,
    plant_types,
    levels,
  }
}

fn by_group(level: Level, plant_types: [PlantType]) -> Level {
  var grains = List.filled(Group.all.size, 0)
  for i, plant in plant_types {
    if plant.is_in_total { grains[Int(plant.details.group)] += level.grains[i] }
  }

  Level { ..level, grains }
}

pub data Summary {
  core: Core,
  slide_count: Int,
  depth_count: Int,
  zone_count: Int,
  by_group: List<Level>,
  sharpest_change: Gap?,
}

export query summaries(user: User, db: State) -> List<Summary> {
  access.core_ids(db, user).map(id => {
    diagram = of_core(user, db, id, none)
    Summary {
      core: lake_cores.one(user, db, id),
      slide_count: diagram.levels.sum(level => level.slide_count),
      depth_count: diagram.levels.size,
      zone_count: diagram.zoning.zones.size,
      by_group: diagram.by_group,
      sharpest_change: diagram.sharpest_change,
    }
  })
}
