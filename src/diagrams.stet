// Everything that's worked out from a core's slides. None of it is saved, so it can't fall behind.
import server/backend { User }
import ../share/levels { Level }
import ./access
import ./plants { PlantType }
import ./pooling
import ./sampling { Gap }
import ./state { State }
import ./zoning { Zoning }

pub data Diagram {
  plant_types: List<PlantType>,
  minimum: Int,
  levels: List<Level>,
  zoning: Zoning,
  sharpest_change: Gap?,
}

export query of_core(user: User, db: State, core_id: Text, zone_count: Int?) -> Diagram {
  plant_types = plants.list(user, db)
  slides = access.pooled_slides(db, user, core_id).map(((_, slide)) => slide)
  levels = pooling.pool(slides, plant_types)
  Diagram {
    zoning: zoning.divide(levels, plant_types, db.minimum, zone_count),
    sharpest_change: sampling.sharpest_change(levels, plant_types, db.minimum),
    minimum: db.minimum,
    plant_types,
    levels,
  }
}
