// The lab's list of plant types.
import server/backend { User }
import ../share/botany { PlantDetails }
import ./access
import ./state { State }

pub data PlantType { key id: Text, details: PlantDetails, is_in_total: Bool }

export query list(user: User, db: State) -> List<PlantType> {
  access.plants(db, user).map(((id, saved)) => shown(id, saved))
}

fn shown(id: Str, saved: state.Plant) -> PlantType {
  PlantType { id, details: saved.details, is_in_total: saved.is_in_total }
}
