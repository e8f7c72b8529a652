// The lab's method: its list of plant types, which of them are in the percentage total, and the
// fewest grains that a depth needs. The mutations take `Staff`, so only a lab head can call them.
import calls { Edit, Seen }
import server/backend { Staff, Tx, User }
import ../share/botany { PlantDetails }
import ./access
import ./naming
import ./state { State }

pub type Minimum = state.Minimum

pub data PlantType { key id: Text, details: PlantDetails, is_in_total: Bool }

export query list(user: User, db: State) -> List<PlantType> {
  claim succeeds and is_the_list(result, db)

  access.plants(db, user).map(((id, saved)) => shown(id, saved))
}

// Each saved plant type comes once, as it was saved, in the order that the head has given them.
pub spec fn is_the_list(plant_types: [PlantType], db: State) -> Bool {
  rows = db.plants.entries().sorted_by(((_, saved)) => saved.position)
  plant_types.size == rows.size and every i, (id, saved) in rows {
    plant_types[i] == PlantType { id, details: saved.details, is_in_total: saved.is_in_total }
  }
}

fn shown(id: Str, saved: state.Plant) -> PlantType {
  PlantType { id, details: saved.details, is_in_total: saved.is_in_total }
}

export mutation add(
  _: Staff,
  edit db: State,
  edit tx: Tx,
  details: PlantDetails,
  is_in_total: Bool,
) -> Text {
  id = tx.new_id()
  check_distinct(db, id, details)
  last_position = db.plants.all().values().map(plant => plant.position).max() else -1
  db.plants.insert(id, state.Plant { details, is_in_total, position: last_position + 1 })
  id
}

export mutation update(
  head: Staff,
  edit db: State,
  id: Text,
  change: Edit<PlantDetails>,
) -> PlantDetails {
  saved = access.plant_to_change(db, head, id)
  details = change.over(saved.details)
  check_distinct(db, id, details)
  db.plants.put(id, state.Plant { ..saved, details })
  details
}

fn check_distinct(db: State, id: Str, details: PlantDetails) {
  for (other_id, other) in db.plants.all().to_list() {
    if other_id != id and naming.are_same(other.details.name, details.name) {
      fail calls.invalid("{other.details.name} is already listed.", field: "name")
    }
  }

  tally_key = details.tally_key else return
  if db.plants.find(it => it.tally_key, tally_key) is some((other_id, other)) and other_id != id {
    fail calls.invalid("That key already counts {other.details.name}.", field: "tally_key")
  }
}

export mutation set_in_total(head: Staff, edit db: State, id: Text, is_in_total: Bool) {
  db.plants.put(id, state.Plant { ..access.plant_to_change(db, head, id), is_in_total })
}

// Puts a plant type just before another, or else last.
export mutation move(head: Staff, edit db: State, id: Text, before: Text?) {
  moved = access.plant_to_change(db, head, id)
  var order = access.plants(db, User.of_staff(head)).filter(((other, _)) => other != id)
  place = if before is none {
    order.size
  } else {
    order.find_where(((other, _)) => other == before)
  }

  order.insert(place else fail calls.not_found("That place in the list has gone."), (id, moved))
  for position, (plant_id, plant) in order {
    db.plants.put(plant_id, state.Plant { ..plant, position })
  }
}

export mutation remove(head: Staff, edit db: State, seen: Seen<PlantType>) {
  id = seen.value.id
  saved = access.plant_to_change(db, head, id)
  seen.check_unchanged(shown(id, saved))
  if db.slides.count_by(it => it.plant, id) > 0 {
    fail calls.invalid(
      "{saved.details.name} has been counted, so it stays listed. You can take it out of the total."
    )
  }

  db.plants.remove(id)
}

export query minimum(_: User, db: State) -> Minimum { db.minimum }

export mutation set_minimum(_: Staff, edit db: State, grains: Edit<Minimum>) -> Minimum {
  db.minimum = grains.over(db.minimum)
  db.minimum
}
