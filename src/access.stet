// Who may see and do what. Queries and mutations get their rows from these functions, and don't
// test the user themselves.
import calls
import server/backend { Staff, User }
import ./roles
import ./state { Core, Plant, State }

pub fn is_head(user: User) -> Bool { roles.with_rank(user.role) is :head }

// The lab's plant types with their ids, in the diagram's order.
pub fn plants(db: State, _: User) -> List<(Text, Plant)> {
  db.plants.all().to_list().sorted_by(((_, plant)) => plant.position)
}

pub fn plant_to_change(db: State, _: Staff, id: Str) -> Plant {
  db.plants.get(id) else fail calls.not_found("That plant type has been removed.")
}

// The lab's cores with their ids, newest first.
pub fn cores(db: State, _: User) -> List<(Text, Core)> { db.cores.all().reversed().to_list() }

pub fn core(db: State, _: User, id: Str) -> Core {
  db.cores.get(id) else fail calls.not_found("There's no such core. It may have been removed.")
}
