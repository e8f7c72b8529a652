// Who may see and do what. Queries and mutations get their rows from these functions, and don't
// test the user themselves.
import calls
import server/backend { Staff, User }
import ../share/dating { DateDetails }
import ./roles
import ./state { Core, Dates, Plant, Slide, State }

pub fn is_head(user: User) -> Bool { roles.with_rank(user.role) is :head }

// The lab's plant types with their ids, in the diagram's order.
pub fn plants(db: State, _: User) -> List<(Text, Plant)> {
  db.plants.all().to_list().sorted_by(((_, plant)) => plant.position)
}

pub fn plant_to_change(db: State, _: Staff, id: Str) -> Plant {
  db.plants.get(id) else fail calls.not_found("That plant type has been removed.")
}

// The newest comes first.
pub fn core_ids(db: State, _: User) -> List<Text> { db.cores.all().reversed().keys() }

pub fn core(db: State, _: User, id: Str) -> Core {
  db.cores.get(id) else fail calls.not_found("There's no such core. It may have been removed.")
}

pub fn dates(db: State, user: User, core_id: Str) -> Dates {
  _ = core(db, user, core_id)
  db.dates_in(core_id)
}

pub fn date_to_change(db: State, _: Staff, core_id: Str, id: Str) -> DateDetails {
  db.dates_in(core_id).get(id) else fail calls.not_found("That date has been removed.")
}

// Removing a core removes its slides, so it's refused if any of those is someone else's.
pub fn slides_to_remove(db: State, user_id: Str, core_id: Str) -> List<Text> {
  ids = db.slides.all_with_key(it => it.core, core_id).keys()
  if ids.any(id => db.slides.get(id)?.analyst_id != user_id) {
    fail calls.forbidden("Other people have slides in this core, so it can't be removed.")
  }

  ids
}

// A core's slides with their ids, in the order that they were entered.
pub fn slides(db: State, user: User, core_id: Str) -> List<(Text, Slide)> {
  claim succeeds == (db.cores.row(core_id) is not none)
  claim if succeeds {
    identical(result, db.slides.entries().filter(((_, slide)) => slide.core_id == core_id))
  }

  _ = core(db, user, core_id)
  found = db.slides.all_with_key(it => it.core, core_id).to_list()

  // The index finds the same rows as a search of the whole table would, and both go by id.
  spec rows = db.slides.entries().filter(((_, slide)) => slide.core_id == core_id)
  prove every row in found { db.slides.entries().has(row) and row.1.core_id == core_id }
  prove every row in rows { found.has(row) }
  prove db.slides.entries().strictly_sorted((a, b) => a.0 < b.0)
  proof same_members_sorted(found, rows, (a, b) => a.0 < b.0)
  found
}

pub fn pooled_slides(db: State, user: User, core_id: Str) -> List<(Text, Slide)> {
  slides(db, user, core_id).filter(((id, _)) => not db.set_aside.has(id))
}

pub fn slide(db: State, _: User, id: Str) -> Slide {
  db.slides.get(id) else fail calls.not_found("There's no such slide. It may have been deleted.")
}

// The slide that one of the user's own tallies has been saved as, with its id.
pub fn slide_of_tally(db: State, user: User, tally_id: Int?) -> (Text, Slide)? {
  db.slides.find(it => it.tally, (user.id, try tally_id))
}

// The ids of the user's own slides in a core, by the tally that each was entered from.
pub fn tallied_slide_ids(db: State, user: User, core_id: Str) -> Map<Int, Text> {
  var ids = Map<Int, Text>()
  for (id, saved) in slides(db, user, core_id) {
    if saved.tally_id is some(tally_id) and may_change(user, saved) { ids[tally_id] = id }
  }

  ids
}

// The page is sent this answer too, so it offers only what the server would allow.
pub fn may_change(user: User, saved: Slide) -> Bool { saved.analyst_id == user.id }

pub fn slide_to_change(db: State, user: User, id: Str) -> Slide {
  saved = slide(db, user, id)
  if not may_change(user, saved) {
    fail calls.forbidden("Only the analyst who counted a slide can change it.")
  }

  saved
}
