// The lab's cores. Everyone sees them, and a lab head adds, changes and removes them.
import calls { Edit, Seen }
import server/backend { Staff, Tx, User }
import ../share/depths { Depth, cm }
import ../share/records { CoreDetails }
import ./access
import ./dates { Date }
import ./state { State }

pub data Core { key id: Text, details: CoreDetails }

export query one(user: User, db: State, id: Text) -> Core { shown(id, access.core(db, user, id)) }

fn shown(id: Str, saved: state.Core) -> Core { Core { id, details: saved.details } }

// Refuses a slide or a date that wouldn't lie within its core.
pub fn check_depth(db: State, user: User, core_id: Str, depth: Depth) {
  length = access.core(db, user, core_id).details.length
  if depth > length {
    fail calls.invalid("This core ends at {cm(length)}.", field: "depth")
  }
}

export mutation add(_: Staff, edit db: State, edit tx: Tx, details: CoreDetails) -> Text {
  id = tx.new_id()
  db.cores.insert(id, state.Core { details })
  id
}

export mutation update(
  head: Staff,
  edit db: State,
  id: Text,
  change: Edit<CoreDetails>,
) -> CoreDetails {
  claim if succeeds {
    (old db).cores.row(id) is some(was) and db.cores.row(id)?.details == change.over(was.details)
  }

  // So a new step moves no slide or date, and changes no other core.
  claim db.cores.differs_only_at(old db.cores, id)
  claim identical(db, State { ..old db, cores: db.cores })

  details = change.over(access.core(db, User.of_staff(head), id).details)
  if db.slides_in(id).map(slide => slide.depth).max() is some(deepest)
      and deepest > details.length {
    fail calls.invalid(
      "It can't be shorter than its deepest slide, at {cm(deepest)}.",
      field: "length",
    )
  }

  if db.dates_in(id).map((_, date) => date.depth).max() is some(deepest)
      and deepest > details.length {
    fail calls.invalid(
      "It can't be shorter than its deepest date, at {cm(deepest)}.",
      field: "length",
    )
  }

  db.cores.put(id, state.Core { details })
  details
}

// What would go if a core were removed. A long core's sheets wouldn't fit in a request, so the sum
// of their grains stands for them.
pub data Contents { core: Core, slide_ids: List<Text>, grain_count: Int, dates: List<Date> }

export query contents(user: User, db: State, id: Text) -> Contents {
  slides = access.slides(db, user, id)
  Contents {
    core: one(user, db, id),
    slide_ids: slides.map(((slide_id, _)) => slide_id),
    grain_count: slides.sum(((_, slide)) => slide.grains.values().sum()),
    dates: dates.list(user, db, id),
  }
}

export mutation remove(head: Staff, edit db: State, edit tx: Tx, seen: Seen<Contents>) {
  claim if succeeds { db.cores.row(seen.value.core.id) is none }

  // No slide goes unless it's in this core, and the head was shown it.
  claim every other: Text {
    if (old db).slides.row(other) is some(slide) and db.slides.row(other) is none {
      slide.core_id == seen.value.core.id and seen.value.slide_ids.has(other)
    }
  }

  // Its dates go too, and no others, and the head was shown each as it was.
  claim if succeeds {
    db.dates.row(seen.value.core.id) is none
      and db.dates.differs_only_at(old db.dates, seen.value.core.id)
      and every date_id, details in (old db).dates_in(seen.value.core.id) {
        any date in seen.value.dates { date.id == date_id and date.details == details }
      }
  }

  id = seen.value.core.id
  slide_ids = access.slides_to_remove(db, tx.user_id, id)
  seen.check_unchanged(contents(User.of_staff(head), db, id))
  for done, slide_id in slide_ids {
    invariant every other: Text {
      if db.slides.row(other)?.core_id == id { slide_ids[done..].has(other) }
    }

    db.remove_slide(slide_id)
  }

  // No slide is left without its core.
  prove every other: Text { db.slides.row(other)?.core_id != id }
  db.dates.remove(id)
  db.cores.remove(id)
}
