// The lab's cores. Everyone sees them, and a lab head adds, changes and removes them.
import calls { Edit, Seen }
import server/backend { Staff, Tx, User }
import ../share/depths { cm }
import ../share/records { CoreDetails }
import ./access
import ./state { State }

pub data Core { key id: Text, details: CoreDetails }

export query one(user: User, db: State, id: Text) -> Core { shown(id, access.core(db, user, id)) }

fn shown(id: Str, saved: state.Core) -> Core { Core { id, details: saved.details } }

export mutation add(_: Staff, edit db: State, edit tx: Tx, details: CoreDetails) -> Text {
  id = tx.new_id()
  db.cores.insert(id, state.Core { details })
  id
}

export mutation update(
  head: Staff,
  edit db: State,
  id: Text,
  change: Edit<CoreDetails>,
) -> CoreDetails {
  details = change.over(access.core(db, User.of_staff(head), id).details)
  if db.slides_in(id).map(slide => slide.depth).max() is some(deepest)
      and deepest > details.length {
    fail calls.invalid(
      "It can't be shorter than its deepest slide, at {cm(deepest)}.",
      field: "length",
    )
  }

  db.cores.put(id, state.Core { details })
  details
}

export mutation remove(head: Staff, edit db: State, edit tx: Tx, seen: Seen<Core>) {
  id = seen.value.id
  seen.check_unchanged(shown(id, access.core(db, User.of_staff(head), id)))
  slide_ids = access.slides_to_remove(db, tx.user_id, id)
  for done, slide_id in slide_ids {
    invariant every other: Text {
      if db.slides.row(other)?.core_id == id { slide_ids[done..].has(other) }
    }

    db.remove_slide(slide_id)
  }

  db.cores.remove(id)
}
