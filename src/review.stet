// A lab head can't change an analyst's slide, but can keep a doubtful one out of the pool.
import calls { Seen }
import server/backend { Staff, User }
import ../share/records { Reason }
import ./access
import ./slides { Slide }
import ./state { State }

export mutation set_aside(head: Staff, edit db: State, seen: Seen<Slide>, reason: Reason) {
  db.set_aside.put(id_if_unchanged(db, head, seen), reason)
}

export mutation put_back(head: Staff, edit db: State, seen: Seen<Slide>) {
  db.set_aside.remove(id_if_unchanged(db, head, seen))
}

// The analyst may have corrected the slide since the head looked at it.
fn id_if_unchanged(db: State, head: Staff, seen: Seen<Slide>) -> Text {
  id = seen.value.id
  seen.check_unchanged(slides.shown(id, access.slide(db, User.of_staff(head), id)))
  id
}
