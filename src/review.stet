// A lab head can't change an analyst's slide, but can keep a doubtful one out of the pool.
import calls { Seen }
import server/backend { Staff, User }
import ../share/records { Reason }
import ./access
import ./slides { Slide }
import ./state { State }

// What a head goes by when they set a slide aside or put it back.
pub data Standing { slide: Slide, why_set_aside: Text? }

export mutation set_aside(head: Staff, edit db: State, seen: Seen<Standing>, reason: Reason) {
  claim if succeeds { replaces_only_what_was_seen(old db, db, seen.value) }
  claim if succeeds { db.set_aside.row(seen.value.slide.id) == reason }

  db.set_aside.put(id_if_unchanged(db, head, seen), reason)
}

export mutation put_back(head: Staff, edit db: State, seen: Seen<Standing>) {
  claim if succeeds { replaces_only_what_was_seen(old db, db, seen.value) }
  claim if succeeds { db.set_aside.row(seen.value.slide.id) is none }

  db.set_aside.remove(id_if_unchanged(db, head, seen))
}

spec fn replaces_only_what_was_seen(before: State, after: State, seen: Standing) -> Bool {
  before.set_aside.row(seen.slide.id) == seen.why_set_aside
    and after.set_aside.differs_only_at(before.set_aside, seen.slide.id)
}

// Since the head looked, the analyst may have corrected the slide, or another head decided on it.
fn id_if_unchanged(db: State, head: Staff, seen: Seen<Standing>) -> Text {
  id = seen.value.slide.id
  slide = slides.shown(id, access.slide(db, User.of_staff(head), id))
  seen.check_unchanged(Standing { slide, why_set_aside: db.set_aside.get(id) })
  id
}
