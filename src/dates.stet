// A core's dates. Everyone sees them, and any lab head adds, corrects and removes them.
import calls { Edit, Seen }
import server/backend { Staff, Tx, User }
import ../share/dating { DateDetails }
import ../share/depths { cm }
import ../share/records { Reason }
import ./access
import ./lake_cores
import ./state { CoreDates, State, max_dates }

pub data Date { key id: Text, core_id: Text, details: DateDetails }

// From the top down.
pub fn list(user: User, db: State, core_id: Str) -> List<Date> {
  access.dates(db, user, core_id)
    .map((id, details) => Date { id, core_id, details })
    .sorted_by(date => (date.details.depth, date.details.age))
}

export mutation add(
  head: Staff,
  edit db: State,
  edit tx: Tx,
  core_id: Text,
  details: DateDetails,
) -> Text {
  claim if succeeds { changes_only(old db, db, core_id, result, details) }

  if access.dates(db, User.of_staff(head), core_id).size >= max_dates {
    fail calls.invalid(
      "A core can have at most {max_dates} dates, counting those that are set aside. To add this one, remove another."
    )
  }

  id = tx.new_id()
  save(edit db, head, Date { id, core_id, details })
  id
}

export mutation update(
  head: Staff,
  edit db: State,
  core_id: Text,
  id: Text,
  change: Edit<DateDetails>,
) -> DateDetails {
  claim if succeeds {
    (old db).dates_in(core_id).get(id) is some(was)
      and changes_only(old db, db, core_id, id, change.over(was))
  }

  details = change.over(access.date_to_change(db, head, core_id, id))
  save(edit db, head, Date { id, core_id, details })
  details
}

export mutation set_aside(head: Staff, edit db: State, seen: Seen<Date>, reason: Reason) {
  claim if succeeds {
    replaces_what_was_seen(old db, db, seen.value, DateDetails {
      ..seen.value.details,
      why_set_aside: reason,
    })
  }

  var date = if_unchanged(db, head, seen)
  date.details.why_set_aside = reason
  save(edit db, head, date)
}

export mutation put_back(head: Staff, edit db: State, seen: Seen<Date>) {
  claim if succeeds {
    replaces_what_was_seen(old db, db, seen.value, DateDetails {
      ..seen.value.details,
      why_set_aside: none,
    })
  }

  var date = if_unchanged(db, head, seen)
  date.details.why_set_aside = none
  save(edit db, head, date)
}

export mutation remove(head: Staff, edit db: State, seen: Seen<Date>) {
  claim if succeeds { replaces_what_was_seen(old db, db, seen.value, none) }

  date = if_unchanged(db, head, seen)
  var dates = db.dates_in(date.core_id)
  _ = dates.swap_remove(date.id)
  db.dates.put(date.core_id, CoreDates { dates })
}

spec fn replaces_what_was_seen(before: State, after: State, seen: Date, now: DateDetails?) -> Bool {
  before.dates_in(seen.core_id).get(seen.id) == seen.details
    and changes_only(before, after, seen.core_id, seen.id, now)
}

// This date is as it's given, or gone, and every other is as it was.
spec fn changes_only(
  before: State,
  after: State,
  core_id: Str,
  id: Str,
  now: DateDetails?,
) -> Bool {
  after.dates_in(core_id).get(id) == now
    and after.dates.differs_only_at(before.dates, core_id)
    and every other: Text {
      other == id or after.dates_in(core_id).get(other) == before.dates_in(core_id).get(other)
    }
}

// Since the head looked, another may have corrected the date, set it aside or put it back.
fn if_unchanged(db: State, head: Staff, seen: Seen<Date>) -> Date {
  Date { id, core_id, .. } = seen.value
  date = Date { id, core_id, details: access.date_to_change(db, head, core_id, id) }
  seen.check_unchanged(date)
  date
}

// The date lies within its core. If it's in use, each other that is has another depth, and the
// deeper of the two is the older.
spec fn fits(db: State, date: Date) -> Bool {
  new = date.details
  db.cores.row(date.core_id) is some(core)
    and new.depth <= core.details.length
    and every id, other in db.dates_in(date.core_id) {
      if id != date.id and new.why_set_aside is none and other.why_set_aside is none {
        other.depth != new.depth
          and other.age != new.age
          and (other.depth > new.depth) == (other.age > new.age)
      }
    }
}

fn save(edit db: State, head: Staff, date: Date) {
  claim succeeds == fits(old db, date)

  Date { id, core_id, details } = date
  lake_cores.check_depth(db, User.of_staff(head), core_id, details.depth)

  var dates = db.dates_in(core_id)
  _ = dates.swap_remove(id)
  conflicts = dates.values().filter(other => details.conflicts_with(other))
  if conflicts.min_by(other => (other.depth.units - details.depth.units).abs()) is some(nearest) {
    fail calls.invalid(
      "That conflicts with the date of {nearest.age.with_commas()} cal BP at {cm(nearest.depth)}. The dates in use have to be at different depths, and get older downward."
    )
  }

  dates[id] = details
  db.dates.put(core_id, CoreDates { dates })
}
