// A core's dates. Everyone sees them, and any lab head adds, corrects and removes them.
import calls { Edit, Seen }
import server/backend { Staff, Tx, User }
import ../share/dating { DateDetails }
import ../share/depths { cm }
import ../share/records { Reason }
import ./access
import ./state { CoreDates, State, max_dates }

pub data Date { key id: Text, core_id: Text, details: DateDetails }

// From the top down.
pub fn list(user: User, db: State, core_id: Str) -> List<Date> {
  access.dates(db, user, core_id)
    .map((id, details) => Date { id, core_id, details })
    .sorted_by(date => (date.details.depth, date.details.age))
}

export mutation add(
  head: Staff,
  edit db: State,
  edit tx: Tx,
  core_id: Text,
  details: DateDetails,
) -> Text {
  if access.dates(db, User.of_staff(head), core_id).size >= max_dates {
    fail calls.invalid(
      "A core can have at most {max_dates} dates, counting those that are set aside. To add this one, remove another."
    )
  }

  id = tx.new_id()
  save(edit db, head, Date { id, core_id, details })
  id
}

export mutation update(
  head: Staff,
  edit db: State,
  core_id: Text,
  id: Text,
  change: Edit<DateDetails>,
) -> DateDetails {
  details = change.over(access.date_to_change(db, head, core_id, id))
  save(edit db, head, Date { id, core_id, details })
  details
}

export mutation set_aside(head: Staff, edit db: State, seen: Seen<Date>, reason: Reason) {
  var date = if_unchanged(db, head, seen)
  date.details.why_set_aside = reason
  save(edit db, head, date)
}

export mutation put_back(head: Staff, edit db: State, seen: Seen<Date>) {
  var date = if_unchanged(db, head, seen)
  date.details.why_set_aside = none
  save(edit db, head, date)
}

export mutation remove(head: Staff, edit db: State, seen: Seen<Date>) {
  date = if_unchanged(db, head, seen)
  var dates = db.dates_in(date.core_id)
  _ = dates.swap_remove(date.id)
  db.dates.put(date.core_id, CoreDates { dates })
}

// Since the head looked, another may have corrected the date, set it aside or put it back.
fn if_unchanged(db: State, head: Staff, seen: Seen<Date>) -> Date {
  Date { id, core_id, .. } = seen.value
  date = Date { id, core_id, details: access.date_to_change(db, head, core_id, id) }
  seen.check_unchanged(date)
  date
}

fn save(edit db: State, head: Staff, date: Date) {
  Date { id, core_id, details } = date
  length = access.core(db, User.of_staff(head), core_id).details.length
  if details.depth > length {
    fail calls.invalid("This core ends at {cm(length)}.", field: "depth")
  }

  var dates = db.dates_in(core_id)
  _ = dates.swap_remove(id)
  conflicts = dates.values().filter(other => details.conflicts_with(other))
  if conflicts.min_by(other => (other.depth.units - details.depth.units).abs()) is some(nearest) {
    fail calls.invalid(
      "That conflicts with the date of {nearest.age.with_commas()} cal BP at {cm(nearest.depth)}. The dates in use have to be at different depths, and get older downward."
    )
  }

  dates[id] = details
  db.dates.put(core_id, CoreDates { dates })
}
