// What's in each plant's field. The sheet's draft holds it even if it isn't a count, so that it's
// kept with the tally, and stops the slide from being saved.
import editing { Draft }
import ../../../share/records { Count, Grains, Sheet }

pub type Entry = count(Grains) | mistyped(Text)

pub fn Entry.grains(self) -> Grains? {
  if self is :count(grains) { grains } else { none }
}

pub fn Entry.text(self) -> Text {
  match self {
    :count(grains) => if grains > 0 { "{grains}" } else { "" }
    :mistyped(text) => text
  }
}

pub data Row { key plant_id: Text, entry: Entry }

pub fn Row.new(count: Draft<Count>) -> Row {
  Row {
    plant_id: count.plant_id.text(),
    entry: if count.grains.value() is some(grains) {
      :count(grains)
    } else {
      :mistyped(count.grains.text())
    },
  }
}

// A row with no grains means the same as no row, so it's left out. That includes a tab's mark (see
// autosave.stet), which is no plant's.
pub fn rows_of(sheet: Draft<Sheet?>) -> List<Row> {
  sheet.counts.map(count => Row(count)).filter(row => row.entry != :count(0))
}

pub fn of_plant(rows: [Row], plant_id: Str) -> Entry {
  rows.first_where(row => row.plant_id == plant_id)?.entry else :count(0)
}

// These leave out the plants that are mistyped.
pub fn counts(rows: [Row]) -> List<Count> {
  rows.filter_map(row => some(Count { plant_id: row.plant_id, grains: try row.entry.grains() }))
}

pub fn put(edit sheet: Draft<Sheet?>, row: Row) {
  at = sheet.counts.find_where(other => other.plant_id.text() == row.plant_id)
    else sheet.counts.size
  if at == sheet.counts.size {
    sheet.counts.push(Draft.of(Count { plant_id: row.plant_id, grains: 0 }))
  }

  match row.entry {
    :count(grains) => sheet.counts[at].grains.set(grains)
    :mistyped(text) => editing.enter_invalid(edit sheet.counts[at].grains, text)
  }
}
