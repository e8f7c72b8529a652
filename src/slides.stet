// The slides that analysts have counted. Everyone reads them, and each person changes their own.
import calls { Edit, Seen }
import server/backend { Tx, User }
import ../share/records { Count, Grains, Sheet, tally_saved }
import ./access
import ./account
import ./lake_cores { Core }
import ./plants { PlantType }
import ./state { State, max_slides }

// A slide as someone saw it when they chose to delete it.
pub data Slide { key id: Text, sheet: Sheet }

pub data ListedSlide {
  slide: Slide,
  analyst: Text,
  entered_at: Moment,
  why_set_aside: Text?,
  may_change: Bool,
  may_set_aside: Bool,
}

export query list(user: User, db: State, core_id: Text) -> List<ListedSlide> {
  access.slides(db, user, core_id).map(((id, saved)) => listed(db, user, id, saved))
}

// One of the user's own slides, to correct.
export query own(user: User, db: State, id: Text) -> Slide {
  shown(id, access.slide_to_change(db, user, id))
}

// What an earlier try at saving a tally has left, which saving that tally again corrects.
pub data EarlierTry { slide: Slide, is_corrected_elsewhere: Bool }

export query earlier_try(user: User, db: State, tally_id: Int) -> EarlierTry? {
  (id, saved) = try access.slide_of_tally(db, user, tally_id)
  EarlierTry { slide: shown(id, saved), is_corrected_elsewhere: saved.is_corrected_elsewhere }
}

// What an analyst has at hand while they count. `slides` are those that are pooled so far, and
// `tallied` has the id of the slide that each of their own tallies was saved as.
pub data Bench {
  core: Core,
  plant_types: List<PlantType>,
  minimum: Int,
  slides: List<Slide>,
  tallied: Map<Int, Text>,
}

export query bench(user: User, db: State, core_id: Text) -> Bench {
  Bench {
    core: lake_cores.one(user, db, core_id),
    plant_types: plants.list(user, db),
    minimum: db.minimum,
    slides: access.pooled_slides(db, user, core_id).map(((id, saved)) => shown(id, saved)),
    tallied: access.tallied_slide_ids(db, user, core_id),
  }
}

fn listed(db: State, user: User, id: Str, saved: state.Slide) -> ListedSlide {
  ListedSlide {
    slide: shown(id, saved),
    analyst: account.name_of(db, saved.analyst_id),
    entered_at: saved.entered_at,
    why_set_aside: db.set_aside.get(id),
    may_change: access.may_change(user, saved),
    may_set_aside: access.is_head(user),
  }
}

pub fn shown(id: Str, saved: state.Slide) -> Slide { Slide { id, sheet: sheet_of(saved) } }

fn sheet_of(saved: state.Slide) -> Sheet {
  counts = saved.grains.map((plant_id, grains) => Count { plant_id, grains })
  Sheet { depth: saved.depth, counts, label: saved.label, note: saved.note }
}

export mutation add(user: User, edit db: State, edit tx: Tx, core_id: Text, sheet: Sheet) -> Text {
  claim succeeds
    == (is_within(old db, core_id, sheet)
      and are_listed_once(old db, sheet.counts)
      and is_unsaved(old db, user.id, sheet)
      and (old db).slide_count(core_id, user.id) < 3000)
  claim if succeeds {
    db.slides.row(result) is some(slide)
      and slide.core_id == core_id
      and slide.tally_id == sheet.tally_id
      and is_as_entered(slide, sheet)
      and (old db).slides.row(result) is none
      and db.slides.differs_only_at(old db.slides, result)
  }

  if access.slide_of_tally(db, user, sheet.tally_id) is not none {
    fail calls.invalid("This tally has been saved already.").with_code(tally_saved)
  }

  if db.slide_count(core_id, user.id) >= max_slides {
    fail calls.invalid(
      "One person can have at most {max_slides.with_commas()} slides in a core. To save this one, delete another of yours."
    )
  }

  lake_cores.check_depth(db, user, core_id, sheet.depth)
  Sheet { depth, counts, label, note, tally_id } = sheet
  (id, grains) = (tx.new_id(), grains_by_plant(db, counts))
  db.slides.insert(id, state.Slide {
    core_id,
    analyst_id: user.id,
    depth,
    grains,
    label,
    note,
    entered_at: tx.now,
    tally_id,
  })

  id
}

export mutation update(user: User, edit db: State, id: Text, change: Edit<Sheet>) -> Sheet {
  claim if succeeds {
    (old db).slides.row(id) is some(was)
      and db.slides.row(id) is some(slide)
      and slide.core_id == was.core_id
      and slide.tally_id == was.tally_id
      and is_as_entered(slide, change.over(sheet_of(was)))
      and db.slides.differs_only_at(old db.slides, id)
  }

  saved = access.slide_to_change(db, user, id)
  sheet = change.over(sheet_of(saved))
  lake_cores.check_depth(db, user, saved.core_id, sheet.depth)
  Sheet { depth, counts, label, note, tally_id } = sheet
  changed = state.Slide {
    ..saved,
    depth,
    grains: grains_by_plant(db, counts),
    label,
    note,
    is_corrected_elsewhere: tally_id != saved.tally_id,
  }

  db.slides.put(id, changed)
  sheet_of(changed)
}

export mutation delete(user: User, edit db: State, seen: Seen<Slide>) {
  claim if succeeds {
    db.slides.row(seen.value.id) is none
      and db.slides.differs_only_at(old db.slides, seen.value.id)
      and db.set_aside.differs_only_at(old db.set_aside, seen.value.id)
  }

  id = seen.value.id
  seen.check_unchanged(shown(id, access.slide_to_change(db, user, id)))
  db.remove_slide(id)
}

spec fn is_within(db: State, core_id: Str, sheet: Sheet) -> Bool {
  db.cores.row(core_id) is some(core) and sheet.depth <= core.details.length
}

// None of the analyst's slides was entered from this sheet's tally.
spec fn is_unsaved(db: State, analyst_id: Str, sheet: Sheet) -> Bool {
  sheet.tally_id is none or every id: Text {
    if db.slides.row(id) is some(slide) {
      slide.analyst_id != analyst_id or slide.tally_id != sheet.tally_id
    }
  }
}

// A row with no grains is ignored.
spec fn are_listed_once(db: State, counts: [Count]) -> Bool {
  every i, count in counts {
    if count.grains > 0 {
      db.plants.row(count.plant_id) is not none and entered(counts[..i], count.plant_id) == 0
    }
  }
}

spec fn is_as_entered(slide: state.Slide, sheet: Sheet) -> Bool {
  slide.depth == sheet.depth
    and slide.label == sheet.label
    and slide.note == sheet.note
    and has_counts(slide.grains, sheet.counts)
}

spec fn has_counts(grains: Map<Text, Grains>, counts: [Count]) -> Bool {
  every id: Text {
    if entered(counts, id) > 0 {
      grains.get(id) is some(saved) and saved == entered(counts, id)
    } else {
      not grains.has(id)
    }
  }
}

spec fn entered(counts: [Count], plant_id: Str) -> Int {
  counts.sum(count => if count.plant_id == plant_id { count.grains } else { 0 })
}

// Zeros aren't saved, so a plant type that nobody has seen can still be removed.
fn grains_by_plant(db: State, counts: [Count]) -> Map<Text, Grains> {
  claim if succeeds {
    every plant_id, _ in result { db.plants.row(plant_id) is not none }
  }

  claim succeeds == are_listed_once(db, counts)
  claim if succeeds { has_counts(result, counts) }

  var grains = Map<Text, Grains>()
  for at, count in counts {
    invariant are_listed_once(db, counts[..at]) and has_counts(grains, counts[..at])

    if count.grains == 0 { continue }
    if not db.plants.has(count.plant_id) {
      fail calls.invalid(
        "You've counted a plant type that's no longer listed. Drop that count first."
      )
    }

    if grains.has(count.plant_id) { fail calls.invalid("A plant type is on this sheet twice.") }
    grains[count.plant_id] = count.grains
  }

  grains
}
