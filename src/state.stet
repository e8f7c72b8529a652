// What the server saves, and the rules that it follows. Rows are held in memory, and each change is
// synced to a log on disk before the reply is sent.
import unicode
import server/members
import server/saved_state
import server/store
import ../share/botany { PlantDetails }
import ../share/dating { DateDetails }
import ../share/depths { Depth }
import ../share/records { CoreDetails, Grains, Note, Reason, SlideLabel }
import ./naming
import ./roles { Role }

// A form shows the message that follows each `where`.
pub type UserName = Text
  where not it.is_blank() and it.char_count() <= 100, "Enter a name of up to 100 characters."

pub type Minimum = Int where it >= 1, "Enter a whole number of grains, 1 or more."

pub data Plant { details: PlantDetails, is_in_total: Bool, position: Int }

pub data PlantIndexes { name: store.Index<Text>, tally_key: store.Index<Text> }

pub PlantIndexes is store.Indexes<Text, Plant> {
  fn add_keys(edit self, _id: Text, plant: Plant) {
    @name.add_unique(unicode.name_key(plant.details.name))
    if plant.details.tally_key is some(tally_key) { @tally_key.add_unique(tally_key) }
  }
}

pub data Core { details: CoreDetails }

pub type Dates = Map<Text, DateDetails>  // By date id.

// A core's dates are one row, since each has to agree with all the others.
pub data CoreDates { dates: Dates }

// In one core, counting those that are set aside.
pub const max_dates = 200

// For one person in one core. Every core's diagram is worked out for everyone's first screen.
pub const max_slides = 3000

pub data Slide {
  core_id: Text,
  analyst_id: Text,
  depth: Depth,
  grains: Map<Text, Grains>,  // By plant id, for the types that were seen.
  label: SlideLabel = "",
  note: Note = "",
  entered_at: Moment,
  tally_id: Int? = none,                 // Of the sheet that it was entered from.
  is_corrected_elsewhere: Bool = false,  // Whether its latest counts came from another sheet.
}

pub data SlideIndexes {
  core: store.Index<Text>,
  plant: store.Index<Text>,
  core_and_analyst: store.Index<(Text, Text)>,
  tally: store.Index<(Text, Int)>,
}

pub SlideIndexes is store.Indexes<Text, Slide> {
  fn add_keys(edit self, _id: Text, slide: Slide) {
    claim every id: Text {
      @core.has(id) == ((old @core).has(id) or id == slide.core_id)
    }

    claim every id: Text {
      @plant.has(id) == ((old @plant).has(id) or slide.grains.has(id))
    }

    claim every key: (Text, Text) {
      @core_and_analyst.has(key)
        == ((old @core_and_analyst).has(key)
          or key.0 == slide.core_id and key.1 == slide.analyst_id)
    }

    claim every key: (Text, Int) {
      @tally.has(key)
        == ((old @tally).has(key) or key.0 == slide.analyst_id and key.1 == slide.tally_id)
    }

    @core.add(slide.core_id)
    @core_and_analyst.add((slide.core_id, slide.analyst_id))
    if slide.tally_id is some(tally_id) { @tally.add_unique((slide.analyst_id, tally_id)) }
    for plant_id, _ in slide.grains { @plant.add(plant_id) }
  }
}

// Everyone in the lab may see all of these rows.
pub type State {
  // By user id. Show these to others, and not email addresses.
  pub names: store.Table<Text, UserName> = store.Table(),
  // By user id, the head who last invited them. An earlier release didn't record that.
  pub inviters: store.Table<Text, Text> = store.Table(),
  pub plants: store.Table<Text, Plant, store.InMemory, PlantIndexes> = store.Table(),
  pub minimum: Minimum = 300,
  pub cores: store.Table<Text, Core> = store.Table(),
  pub slides: store.Table<Text, Slide, store.InMemory, SlideIndexes> = store.Table(),
  pub set_aside: store.Table<Text, Reason> = store.Table(),  // By slide id.
  pub dates: store.Table<Text, CoreDates> = store.Table(),   // By core id.
}

pub State is store.Tables

pub const database = saved_state.Database<State>.new()

// Users sign in with an email address that they've shown is theirs. Their session is in a cookie.
pub const store_options: saved_state.Options = saved_state.Options {
  members: members.Options {
    token_transport: :cookie,
    names: :confirmed_emails,
    // So that a lab head who leaves can be removed by another.
    top_role: Role.head.rank,
  },
}

pub State is saved_state.Stored {
  keeps_members = true
  keeps_jobs = true
  staff_role = Role.head.rank  // The lowest rank for an export that takes `Staff`.

  // This runs after every change, whichever mutation, job or sign-up made it. If a rule is broken,
  // nothing is saved.
  fn rules(before: State, after: State, edit tx: saved_state.Tx) {
    State { names, inviters, plants, minimum, cores, slides, set_aside, dates } = after
    is_head = tx.role >= Role.head.rank

    only_own_name = names.all_changes(before.names, (member_id, _, _) => member_id == tx.user_id)
    tx.guard_rule("only a lab head can set someone else's name", only_own_name or is_head)

    // An earlier release may have saved namesakes, so this isn't an invariant.
    new_names_are_free = names.all_changes(before.names, (member_id, _, new_name) => {
      not (new_name is some(name) and after.is_anothers_name(member_id, name))
    })

    tx.guard_rule("nobody is given a name that someone else has", new_names_are_free)

    // It's a change to the sender's account that would break this, so it looks at every row.
    senders_are_heads = inviters.all().to_list().all(((member_id, sender_id)) => {
      tx.members.get(member_id)?.invited != true
        or tx.members.get(sender_id) is some(sender)
          and sender.role >= Role.head.rank
          and not sender.disabled
    })

    tx.guard_rule("no invitation outlasts its sender's time as a lab head", senders_are_heads)

    same_method =
      plants.all_changes(before.plants, (_, _, _) => false) and minimum == before.minimum
    kept_method = tx.keeps_rule(
      "only a lab head changes the plant types or the minimum",
      is_head or same_method,
    )
    proved require kept_method

    same_cores = cores.all_changes(before.cores, (_, _, _) => false)
    kept_cores = tx.keeps_rule("only a lab head changes the cores", is_head or same_cores)
    proved require kept_cores

    only_own_slides = slides.all_old_rows(before.slides, slide => slide.analyst_id == tx.user_id)
      and slides.all_new_values(before.slides, slide => slide.analyst_id, id => id == tx.user_id)
    kept_slides =
      tx.keeps_rule("only its analyst enters, changes or deletes a slide", only_own_slides)
    proved require kept_slides

    // An earlier release may have saved more, so this isn't an invariant.
    within_limit = slides.all_new_values(
      before.slides,
      slide => (slide.core_id, slide.analyst_id),
      ((core_id, analyst_id)) => after.slide_count(core_id, analyst_id) <= max_slides,
    )
    tx.guard_rule("nobody adds a slide past their limit in a core", within_limit)
    if not tx.skips_proof {
      proved require if before.is_valid() { within_limit }
    }

    // The mark goes with its slide, when the analyst deletes that.
    same_marks = set_aside.all_changes(
      before.set_aside,
      (id, _, reason) => reason is none and not slides.has(id),
    )
    kept_marks =
      tx.keeps_rule("only a lab head sets a slide aside or puts it back", is_head or same_marks)
    proved require kept_marks

    same_dates = dates.all_changes(before.dates, (_, _, _) => false)
    kept_dates = tx.keeps_rule("only a lab head changes a date", is_head or same_dates)
    proved require kept_dates

    // The invariants would stop a change that broke this, but every route refuses it first.
    if not tx.skips_proof {
      proved require if before.is_valid() { after.has_valid_dates() }
    }
  }

  // These hold of all the rows. They're tested after every change, and when a new release starts.
  fn invariants(before: State, after: State, edit checks: saved_state.Checks) {
    State { plants, cores, slides, dates, .. } = after

    new_slides_fit = slides.all_new_values(
      before.slides,
      slide => (slide.core_id, slide.depth),
      ((core_id, depth)) => after.core_reaches(core_id, depth),
    )

    // A new core has no old slides.
    old_slides_fit = cores.all_changes(before.cores, (id, old_core, _) => {
      old_core is none or after.slides_in(id).all(slide => after.core_reaches(id, slide.depth))
    })

    kept_within =
      checks.keeps_rule("every slide lies within a core", new_slides_fit and old_slides_fit)
    proved require kept_within

    counts_are_listed = slides.all_new_values(
      before.slides,
      slide => slide.grains.keys(),
      plant_ids => plant_ids.all(id => plants.has(id)),
    )
    counted_stay_listed = plants.all_changes(before.plants, (id, _, _) => {
      plants.has(id) or slides.count_by(it => it.plant, id) == 0
    })

    kept_listed = checks.keeps_rule(
      "slides count only listed plant types",
      counts_are_listed and counted_stay_listed,
    )
    proved require kept_listed

    new_dates_fit = dates.all_changes(before.dates, (id, _, new_row) => {
      not (new_row is some(row) and not after.core_reaches_all(id, row.dates))
    })

    old_dates_fit =
      cores.all_changes(before.cores, (id, _, _) => after.core_reaches_all(id, after.dates_in(id)))
    checks.guard_rule("every date lies within a core", new_dates_fit and old_dates_fit)

    dates_agree = dates.all_new_values(before.dates, row => row.dates, all_agree)
    checks.guard_rule("the dates in use get older downward", dates_agree)

    few_dates =
      dates.all_new_values(before.dates, row => row.dates.size, count => count <= max_dates)
    checks.guard_rule("no core has more dates than the limit", few_dates)

    // Those look only at what has changed. These are about all the rows, after any change or start.
    proved require if before.is_valid() and checks.have_passed() { after.has_valid_slides() }
    proved require if before.is_valid() and checks.have_passed() { after.has_valid_dates() }
  }
}

pub spec fn State.is_valid(self) -> Bool { @has_valid_slides() and @has_valid_dates() }

// Every slide lies within a core that exists, and counts only plant types that are listed.
spec fn State.has_valid_slides(self) -> Bool {
  every id: Text {
    if @slides.row(id) is some(slide) {
      @cores.row(slide.core_id) is some(core)
        and slide.depth <= core.details.length
        and every plant_id, _ in slide.grains { @plants.row(plant_id) is not none }
    }
  }
}

// Every date lies within a core that exists. A core has at most 200, and those in use are in order.
spec fn State.has_valid_dates(self) -> Bool {
  every id: Text {
    if @dates.row(id) is some(row) {
      row.dates.size <= 200 and get_older_downward(row.dates) and every _, date in row.dates {
        @cores.row(id) is some(core) and date.depth <= core.details.length
      }
    }
  }
}

// The dates in use are at different depths, and get strictly older downward.
pub spec fn get_older_downward(dates: Dates) -> Bool {
  every id, upper in dates {
    every other_id, lower in dates {
      if id != other_id and upper.why_set_aside is none and lower.why_set_aside is none {
        upper.depth != lower.depth and (upper.depth > lower.depth or upper.age < lower.age)
      }
    }
  }
}

pub proof fn a_new_lab_is_valid() { claim State {}.is_valid() }

pub fn State.is_anothers_name(self, member_id: Str, name: Str) -> Bool {
  @names.all().to_list().any(((id, other)) => id != member_id and naming.are_same(name, other))
}

pub fn State.slides_in(self, core_id: Str) -> List<Slide> {
  @slides.all_with_key(it => it.core, core_id).values()
}

// This counts those that are set aside too.
pub fn State.slide_count(self, core_id: Str, analyst_id: Str) -> Int {
  @slides.count_by(it => it.core_and_analyst, (core_id, analyst_id))
}

pub fn State.remove_slide(edit self, id: Str) {
  @slides.remove(id)
  @set_aside.remove(id)
}

// A core has no row until it's given a date.
pub fn State.dates_in(self, core_id: Str) -> Dates { @dates.get(core_id)?.dates else Dates() }

fn State.core_reaches_all(self, core_id: Str, dates: Dates) -> Bool {
  dates.all((_, date) => @core_reaches(core_id, date.depth))
}

fn all_agree(dates: Dates) -> Bool {
  claim result == get_older_downward(dates)

  dates.all((id, date) => {
    dates.all((other_id, other) => not date.conflicts_with(other) or id == other_id)
  })
}

fn State.core_reaches(self, core_id: Str, depth: Depth) -> Bool {
  @cores.get(core_id) is some(core) and depth <= core.details.length
}
