// These tests break each rule on purpose. The mutations never do, so nothing else would notice if a
// rule were weakened or removed.

const oak = Plant { details: PlantDetails { name: "Oak" }, is_in_total: true, position: 0 }

fn tarn(length: Depth) -> Core { Core { details: CoreDetails { name: "Tarn", length } } }

fn slide_by(analyst_id: Str, depth: Depth = 40, plant_id: Str = "oak") -> Slide {
  var grains = Map<Text, Grains>()
  grains[plant_id] = 12
  Slide { core_id: "tarn", analyst_id, depth, grains, entered_at: Moment.epoch() }
}

fn small_lab() -> State {
  var lab = State {}
  lab.plants.insert("oak", oak)
  lab.cores.insert("tarn", tarn(100))
  lab.slides.insert("anns", slide_by("ann"))
  lab.slides.insert("cracked", slide_by("ann"))
  lab.set_aside.insert("cracked", "It's cracked.")
  lab
}

// Returns whether the rules let this user edit the small lab so. Only "head" is a lab head.
fn is_allowed(user_id: Str, make_edit: fn(edit State), before: State = small_lab()) -> Bool {
  role = if user_id == "head" { Role.head } else { Role.analyst }
  var after = copy before, tx = saved_state.fake_tx(user_id, Moment.epoch(), role.rank)
  make_edit(edit after)
  saved_state.run_rules(before, after, edit tx)
  tx.broken_rule is none
}

fn is_only_for_heads(make_edit: fn(edit State)) -> Bool {
  is_allowed("head", make_edit) and not is_allowed("ann", make_edit)
}

test "only a lab head can set someone else's name" {
  expect is_allowed("ann", lab => lab.names.put("ann", "Ann"))
  expect is_only_for_heads(lab => lab.names.put("bo", "Bo"))
}

test "nobody is given a name that someone else has" {
  expect not is_allowed("head", lab => {
    lab.names.put("ann", "Ann")
    lab.names.put("bo", "ann ")
  })
}

test "no invitation outlasts its sender's time as a lab head" {
  (role, is_disabled) = (each(Role.head, Role.analyst), each(false, true))
  var lab = State {}, tx = saved_state.fake_tx("head", Moment.epoch(), Role.head.rank)
  [hal, ivy] = ["hal@example.com", "ivy@example.com"].map(email => {
    members.add_account(edit tx, email, members.no_password(), database).to_member().id
  }) else never

  members.set_role(edit tx, hal, role.rank, members.allowed_by_app(), database)
  if is_disabled {
    members.disable(edit tx, hal, members.allowed_by_app(), database)
  }

  lab.inviters.put(ivy, hal)
  saved_state.run_rules(lab, lab, edit tx)
  expect (tx.broken_rule is none) == (role is :head and not is_disabled)
}

test "only a lab head changes the plant types or the minimum" {
  elm = Plant { ..oak, details: PlantDetails { name: "Elm" } }
  expect is_only_for_heads(lab => lab.plants.put("elm", elm))
  expect is_only_for_heads(lab => lab.plants.put("oak", Plant { ..oak, is_in_total: false }))
  expect is_only_for_heads(lab => { lab.minimum = 1 })
}

test "only a lab head changes the cores" {
  expect is_only_for_heads(lab => lab.cores.put("second", tarn(50)))
  sliced = Core { details: CoreDetails { ..tarn(100).details, step: 2 } }
  expect is_only_for_heads(lab => lab.cores.put("tarn", sliced))
}

test "only its analyst enters, changes or deletes a slide" {
  user = each("ann", "bo", "head", "")
  is_ann = user == "ann"
  expect is_allowed(user, lab => lab.slides.put("new", slide_by("ann"))) == is_ann
  expect is_allowed(user, lab => lab.slides.put("anns", slide_by("ann", depth: 41))) == is_ann
  expect is_allowed(user, lab => lab.slides.put("anns", slide_by(user))) == is_ann
  expect is_allowed(user, lab => lab.slides.remove("anns")) == is_ann
  expect not is_allowed(user, lab => lab.slides.put("anns", slide_by("cy")))
}

// Returns whether Ann may make this edit when she has so many slides in the core.
fn is_allowed_with(slide_count: Int, make_edit: fn(edit State)) -> Bool {
  var before = small_lab()
  for i in 2..slide_count { before.slides.insert("{i}", slide_by("ann")) }
  is_allowed("ann", make_edit, before: before)
}

test "nobody adds a slide past their limit in a core, but one that's over it can be mended" {
  expect is_allowed_with(2999, lab => lab.slides.put("new", slide_by("ann")))
  expect not is_allowed_with(each(3000, 3002), lab => lab.slides.put("new", slide_by("ann")))
  expect is_allowed_with(3002, lab => lab.slides.put("anns", slide_by("ann", depth: 41)))
  expect is_allowed_with(3002, lab => lab.remove_slide("anns"))
}

test "only a lab head sets a slide aside or puts it back" {
  expect is_only_for_heads(lab => lab.set_aside.put("anns", "It's odd."))
  expect is_only_for_heads(lab => lab.set_aside.remove("cracked"))
  expect is_allowed("ann", lab => lab.remove_slide("cracked"))
}

test "every slide lies within a core" {
  id = each("new", "anns")
  expect is_allowed("ann", lab => lab.slides.put(id, slide_by("ann", depth: 100)))
  expect not is_allowed("ann", lab => lab.slides.put(id, slide_by("ann", depth: 100.1)))
  expect not is_allowed("ann", lab => lab.slides.put(id, Slide { ..slide_by("ann"), core_id: "" }))
  expect is_allowed("head", lab => lab.cores.put("tarn", tarn(40)))
  expect not is_allowed("head", lab => lab.cores.put("tarn", tarn(39.9)))
  expect not is_allowed("head", lab => lab.cores.remove("tarn"))
}

test "slides count only listed plant types" {
  id = each("new", "anns")
  expect not is_allowed("ann", lab => lab.slides.put(id, slide_by("ann", plant_id: "palm")))
  expect not is_allowed("head", lab => lab.plants.remove("oak"))
}

// Gives a core these dates, in place of any that it has.
fn put_dates(edit lab: State, all: [DateDetails], core_id: Str = "tarn") {
  var dates = Dates()
  for i, date in all { dates["{i}"] = date }
  lab.dates.put(core_id, CoreDates { dates })
}

const birch_twig = DateDetails { depth: 40, age: 1930 }
const stray_root = DateDetails { depth: 90, age: 500, why_set_aside: "It's a root." }

// The small lab has a second core, with two dates and no slides.
fn dated_lab() -> State {
  var lab = small_lab()
  lab.cores.insert("mere", tarn(100))
  put_dates(edit lab, [birch_twig, stray_root], core_id: "mere")
  lab
}

test "only a lab head changes a date" {
  user = each("head", "ann", "")
  expect is_allowed(user, lab => put_dates(edit lab, [birch_twig])) == (user == "head")
  expect is_allowed(user, lab => lab.dates.remove("mere"), before: dated_lab()) == (user == "head")
}

test "every date lies within a core, even one that's set aside" {
  date = each(birch_twig, stray_root)
  expect is_allowed("head", lab => put_dates(edit lab, [DateDetails { ..date, depth: 100 }]))
  expect not is_allowed("head", lab => put_dates(edit lab, [DateDetails { ..date, depth: 100.1 }]))
  expect not is_allowed("head", lab => put_dates(edit lab, [date], core_id: "mere"))
  expect is_allowed("head", lab => lab.cores.put("mere", tarn(90)), before: dated_lab())
  expect not is_allowed("head", lab => lab.cores.put("mere", tarn(89.9)), before: dated_lab())
  expect not is_allowed("head", lab => lab.cores.remove("mere"), before: dated_lab())
}

test "the dates in use get older downward" {
  (depth, age) = (Depth.units(each(399, 400, 401)), each(1929, 1930, 1931))
  is_in_order = (depth.units, age) is (399, 1929) | (401, 1931)
  expect is_allowed("head", lab => put_dates(edit lab, [birch_twig, DateDetails { depth, age }]))
    == is_in_order
  set_aside = DateDetails { ..stray_root, depth, age }
  expect is_allowed("head", lab => put_dates(edit lab, [birch_twig, set_aside]))
}

test "no core has more dates than the limit" {
  expect is_allowed("head", lab => put_dates(edit lab, List.filled(200, stray_root)))
  expect not is_allowed("head", lab => put_dates(edit lab, List.filled(201, stray_root)))
}
