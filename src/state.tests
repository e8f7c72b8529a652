// These tests break each rule on purpose. The mutations never do, so nothing else would notice if a
// rule were weakened or removed.
import ../share/depths { Depth }

const oak = Plant { details: PlantDetails { name: "Oak" }, is_in_total: true, position: 0 }

fn tarn(length: Depth) -> Core { Core { details: CoreDetails { name: "Tarn", length } } }

fn small_lab() -> State {
  var lab = State {}
  lab.plants.insert("oak", oak)
  lab
}

// Returns whether the rules let this user edit the small lab so. Only "head" is a lab head.
fn is_allowed(user_id: Str, make_edit: fn(edit State)) -> Bool {
  role = if user_id == "head" { Role.head } else { Role.analyst }
  before = small_lab()
  var after = copy before, tx = saved_state.fake_tx(user_id, Moment.epoch(), role.rank)
  make_edit(edit after)
  saved_state.run_rules(before, after, edit tx)
  tx.broken_rule is none
}

fn is_only_for_heads(make_edit: fn(edit State)) -> Bool {
  is_allowed("head", make_edit) and not is_allowed("ann", make_edit)
}

test "only a lab head can set someone else's name" {
  expect is_allowed("ann", lab => lab.names.put("ann", "Ann"))
  expect is_only_for_heads(lab => lab.names.put("bo", "Bo"))
}

test "only a lab head changes the plant types or the minimum" {
  elm = Plant { ..oak, details: PlantDetails { name: "Elm" } }
  expect is_only_for_heads(lab => lab.plants.put("elm", elm))
  expect is_only_for_heads(lab => lab.plants.put("oak", Plant { ..oak, is_in_total: false }))
  expect is_only_for_heads(lab => { lab.minimum = 1 })
}

test "only a lab head changes the cores" {
  expect is_only_for_heads(lab => lab.cores.put("second", tarn(50)))
}
