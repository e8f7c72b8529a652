// Plays generated work on the server and on plain lists of slides and dates, and compares the two
// after each step. The proofs say what may never happen, and this says that all the rest is
// accepted.
import calls { Edit, Seen }
import server/scenarios { TestClient, kill, start }
import ../../share/dating { DateDetails }
import ../../share/depths { Depth, SamplingStep }
import ../../share/levels { Level }
import ../../share/records { CoreDetails, Sheet }
import ../dates { Date }
import ../diagrams
import ../helpers/lab { Lab }
import ../lake_cores
import ../main { play }
import ../plants
import ../review { Standing }
import ../sampling
import ../slides { Slide }
import ../zoning

// There are few of each thing, so that steps often meet. `which` picks one of the saved slides.
type Person = ann | bo | head
type Lake = Int where 0 <= it <= 1
type Few = Int where 0 <= it <= 3

// In tens of centimeters, and hundreds of grains.
data Tally { depth: Few, oak: Few, grass: Few, fern: Few }

// In tens of centimeters, and centuries.
data Find { depth: Few, age: Few, is_aside: Bool }

type DateStep =
  | add(Lake, Find)
  | correct(which: u8, Find)
  | review(which: u8, is_aside: Bool)
  | remove(which: u8)

type Step =
  | enter(Person, Lake, Tally)
  | correct(Person, which: u8, Tally)
  | delete(Person, which: u8)
  | review(Person, which: u8, is_aside: Bool)
  | set_minimum(Person, Few)
  | set_in_total(Person, plant: u8, Bool)
  | set_length(Person, Lake, Few)
  | set_sampling_step(Person, Lake, SamplingStep)
  | date(Person, DateStep)
  | restart

type Steps = List<Step> where it.size <= 16

data Row { slide: Slide, analyst: Person, lake: Lake, tally: Tally, is_aside: Bool = false }

data DateRow { id: Text, lake: Lake, find: Find }

type Model {
  lab: Lab,
  core_ids: List<Text>,
  lengths: List<Few> = [3, 3],
  sampling_steps: List<SamplingStep> = [0.1, 0.1],
  rows: List<Row> = [],
  date_rows: List<DateRow> = [],
  minimum: Int = 300,
  is_in_total: List<Bool> = [true, true, false],
}

fn in_cm(tens: Few) -> Depth { Depth.units(tens * 100) }

fn core_of(length: Few) -> CoreDetails { CoreDetails { name: "Mere", length: in_cm(length) } }

fn Model.details(self, lake: Lake) -> CoreDetails {
  CoreDetails { ..core_of(@lengths[lake]), step: @sampling_steps[lake] }
}

fn Tally.grains(self) -> List<Int> { [@oak * 100, @grass * 100, @fern * 100] }

fn Model.sheet(self, tally: Tally) -> Sheet {
  @lab.sheet(in_cm(tally.depth), tally.oak * 100, tally.grass * 100, tally.fern * 100)
}

fn Model.client(self, person: Person) -> TestClient {
  match person {
    :ann => @lab.ann
    :bo => @lab.bo
    :head => @lab.head
  }
}

// The status that a call should get. A guard that had to stop it would give 500.
fn status_for(is_allowed: Bool, is_valid: Bool = true) -> Int {
  if not is_allowed { 403 } else if not is_valid { 400 } else { 200 }
}

fn Model.play(edit self, step: Step) {
  match step {
    :enter(analyst, lake, tally) => {
      reply = @client(analyst).post_call(Server.slides.add(@core_ids[lake], @sheet(tally)))
      expect reply.status() == status_for(true, is_valid: tally.depth <= @lengths[lake])
      if reply.status() != 200 { return }
      listed = @lab.head.send(Server.slides.list(@core_ids[lake]))
      @rows.push(Row { slide: listed[listed.size - 1].slide, analyst, lake, tally })
    }
    :correct(person, which, tally) => {
      at = @pick(which) else return
      Row { slide, analyst, lake, .. } = @rows[at]
      call = Server.slides.update(slide.id, Edit.of(slide.sheet, @sheet(tally)))
      status = @client(person).post_call(call).status()
      expect status == status_for(person == analyst, is_valid: tally.depth <= @lengths[lake])
      if status != 200 { return }
      @rows[at] = Row {
        ..@rows[at],
        tally,
        slide: @client(person).send(Server.slides.own(slide.id)),
      }
    }
    :delete(person, which) => {
      at = @pick(which) else return
      status = @client(person).post_call(Server.slides.delete(Seen.of(@rows[at].slide))).status()
      expect status == status_for(person == @rows[at].analyst)
      if status == 200 { _ = @rows.remove(at) }
    }
    :review(person, which, is_aside) => {
      at = @pick(which) else return
      why_set_aside: Text? = if @rows[at].is_aside { "Odd." } else { none }
      (client, seen) =
        (@client(person), Seen.of(Standing { slide: @rows[at].slide, why_set_aside }))
      reply = if is_aside {
        client.post_call(Server.review.set_aside(seen, "Odd."))
      } else {
        client.post_call(Server.review.put_back(seen))
      }

      expect reply.status() == status_for(person is :head)
      if person is :head { @rows[at].is_aside = is_aside }
    }
    :set_minimum(person, few) => {
      minimum = [1, 300, 301, 500][few]
      reply = @client(person).post_call(Server.plants.set_minimum(Edit.of(@minimum, minimum)))
      expect reply.status() == status_for(person is :head)
      if person is :head { @minimum = minimum }
    }
    :set_in_total(person, plant, is_in_total) => {
      id = [@lab.oak, @lab.grass, @lab.fern][plant % 3]
      reply = @client(person).post_call(Server.plants.set_in_total(id, is_in_total))
      expect reply.status() == status_for(person is :head)
      if person is :head { @is_in_total[plant % 3] = is_in_total }
    }
    :set_length(person, lake, length) => {
      change = Edit.of(@details(lake), CoreDetails { ..@details(lake), length: in_cm(length) })
      status = @client(person).post_call(Server.lake_cores.update(@core_ids[lake], change)).status()
      is_valid = @rows.all(row => row.lake != lake or row.tally.depth <= length)
        and @date_rows.all(row => row.lake != lake or row.find.depth <= length)
      expect status == status_for(person is :head, is_valid)
      if status == 200 { @lengths[lake] = length }
    }
    :set_sampling_step(person, lake, every_cm) => {
      change = Edit.of(@details(lake), CoreDetails { ..@details(lake), step: every_cm })
      status = @client(person).post_call(Server.lake_cores.update(@core_ids[lake], change)).status()
      expect status == status_for(person is :head)
      if person is :head { @sampling_steps[lake] = every_cm }
    }
    :date(person, change) => @play_date(person, change)
    :restart => {
      kill()
      start([])
    }
  }
}

fn Find.details(self) -> DateDetails {
  DateDetails {
    depth: in_cm(@depth),
    age: @age * 100,
    why_set_aside: if @is_aside { "Odd." } else { none },
  }
}

fn Model.shown(self, row: DateRow) -> Date {
  Date { id: row.id, core_id: @core_ids[row.lake], details: row.find.details() }
}

// Makes the change to a copy of the list, which the server has to accept just if it's still in
// order.
fn Model.play_date(edit self, person: Person, step: DateStep) {
  var rows = copy @date_rows
  client = @client(person)
  reply = match step {
    :add(lake, find) => {
      added = client.post_call(Server.dates.add(@core_ids[lake], find.details()))
      rows.push(DateRow { id: added.body.replace("\"", ""), lake, find })
      added
    }
    :correct(which, find) => {
      at = @pick_date(which) else return
      Date { id, core_id, details } = @shown(@date_rows[at])
      rows[at].find = find
      client.post_call(Server.dates.update(core_id, id, Edit.of(details, find.details())))
    }
    :review(which, is_aside) => {
      at = @pick_date(which) else return
      seen = Seen.of(@shown(@date_rows[at]))
      rows[at].find.is_aside = is_aside
      if is_aside {
        client.post_call(Server.dates.set_aside(seen, "Odd."))
      } else {
        client.post_call(Server.dates.put_back(seen))
      }
    }
    :remove(which) => {
      at = @pick_date(which) else return
      client.post_call(Server.dates.remove(Seen.of(@shown(rows.remove(at)))))
    }
  }

  is_valid = rows.all(row => row.find.depth <= @lengths[row.lake])
    and are_in_order(in_use(rows, 0))
    and are_in_order(in_use(rows, 1))
  expect reply.status() == status_for(person is :head, is_valid)
  if reply.status() == 200 { @date_rows = rows }
}

fn in_use(rows: [DateRow], lake: Lake) -> List<Find> {
  rows
    .filter(row => row.lake == lake and not row.find.is_aside)
    .map(row => row.find)
    .sorted_by(find => find.depth)
}

fn are_in_order(finds: [Find]) -> Bool {
  for i in 1..finds.size {
    if finds[i].depth == finds[i - 1].depth or finds[i].age <= finds[i - 1].age { return false }
  }

  true
}

fn Model.pick_date(self, which: u8) -> Int? {
  if @date_rows.is_empty() { none } else { Int(which) % @date_rows.size }
}

fn Model.pick(self, which: u8) -> Int? {
  if @rows.is_empty() { none } else { Int(which) % @rows.size }
}

fn Model.levels(self, pooled: [Row]) -> List<Level> {
  var levels = List<Level>()
  for depth in 0..=3 {
    here = pooled.filter(row => row.tally.depth == depth)
    if here.is_empty() { continue }
    grains = List.filled_by(3, plant => here.sum(row => row.tally.grains()[plant]))
    total = [0, 1, 2].sum(plant => if @is_in_total[plant] { grains[plant] } else { 0 })
    levels.push(Level { depth: in_cm(depth), slide_count: here.size, grains, total })
  }

  levels
}

// The diagram, the first screen and the count sheet all have to follow the list.
fn Model.compare(self, lake: Lake) {
  (id, pooled) = (@core_ids[lake], @rows.filter(row => row.lake == lake and not row.is_aside))
  (levels, diagram) = (@levels(pooled), @lab.bo.send(Server.diagrams.of_core(id, none)))
  expect diagram.levels == levels and diagram.minimum == @minimum
  expect diagram.zoning == zoning.divide(levels, diagram.plant_types, @minimum, none)
  expect diagram.sharpest_change
    == sampling.sharpest_change(levels, diagram.plant_types, @minimum, @sampling_steps[lake])

  summaries = @lab.bo.send(Server.diagrams.summaries())
  summary = summaries.first_where(it => it.core.id == id) else panic("each core is listed")
  expect summary.slide_count == pooled.size and summary.depth_count == levels.size
  expect summary.zone_count == diagram.zoning.zones.size and summary.by_group == diagram.by_group
  expect summary.sharpest_change == diagram.sharpest_change
    and summary.core.details == @details(lake)

  bench = @lab.ann.send(Server.slides.bench(id))
  expect bench.slides == pooled.map(row => row.slide) and bench.minimum == @minimum

  listed = @lab.ann.send(Server.lake_cores.contents(id)).dates
  expect listed.sorted_by(date => date.id[..])
    == @date_rows.filter(row => row.lake == lake).map(row => @shown(row))
  expect diagram.chronology.ties.map(tie => (tie.depth.units / 100, tie.age / 100))
    == in_use(@date_rows, lake).map(find => (Int(find.depth), Int(find.age)))
}

// So that even a short list of steps has something to change.
const opening: List<Step> = [
  :enter(:ann, 0, Tally { depth: 2, oak: 3, grass: 0, fern: 1 }),
  :enter(:bo, 0, Tally { depth: 0, oak: 1, grass: 2, fern: 0 }),
  :enter(:head, 0, Tally { depth: 2, oak: 2, grass: 1, fern: 0 }),
  :enter(:ann, 1, Tally { depth: 1, oak: 1, grass: 1, fern: 2 }),
  :review(:head, 0, true),
  :date(:head, :add(0, Find { depth: 1, age: 1, is_aside: false })),
  :date(:head, :add(1, Find { depth: 2, age: 2, is_aside: true })),
]

fn play_and_compare(steps: [Step]) {
  play(() => {
    lab = Lab()
    core_ids = [0, 1].map(_ => lab.head.send(Server.lake_cores.add(core_of(3))))
    var model = Model { lab, core_ids }
    for step in opening { model.play(step) }
    for step in steps {
      model.play(step)
      for lake in 0..=1 { model.compare(lake) }
    }
  })
}

test "the server agrees with a plain list of slides" (steps: Steps) with scenarios {
  set_time_limit(3m)
  play_and_compare(steps)
}

type DateSteps = List<DateStep> where it.size <= 12

// Few of the steps above are a head's changes to dates, so those seldom meet.
test "the server agrees with a plain list of dates" (steps: DateSteps) with scenarios {
  set_time_limit(3m)
  play_and_compare(steps.map(step => Step.date(:head, step)))
}
