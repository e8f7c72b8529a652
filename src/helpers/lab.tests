// A small lab for scenes to start from, and ways to ask its server what has been saved.
import calls { Edit, Seen }
import server/scenarios { TestClient }
import ../../share/botany { PlantDetails }
import ../../share/dating { Age, AgeError, DateDetails }
import ../../share/depths { Depth, SamplingStep }
import ../../share/records { CoreDetails, Count, Grains, Reason, Sheet }
import ../account { joined, signed_in }
import ../dates { Date }
import ../diagrams
import ../lake_cores { Contents }
import ../plants
import ../slides { Slide }

// Ann and Bo are analysts, the core is 100 cm long, and Fern is outside the total.
pub data Lab {
  head: TestClient,
  ann: TestClient,
  bo: TestClient,
  core: Text,
  oak: Text,
  grass: Text,
  fern: Text,
}

const oak_details = PlantDetails { name: "Oak", group: :trees, tally_key: "o" }
const grass_details = PlantDetails { name: "Grass", group: :herbs, tally_key: "g" }
const fern_details = PlantDetails { name: "Fern", group: :spores, tally_key: "f" }

pub fn Lab.new() -> Lab {
  head = signed_in("head")
  Lab {
    ann: joined("ann"),
    bo: joined("bo"),
    core: head.send(Server.lake_cores.add(CoreDetails { name: "Tarn", length: 100 })),
    oak: head.send(Server.plants.add(oak_details, true)),
    grass: head.send(Server.plants.add(grass_details, true)),
    fern: head.send(Server.plants.add(fern_details, false)),
    head,
  }
}

pub fn Lab.sheet(
  self,
  depth: Depth,
  oak: Grains = 0,
  grass: Grains = 0,
  fern: Grains = 0,
) -> Sheet {
  rows = [(@oak, oak), (@grass, grass), (@fern, fern)]
  Sheet { depth, counts: rows.map(((plant_id, grains)) => Count { plant_id, grains }) }
}

// Has someone enter a slide, and returns it as it was saved.
pub fn Lab.count(
  self,
  analyst: TestClient,
  depth: Depth,
  oak: Grains = 0,
  grass: Grains = 0,
  fern: Grains = 0,
) -> ignorable Slide {
  id = analyst.send(Server.slides.add(@core, @sheet(depth, oak, grass, fern)))
  analyst.send(Server.slides.own(id))
}

pub fn Lab.saved_slides(self) -> List<Slide> {
  @head.send(Server.slides.list(@core)).map(listed => listed.slide)
}

// Has the head enter a date, and returns it as it was saved.
pub fn Lab.date(
  self,
  depth: Depth,
  age: Age,
  error: AgeError? = none,
  why_set_aside: Reason? = none,
) -> ignorable Date {
  id = @head.send(Server.dates.add(@core, DateDetails { depth, age, error, why_set_aside }))
  @saved_dates().first_where(date => date.id == id) else panic("it was just saved")
}

pub fn Lab.saved_dates(self) -> List<Date> { @ann.send(Server.lake_cores.contents(@core)).dates }

pub fn Lab.core_details(self) -> CoreDetails { @ann.send(Server.lake_cores.one(@core)).details }

// Has the head change the core's sampling step.
pub fn Lab.set_step(self, step: SamplingStep) {
  details = @core_details()
  _ = @head.send(Server.lake_cores.update(@core, Edit.of(details, CoreDetails { ..details, step })))
}

pub fn Lab.core_as_seen(self) -> Seen<Contents> {
  Seen.of(@head.send(Server.lake_cores.contents(@core)))
}

pub fn sheets(lab: Lab) -> List<Sheet> { lab.saved_slides().map(slide => slide.sheet) }

// Each slide's oaks, grass and ferns.
pub fn grains_saved(lab: Lab) -> List<(Int, Int, Int)> {
  sheets(lab)
    .map(sheet => (grains(sheet, lab.oak), grains(sheet, lab.grass), grains(sheet, lab.fern)))
}

fn grains(sheet: Sheet, plant_id: Str) -> Int {
  sheet.counts.sum(count => if count.plant_id == plant_id { count.grains } else { 0 })
}

// Each slide's oaks. The test fails if a slide has anything else.
pub fn oaks_saved(lab: Lab) -> List<Int> {
  grains_saved(lab).map(((oaks, grass, ferns)) => {
    expect grass == 0 and ferns == 0
    oaks
  })
}

pub fn seen_at(lab: Lab, depth: Depth) -> Seen<Date> {
  Seen.of(lab.saved_dates().first_where(date => date.details.depth == depth) else panic("no date"))
}

pub fn ages_in_use(lab: Lab) -> List<Int> {
  lab.saved_dates()
    .filter_map(date => if date.details.is_in_use() { date.details.age } else { none })
}

// The depths in each of two zones, as in "0 20 | 60 80".
pub fn outline(lab: Lab) -> Text {
  zones = lab.head.send(Server.diagrams.of_core(lab.core, 2)).zoning.zones
  zones.map(zone => zone.depths.map(depths.number).join(" ")).join(" | ")
}
