// A made-up core for a new lab to explore. From the bottom up, it goes from tundra through hazel
// scrub, forest and the elm decline to farmland, as many lakes in northwestern Europe do.
import calls
import random
import server/backend { Staff, Tx }
import ../share/botany { Group, PlantDetails }
import ../share/dating { DateDetails }
import ../share/depths { Depth }
import ../share/records { CoreDetails, Grains }
import ./dates
import ./state { Core, Plant, Slide, State }

// Each plant's `course` says how common it was at each of these depths, in centimeters.
const turning_points = [0, 84, 108, 204, 216, 324, 348, 408, 432, 480]

table Taxon | label: Str | latin: Str            | group: Group | tally_key: Str | course: [Int] {
  birch     | "Birch"    | "Betula"              | :trees       | "b"            | [6, 7, 12, 11, 8, 9, 22, 36, 14, 8]
  pine      | "Pine"     | "Pinus"               | :trees       | "p"            | [9, 1, 1, 2, 3, 8, 16, 8, 3, 2]
  oak       | "Oak"      | "Quercus"             | :trees       | "o"            | [5, 6, 20, 22, 24, 22, 5, 0, 0, 0]
  elm       | "Elm"      | "Ulmus"               | :trees       | "e"            | [1, 1, 2, 2, 14, 15, 6, 0, 0, 0]
  alder     | "Alder"    | "Alnus"               | :trees       | "a"            | [6, 9, 24, 26, 22, 14, 0, 0, 0, 0]
  hazel     | "Hazel"    | "Corylus"             | :shrubs      | "h"            | [5, 9, 20, 24, 20, 26, 46, 42, 0, 0]
  juniper   | "Juniper"  | "Juniperus"           | :shrubs      | "j"            | [0, 0, 0, 0, 0, 0, 0, 3, 16, 5]
  heather   | "Heather"  | "Calluna"             | :shrubs      | "c"            | [18, 16, 4, 1, 0, 0, 0, 0, 2, 3]
  grasses   | "Grasses"  | "Poaceae"             | :herbs       | "g"            | [36, 34, 10, 6, 2, 2, 3, 6, 30, 36]
  sedges    | "Sedges"   | "Cyperaceae"          | :herbs       | "s"            | [7, 7, 2, 2, 1, 1, 1, 2, 18, 24]
  mugwort   | "Mugwort"  | "Artemisia"           | :herbs       | "m"            | [1, 1, 0, 0, 0, 0, 0, 0, 9, 16]
  plantain  | "Plantain" | "Plantago lanceolata" | :herbs       | "l"            | [5, 6, 3, 2, 0, 0, 0, 0, 0, 0]
  pondweed  | "Pondweed" | "Potamogeton"         | :aquatics    | "w"            | [1, 1, 2, 2, 3, 3, 5, 6, 9, 4]
  ferns     | "Ferns"    | "Polypodiales"        | :spores      | "f"            | [8, 10, 9, 6, 5, 6, 12, 18, 6, 3]
}

const lake = CoreDetails {
  name: "Heron Tarn",
  length: 480,
  site: "A made-up lake, to show how the app works.",
}

const lake_dates = [
  DateDetails { depth: 0, age: -70, label: "Top of the mud" },
  DateDetails { depth: 90, age: 2400, error: 60, label: "Heather stem" },
  DateDetails {
    depth: 150,
    age: 1900,
    error: 50,
    label: "Reed",
    why_set_aside: "It's a root that grew down from younger mud.",
  },
  DateDetails { depth: 210, age: 5750, error: 70, label: "Alder cone" },
  DateDetails { depth: 330, age: 8200, error: 90, label: "Hazelnut shell" },
  DateDetails { depth: 420, age: 11_200, error: 130, label: "Birch fruits" },
  DateDetails { depth: 470, age: 12_400, error: 220, label: "Sedge seeds" },
]

// This adds plant types, which every core shares, so it's only for a lab that hasn't begun.
export mutation load(head: Staff, edit db: State, edit tx: Tx) -> Text {
  if db.plants.size() > 0 or db.cores.size() > 0 {
    fail calls.invalid("The sample can only be loaded while the lab has no plant types or cores.")
  }

  // A lab with no cores has no slides, so the sample's can't pass the head's limit.
  prove if db.is_valid() { db.slides.size() == 0 }

  plant_ids = Taxon.all.map(_ => tx.new_id())
  for i, taxon in Taxon.all {
    invariant every done in 0..i { db.plants.row(plant_ids[done]) is not none }

    db.plants.insert(plant_ids[i], taxon.plant())
  }

  core_id = tx.new_id()
  db.cores.insert(core_id, Core { details: lake })
  for seed, (depth, grain_count) in slide_plan() {
    invariant db.slides.size() <= (old db).slides.size() + seed

    slide = Slide {
      core_id,
      analyst_id: tx.user_id,
      depth: Depth.units(depth * 10),
      grains: count_slide(plant_ids, depth, grain_count, seed),
      label: "HT-{seed + 1}",
      entered_at: tx.now,
    }

    db.slides.insert(tx.new_id(), slide)
  }

  for details in lake_dates { _ = dates.add(head, edit db, edit tx, core_id, details) }
  core_id
}

// Each slide's depth and size. A few depths have two slides, and two have too little pollen.
fn slide_plan() -> List<(Int, Int)> {
  claim every (depth, _) in result { depth * 10 <= lake.length.units }
  claim result.size <= state.max_slides

  var plan = List<(Int, Int)>()
  for depth in 0..=480 by 12 {
    match depth {
      156 | 468 => plan.push((depth, 110))
      96 | 216 | 336 => plan.extend([(depth, 290), (depth, 260)])
      else => plan.push((depth, 460 + depth * 7 % 120))
    }
  }

  plan
}

// Draws grains at random from what was growing at that depth.
fn count_slide(plant_ids: [Text], depth: Int, grain_count: Int, seed: Size) -> Map<Text, Grains> {
  claim every plant_id, _ in result { plant_ids.has(plant_id) }

  mud = Taxon.all.flat_map(taxon => List.filled(taxon.weight_at(depth), Int(taxon)))
  var generator = random.new(seed), grains = Map<Text, Grains>()
  for _ in 0..grain_count {
    grains.get_or_insert(plant_ids[mud[generator.below(mud.size)]], 0) += 1
  }

  grains
}

fn Taxon.weight_at(self, depth: Int) -> Int {
  next = max(1, turning_points.partition_point(point => point < depth))
  (top, bottom) = (turning_points[next - 1], turning_points[next])
  (@course[next - 1] * (bottom - depth) + @course[next] * (depth - top)) * 10 / (bottom - top)
}

fn Taxon.plant(self) -> Plant {
  Plant {
    details: PlantDetails {
      name: @label,
      latin_name: @latin,
      group: @group,
      tally_key: @tally_key,
    },
    is_in_total: @group is :trees | :shrubs | :herbs,
    position: Int(self),
  }
}
