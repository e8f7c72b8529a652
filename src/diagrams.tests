import calls { Edit }
import server/scenarios
import ./lab { Lab }
import ./main { play }
import ../share/depths
import ./lake_cores
import ../share/records { CoreDetails }
import ./slides

with scenarios

// Grassland lies over oak wood. At 20 cm it takes both analysts' slides to reach the minimum of
// 300, and 30 cm is below it, though it has plenty of ferns.
pub fn cleared_wood() -> Lab {
  lab = Lab()
  lab.count(lab.ann, 80, oak: 400, grass: 100, fern: 100)
  lab.count(lab.ann, 0, oak: 30, grass: 270)
  lab.count(lab.ann, 20, oak: 60, grass: 90, fern: 8)
  lab.count(lab.bo, 20, oak: 20, grass: 230)
  lab.count(lab.bo, 30, oak: 100, fern: 250)
  lab.count(lab.bo, 60, oak: 270, grass: 30, fern: 30)
  lab
}

pub fn outline(lab: Lab) -> Text {
  zones = lab.head.send(Server.diagrams.of_core(lab.core, 2)).zoning.zones
  zones.map(zone => zone.depths.map(depths.number).join(" ")).join(" | ")
}

test "the diagram follows the head's minimum and total" {
  play(() => {
    lab = cleared_wood()
    expect outline(lab) == "0 20 | 60 80"
    _ = lab.head.send(Server.plants.set_minimum(Edit.of(300, 340)))
    expect outline(lab) == "20 | 80"
    lab.head.send(Server.plants.set_in_total(lab.fern, true))
    expect outline(lab) == "20 | 30 80"
  })
}

test "another core's slides aren't pooled with this one's" {
  play(() => {
    lab = cleared_wood()
    mere = lab.head.send(Server.lake_cores.add(CoreDetails { name: "Mere", length: 50 }))
    _ = lab.ann.send(Server.slides.add(mere, lab.sheet(20, oak: 7)))
    levels = lab.bo.send(Server.diagrams.of_core(lab.core, none)).levels
    expect levels[1] == Level { depth: 20, slide_count: 2, grains: [80, 320, 8], total: 400 }
  })
}
