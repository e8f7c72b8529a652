import calls { Edit }
import server/scenarios
import ../share/records { CoreDetails }
import ./helpers/example_cores { cleared_wood }
import ./helpers/lab { outline }
import ./lake_cores
import ./main { play }
import ./slides

with scenarios

test "the diagram follows the head's minimum and total" {
  play(() => {
    lab = cleared_wood()
    expect outline(lab) == "0 20 | 60 80"
    _ = lab.head.send(Server.plants.set_minimum(Edit.of(300, 340)))
    expect outline(lab) == "20 | 80"
    lab.head.send(Server.plants.set_in_total(lab.fern, true))
    expect outline(lab) == "20 | 30 80"
  })
}

test "another core's slides aren't pooled with this one's" {
  play(() => {
    lab = cleared_wood()
    mere = lab.head.send(Server.lake_cores.add(CoreDetails { name: "Mere", length: 50 }))
    _ = lab.ann.send(Server.slides.add(mere, lab.sheet(20, oak: 7)))
    levels = lab.bo.send(Server.diagrams.of_core(lab.core, none)).levels
    expect levels[1] == Level { depth: 20, slide_count: 2, grains: [80, 320, 8], total: 400 }
  })
}
