// Puts the vegetation of some depths into words.
import ../../share/averages
import ../../share/depths { Depth }
import ../../share/levels { Percent }
import ../../src/diagrams { Diagram }
import ../../src/plants { PlantType }

pub data Share { plant: PlantType, percent: Percent }

// The average share at these depths of each plant type in the total, in the lab's order.
pub fn vegetation(diagram: Diagram, run: [Depth]) -> List<Share> {
  levels = diagram.levels.filter(level => run.has(level.depth) and level.total > 0)
  var shares = List<Share>()
  for i, plant in diagram.plant_types {
    if not plant.is_in_total or levels.is_empty() { continue }
    shares.push(Share { plant, percent: averages.share(levels, i) })
  }

  shares
}

pub fn commonest(shares: [Share]) -> List<Share> {
  var present = shares.filter(share => share.percent > 0).sorted_by(share => -share.percent.units)
  present.truncate(3)
  present
}

// Names the greatest rise and the greatest fall. Time runs up the core, so `older` is the deeper.
pub fn change(diagram: Diagram, older: [Depth], newer: [Depth]) -> Text {
  (before, after) = (vegetation(diagram, older), vegetation(diagram, newer))
  shifts = List.filled_by(before.size, i => Shift {
    name: before[i].plant.details.name,
    from: before[i].percent,
    to: after[i].percent,
  })

  var sentences = List<Text>()
  if shifts.max_by(shift => shift.to - shift.from) is some(rise) and rise.to > rise.from {
    sentences.push("{rise.name} rose from {rise.from}% to {rise.to}%.")
  }

  if shifts.min_by(shift => shift.to - shift.from) is some(fall) and fall.to < fall.from {
    sentences.push("{fall.name} fell from {fall.from}% to {fall.to}%.")
  }

  sentences.join(" ")
}

data Shift { name: Text, from: Percent, to: Percent }
