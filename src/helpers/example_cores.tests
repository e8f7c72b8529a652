// Cores whose figures can be worked out by hand.
import ../../share/depths { Depth }
import ./lab { Lab }

// Grassland lies over oak wood. At 20 cm it takes both analysts' slides to reach the minimum of
// 300, and 30 cm is below it, though it has plenty of ferns.
pub fn cleared_wood() -> Lab {
  lab = Lab()
  lab.count(lab.ann, 80, oak: 400, grass: 100, fern: 100)
  lab.count(lab.ann, 0, oak: 30, grass: 270)
  lab.count(lab.ann, 20, oak: 60, grass: 90, fern: 8)
  lab.count(lab.bo, 20, oak: 20, grass: 230)
  lab.count(lab.bo, 30, oak: 100, fern: 250)
  lab.count(lab.bo, 60, oak: 270, grass: 30, fern: 30)
  lab
}

// Oak wood lies over grassland, and 50 cm is below the minimum.
pub fn undated_tarn() -> Lab {
  lab = Lab()
  for depth in [0, 100, 300] { lab.count(lab.ann, Depth.units(depth), oak: 285, grass: 15) }
  for depth in [600, 900, 950] { lab.count(lab.ann, Depth.units(depth), oak: 15, grass: 285) }
  lab.count(lab.ann, 50, oak: 10)
  lab
}

// A centimeter is 50 years down to 40 cm, and 100 from there to 90 cm.
pub fn with_dates(take lab: Lab) -> Lab {
  lab.date(40, 1930, error: 40)
  lab.date(0, -70)
  lab.date(90, 6930, error: 60)
  lab
}
