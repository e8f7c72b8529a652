// Depths are exact, so two slides from 12.5 cm are always from the same depth.

// Centimeters below the top of the mud. No lake has been cored as deep as the limit.
pub type Depth = Decimal(1)
  where 0 <= it <= 100_000, "Enter centimeters from 0 to 100,000, to one decimal place at most."

pub const deepest: Depth = 100_000

// How far apart a core can be sampled, counting from 0 cm. It isn't a kind of Depth, since a form
// would then give a Depth's range for a step below 0.
pub type SamplingStep = Decimal(1)
  where 0.1 <= it <= 10, "Enter centimeters from 0.1 to 10, to one decimal place at most."

// For a field that shows the message itself. A `where` can't name a constant, so a test compares
// them.
pub const step_message = "Enter centimeters from 0.1 to 10, to one decimal place at most."

// Fine enough for what's exactly halfway between two depths.
pub type FineDepth = Decimal(2) where 0 <= it <= 100_000

pub fn fine(depth: Depth) -> FineDepth { FineDepth.units(depth.units * 10) }

pub fn halfway(upper: Depth, lower: Depth) -> FineDepth {
  claim result - fine(upper) == fine(lower) - result

  FineDepth.units((upper.units + lower.units) * 5)
}

// Depths are to one decimal place, so there's none between 5 and 5.1 cm.
pub fn have_one_between(upper: Depth, lower: Depth) -> Bool { lower - upper > 0.1 }

// A depth as people write it, such as "12.5" or "40".
pub fn number(depth: Depth) -> Text {
  if depth.units % 10 == 0 { "{depth.units / 10}" } else { "{depth}" }
}

pub fn cm(depth: Depth) -> Text { "{number(depth)} cm" }

pub fn step_cm(step: SamplingStep) -> Text { cm(Depth.units(step.units)) }

expect cm(40) == "40 cm" and cm(12.5) == "12.5 cm" and cm(0) == "0 cm"
