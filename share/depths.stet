// Depths are exact, so two slides from 12.5 cm are always from the same depth.

// Centimeters below the top of the mud. No lake has been cored as deep as the limit.
pub type Depth = Decimal(1)
  where 0 <= it <= 100_000, "Enter centimeters from 0 to 100,000, to one decimal place at most."

pub const deepest: Depth = 100_000

// Fine enough for what's exactly halfway between two depths.
pub type FineDepth = Decimal(2) where 0 <= it <= 100_000

pub fn fine(depth: Depth) -> FineDepth { FineDepth.units(depth.units * 10) }

pub fn halfway(upper: Depth, lower: Depth) -> FineDepth {
  claim result - fine(upper) == fine(lower) - result

  FineDepth.units((upper.units + lower.units) * 5)
}

// A depth as people write it, such as "12.5" or "40".
pub fn number(depth: Depth) -> Text {
  if depth.units % 10 == 0 { "{depth.units / 10}" } else { "{depth}" }
}

pub fn cm(depth: Depth) -> Text { "{number(depth)} cm" }

expect cm(40) == "40 cm" and cm(12.5) == "12.5 cm" and cm(0) == "0 cm"
