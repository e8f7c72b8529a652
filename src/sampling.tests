import ./helpers/pooled_counts { level, three_types }

fn sharpest(levels: [Level], step: SamplingStep = 0.1) -> Gap? {
  sharpest_change(levels, three_types, 100, step)
}

fn advice(upper: Depth, lower: Depth, step: SamplingStep) -> Depth? {
  sharpest([level(upper, 100, 0), level(lower, 0, 100)], step: step)?.middle
}

test "the least alike neighbors are chosen, and not the farthest apart" {
  levels = [level(0, 0, 100), level(60, 5, 95), level(65, 70, 30), level(90, 100, 0)]
  expect sharpest(levels) == Gap { upper: 60, lower: 65, middle: 62.5 }
}

test "a depth below the minimum is stepped over, however odd it looks" {
  levels = [level(10, 50, 50), level(12, 0, 99), level(20, 52, 48), level(30, 60, 40)]
  expect sharpest(levels) == Gap { upper: 20, lower: 30, middle: 25 }
}

// The squared chord distances are 0.103 and 0.066.
test "a plant's arrival counts for more than a larger step once it's common" {
  expect sharpest([level(1, 0, 100), level(2, 10, 90), level(3, 30, 70)])?.middle == some(1.5)
}

test "a tie goes to the shallower pair" {
  expect sharpest([level(1, 100, 0), level(2, 0, 100), level(3, 300, 0)])?.middle == some(1.5)
}

test "no depth is suggested where there's no room for one" {
  expect sharpest([level(1, 100, 0), level(1.1, 0, 100)])
    == Gap { upper: 1, lower: 1.1, middle: none }
  expect sharpest([level(1, 100, 0), level(1.3, 0, 100)])?.middle == some(1.1)
}

test "a multiple of the step is suggested only if it's strictly between the two depths" {
  expect advice(30, 32, 2) is none and advice(31, 39, 10) is none and advice(0, 9, 10) is none
  expect advice(30, 32.1, 2) == some(32) and advice(29.9, 32, 2) == some(30)
  expect advice(0, 100_000, 0.3) == some(50_000.1)
    and advice(99_999, 100_000, 9.9) == some(99_999.9)
  expect advice(99_999, 100_000, 7) is none
}

type Tenths = Int where 0 <= it <= 300

test "the advice agrees with trying each depth between the two" (
  top: Tenths,
  width: Tenths,
  step: SamplingStep,
) {
  bottom = top + width + 1
  between = List.filled_by(width, i => top + 1 + i).filter(at => at % step.units == 0)
  best = between.min_by(at => (((bottom - at) - (at - top)).abs(), at))
  expect advice(Depth.units(top), Depth.units(bottom), step)?.units == best
}

test "nothing is suggested until two depths differ" {
  expect sharpest([]) is none and sharpest([level(1, 100, 0), level(2, 0, 99)]) is none
  expect sharpest([level(1, 30, 70), level(2, 90, 210, fern: 400)]) is none
}
