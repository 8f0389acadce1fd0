import depthplanes { NegativeSpare, Range, Verdict, judge }
import /src/range { measured_range }
import ./rooms { just }

fn through_the_doorway(sides: [Range; 3], spare: Int = 0) -> Verdict {
  judge(sides, Range.new(748.0, 762.0), Range.new(1966.0, 1979.0), spare)
}

test "a sofa passes, is unsure or is too large as more is spared, in any order of its sides" {
  sofa = [Range.new(1900.0, 1911.0), Range.new(880.0, 890.0), Range.new(730.0, 740.0)]
  (a, b, c) = each((0, 1, 2), (0, 2, 1), (1, 0, 2), (1, 2, 0), (2, 0, 1), (2, 1, 0))
  sides = [sofa[a], sofa[b], sofa[c]]
  expect through_the_doorway(sides) == :passes and through_the_doorway(sides, 8) == :passes
  expect through_the_doorway(sides, 9) == :unsure and through_the_doorway(sides, 32) == :unsure
  expect through_the_doorway(sides, 33) == :too_large
  expect through_the_doorway(sides, Int.max_value()) == :too_large
  expect through_the_doorway(sides, -1) fails NegativeSpare { spare: -1 }
}

test "a side with no most can go along the way through, but isn't known to fit across it" {
  (long, short) = (measured_range(1881.6, F64.infinity()), measured_range(100.0, F64.infinity()))
  expect through_the_doorway([long, Range.new(880.0, 890.0), Range.new(730.0, 740.0)]) == :passes
  expect through_the_doorway([long, just(880.0), short]) == :unsure
}

test "one side can't be both the width and the height" {
  expect through_the_doorway([just(700.0), just(2000.0), just(2100.0)]) == :too_large
}

test "the spare counts in the height too" {
  sides = [just(100.0), just(1960.0), just(3000.0)]
  expect through_the_doorway(sides, 6) == :passes and through_the_doorway(sides, 7) == :unsure
  expect through_the_doorway(sides, 20) == :too_large
}

test "a tie in hundredths passes, and 0.001 mm more doesn't" {
  sides = [just(510.16), just(510.161), Range.new(510.16, 510.161)]
  expect sides.map(side => judge([side, just(1900.0), just(2500.0)], just(515.16), just(2000.0), 5))
    == [:passes, :too_large, :unsure]
}

test "nothing is too large for an opening with no most" {
  gap = measured_range(500.0, F64.infinity())
  expect judge([just(9000.0), just(9000.0), just(9000.0)], gap, gap) == :unsure
}

test "verdicts and their failure are printed in words" {
  expect Verdict.all.map(verdict => "{verdict}") == ["passes", "too large", "unsure"]
  expect "{NegativeSpare { spare: -1 }}" == "the room to spare can't be negative, and is -1 mm"
}
