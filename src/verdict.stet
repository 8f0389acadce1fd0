// Says whether a thing goes through an opening.

part proofs/verdict

import ./range { Range }

pub type Verdict = passes | too_large | unsure

Verdict is Shown {
  fn text(self) -> Text {
    match self {
      :passes => "passes"
      :too_large => "too large"
      :unsure => "unsure"
    }
  }
}

pub data NegativeSpare { spare: Int }

NegativeSpare is Shown {
  fn text(self) -> Text { "the room to spare can't be negative, and is {@spare} mm" }
}

// Under a kilometer, floats may put a side that just fits up to this many millimeters over.
const rounding = 1e-9

// Each is the side that goes across the opening, and the one that stands upright in it.
const ways_through = [(0, 1), (0, 2), (1, 0), (1, 2), (2, 0), (2, 1)]

pub fn judge(sides: [Range; 3], width: Range, height: Range, spare: Int) -> Verdict
    fails NegativeSpare {
  claim never panics
  claim fails == (spare < 0)
  claim if succeeds {
    (result == :passes) == any i in 0..3, j in 0..3 {
      i != j
        and is_within(sides[i].most, spare, width.least)
        and is_within(sides[j].most, spare, height.least)
    }
  }

  claim if succeeds and result != :passes {
    (result == :unsure) == any i in 0..3, j in 0..3 {
      i != j
        and is_within(sides[i].least, spare, width.most)
        and is_within(sides[j].least, spare, height.most)
    }
  }

  if spare < 0 { fail NegativeSpare { spare } }
  if has_a_way(sides, width, height, (side, gap) => must_fit(side, spare, gap)) { return :passes }
  if has_a_way(sides, width, height, (side, gap) => may_fit(side, spare, gap)) { return :unsure }
  :too_large
}

// None stands for a length with no limit.
spec fn is_within(side: F64?, spare: Int, gap: F64?) -> Bool {
  room = gap else return true
  side is some(length) and length + F64(spare) <= room + rounding
}

fn has_a_way(
  sides: [Range; 3],
  width: Range,
  height: Range,
  fits: fn(Range, Range) -> Bool,
) -> Bool {
  ways_through.any(
    ((across, upright)) => fits(sides[across], width) and fits(sides[upright], height)
  )
}

fn must_fit(side: Range, spare: Int, gap: Range) -> Bool {
  side.most is some(most) and most + F64(spare) <= gap.least + rounding
}

fn may_fit(side: Range, spare: Int, gap: Range) -> Bool {
  most = gap.most else return true
  side.least + F64(spare) <= most + rounding
}

// Lengths under a kilometer that are written to thousandths of a millimeter are compared exactly.
// The side and the gap are given in those thousandths.
pub proof fn thousandths_are_exact(side: Int, spare: Int, gap: Int) {
  require 0 <= side < 1_000_000_000, 0 <= gap < 1_000_000_000, 0 <= spare <= Int.max_value()
  claim is_within(F64(side) / 1000.0, spare, F64(gap) / 1000.0) == (side + 1000 * spare <= gap)

  (length, room) = (F64(side) / 1000.0, F64(gap) / 1000.0)
  if spare > 2_000_000 {
    prove 2e6 <= F64(spare) <= 1e19
    prove length + F64(spare) > 1.5e6 > room + rounding
  } else if side + 1000 * spare <= gap {
    prove length + F64(spare) <= room + rounding
  } else {
    prove length + F64(spare) > room + rounding
  }
}

// Wider ranges can change a verdict only to unsure. If the narrow ones are the true sizes, then
// nothing is said to pass that would stick, and nothing is refused that would pass.
pub proof fn widening_only_adds_doubt(
  sides: [Range; 3],
  width: Range,
  height: Range,
  wide_sides: [Range; 3],
  wide_width: Range,
  wide_height: Range,
  spare: Int,
) {
  spec wide = judge(wide_sides, wide_width, wide_height, spare)

  require spare >= 0, wide_width.contains(width), wide_height.contains(height)
  require every i in 0..3 { wide_sides[i].contains(sides[i]) }

  claim wide == :unsure or wide == judge(sides, width, height, spare)

  prove every i in 0..3 {
    only_adds_doubt(sides[i], width, wide_sides[i], wide_width, spare)
      and only_adds_doubt(sides[i], height, wide_sides[i], wide_height, spare)
  } by {
    one_side_widens(sides[i], width, wide_sides[i], wide_width, spare)

    // The same holds for the height.
    one_side_widens(sides[i], height, wide_sides[i], wide_height, spare)
  }
}
