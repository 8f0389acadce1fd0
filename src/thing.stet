// Measures something that two taps are on, such as a sofa.

import ./frame { Depths, Frame, Spot }
import ./interval { Interval }
import ./range { Range, measured_range }
import ./search { Taps }
import ./tape { Tape, may_be_apart }

// Each list is a tap, and then the track's readings outward from it to the picture's border.
pub fn measure(frame: Frame, first: [Spot], second: [Spot], reach: Int) -> Range {
  require not first.is_empty(), not second.is_empty()

  taps = Taps { frame, first: first[0].depths, second: second[0].depths, reach }
  least = taps.lower_bound(tape => sure_length(tape, first, second))
  most = taps.upper_bound(tape => possible_length(tape, first, second, reach) else F64.infinity())
  measured_range(least, most)
}

// With close taps and wide leeways, the marks could all be at one place.
fn sure_length(tape: Tape, first: [Spot], second: [Spot]) -> F64 {
  require not first.is_empty(), not second.is_empty()

  marks = sure_marks(tape, tape.first, first).hull(sure_marks(tape, tape.second, second))
  max(marks.high - marks.low, 0.0)
}

fn possible_length(tape: Tape, first: [Spot], second: [Spot], reach: Int) -> F64? {
  require not first.is_empty(), not second.is_empty()

  marks = (try possible_marks(tape, first, reach)).hull(try possible_marks(tape, second, reach))
  marks.high - marks.low
}

// Returns how far the marks on one side surely go each way: one is at `low` or before, and one at
// `high` or after. So `low` may be the greater.
fn sure_marks(tape: Tape, tap: Depths, spots: [Spot]) -> Interval {
  require not spots.is_empty()

  // The tap is on the tape, so it has only the depths that this tape stands for.
  var marks = sure_mark(tape, Spot { ..spots[0], depths: tap })
  for i in 1..spots.size {
    if not tape.kinds(spots[i]).is_surely_solid() { break }
    marks = marks.hull(sure_mark(tape, spots[i]))
  }

  marks
}

fn sure_mark(tape: Tape, spot: Spot) -> Interval {
  mark = tape.mark(spot.ray, spot.depths)
  Interval { low: mark.high, high: mark.low }
}

// Returns where the marks on one side could be, including the stop's, or none if the end may be
// out of sight. It tries each reading that could be the stop.
fn possible_marks(tape: Tape, spots: [Spot], reach: Int) -> Interval? {
  require not spots.is_empty()

  var marks = tape.mark(spots[0].ray, spots[0].depths)
  for i in 1..spots.size {
    (last, sight) = (spots[i - 1], tape.sight(spots[i]))
    if sight.kinds.in_front and may_be_apart(last, tape.part_in_front(spots[i]), reach) {
      return none
    }

    if not sight.kinds.is_surely_solid() {
      marks = marks.hull(tape.mark(spots[i].ray, last.depths))
    }

    if not sight.kinds.solid { return marks }
    marks = marks.hull(sight.mark)
  }

  none
}
