// Measures something that two taps are on, such as a sofa.

part proofs/thing

import ./frame { Depths, Frame, Point, Spot, are_sane, could_be }
import ./interval { Interval }
import ./range { Range, measured_range }
import ./bounds { Taps }
import ./tape { Line, Tape, are_apart, line_through, may_be_apart }

// Whether a range contains the one for these exact readings, which run outward from each tap.
pub spec fn is_contained(
  first: [Point],
  second: [Point],
  frame: Frame,
  reach: Int,
  range: Range,
) -> Bool {
  opaque
  if first.is_empty() or second.is_empty() { return false }
  line = line_through(frame, first[0].depth, second[0].depth, reach)
  is_short_enough = range.starts_by(0.0) or any span: Interval {
    is_joined_span(span, line, first, second) and range.starts_by(span.length())
  }

  is_long_enough = every span: Interval {
    if is_marked_span(span, line, first, second) { range.reaches(span.length()) }
  }

  is_short_enough
    and is_long_enough
    and (range.most is none
      or (shows_its_end(line, first, reach) and shows_its_end(line, second, reach)))
}

// Whether each end of a span is the mark of a tap, or of a reading that's joined to one.
spec fn is_joined_span(span: Interval, line: Line, first: [Point], second: [Point]) -> Bool {
  (is_joined_mark(span.low, line, first) or is_joined_mark(span.low, line, second))
    and (is_joined_mark(span.high, line, first) or is_joined_mark(span.high, line, second))
}

// The same, but an end may be the mark of any reading that's passed, or one of a stop's.
spec fn is_marked_span(span: Interval, line: Line, first: [Point], second: [Point]) -> Bool {
  (is_mark(span.low, line, first) or is_mark(span.low, line, second))
    and (is_mark(span.high, line, first) or is_mark(span.high, line, second))
}

spec fn is_joined_mark(mark: F64, line: Line, points: [Point]) -> Bool {
  any i in 0..points.size {
    is_passed(line, points, i)
      and (i == 0 or not points[i].is_past_a_hole)
      and identical(mark, line.own_mark(points[i]))
  }
}

spec fn is_passed_mark(mark: F64, line: Line, points: [Point]) -> Bool {
  any i in 0..points.size {
    is_passed(line, points, i) and identical(mark, line.own_mark(points[i]))
  }
}

spec fn is_mark(mark: F64, line: Line, points: [Point]) -> Bool {
  is_passed_mark(mark, line, points) or any i in 1..points.size {
    is_stop(line, points, i) and is_stop_mark(mark, line, points[i - 1], points[i])
  }
}

spec fn is_stop_mark(mark: F64, line: Line, last: Point, stop: Point) -> Bool {
  identical(mark, line.mark(stop.ray, last.depth))
    or (not line.is_in_front(stop) and identical(mark, line.carried_mark(stop.ray, last)))
}

// Whether there's a stop, and the end can't be beyond its marks.
spec fn shows_its_end(line: Line, points: [Point], reach: Int) -> Bool {
  not is_passed(line, points, points.size - 1) and every i in 1..points.size {
    if is_stop(line, points, i) { bounds_the_end(line, points[i - 1], points[i], reach) }
  }
}

spec fn bounds_the_end(line: Line, last: Point, stop: Point, reach: Int) -> Bool {
  if line.is_in_front(stop) { not are_apart(last, stop, reach) } else { line.is_met_by(stop.ray) }
}

// Reading 0 is the tap.
spec fn is_passed(line: Line, points: [Point], i: Int) -> Bool {
  0 <= i < points.size and every k in 1..i + 1 { line.is_solid(points[k]) }
}

spec fn is_stop(line: Line, points: [Point], i: Int) -> Bool {
  1 <= i < points.size and is_passed(line, points, i - 1) and not line.is_solid(points[i])
}

// Each list is a tap, and then the track's readings outward from it to the picture's border.
pub fn measure(frame: Frame, first: [Spot], second: [Spot], reach: Int) -> Range {
  require not first.is_empty(), not second.is_empty()
  claim every a: List<Point>, b: List<Point> {
    if frame.is_sane()
        and are_sane(first)
        and are_sane(second)
        and could_be(first, a)
        and could_be(second, b) {
      is_contained(a, b, frame, reach, result)
    }
  }

  taps = Taps { frame, first: first[0].depths, second: second[0].depths, reach }
  least = taps.lower_bound(tape => sure_length(tape, first, second))
  most = taps.upper_bound(tape => possible_length(tape, first, second, reach))
  measured_range(least, most)
}

// With close taps and wide leeways, the marks could all be at one place.
fn sure_length(tape: Tape, first: [Spot], second: [Spot]) -> F64 {
  spec is_sane = tape.is_sane() and are_sane(first) and are_sane(second)

  require not first.is_empty(), not second.is_empty()

  claim if is_sane { result >= 0.0 }
  claim every line: Line, a: List<Point>, b: List<Point> {
    if is_sane
        and tape.has(line)
        and could_be(first, a)
        and could_be(second, b)
        and tape.first.has(a[0].depth)
        and tape.second.has(b[0].depth)
        and result > 0.0 {
      any span: Interval { is_joined_span(span, line, a, b) and result <= span.length() }
    }
  }

  marks = sure_marks(tape, tape.first, first).hull(sure_marks(tape, tape.second, second))
  proof if is_sane { interval.holds_no_longer(marks) }
  prove every low: F64, high: F64 {
    if is_sane
        and low.is_finite()
        and high.is_finite()
        and low <= marks.low
        and marks.high <= high {
      marks.length() <= Interval { low, high }.length()
    }
  } by {
    interval.holds_no_longer(Interval { low, high })
  }

  max(marks.length(), 0.0)
}

// This is infinite if an end may be out of sight.
fn possible_length(tape: Tape, first: [Spot], second: [Spot], reach: Int) -> F64 {
  spec is_sane = tape.is_sane() and are_sane(first) and are_sane(second)

  require not first.is_empty(), not second.is_empty()

  claim if is_sane { not result.is_nan() }
  claim every line: Line, a: List<Point>, b: List<Point> {
    if is_sane
        and tape.has(line)
        and could_be(first, a)
        and could_be(second, b)
        and result < F64.infinity() {
      shows_its_end(line, a, reach) and shows_its_end(line, b, reach) and every span: Interval {
        if is_marked_span(span, line, a, b) { span.length() <= result }
      }
    }
  }

  one_side = possible_marks(tape, first, reach) else return F64.infinity()
  other_side = possible_marks(tape, second, reach) else return F64.infinity()
  marks = one_side.hull(other_side)
  proof if is_sane { interval.holds_no_longer(marks) }
  marks.length()
}

// Returns how far the marks on one side surely go each way: one is at `low` or before, and one at
// `high` or after. So `low` may be the greater.
fn sure_marks(tape: Tape, tap: Depths, spots: [Spot]) -> Interval {
  spec is_sane = tape.is_sane() and are_sane(spots)

  require not spots.is_empty()

  claim if is_sane { result.is_finite() }
  claim every line: Line, points: List<Point> {
    if is_sane and tape.has(line) and could_be(spots, points) and tap.has(points[0].depth) {
      go_as_far(line, points, result)
    }
  }

  // The tap is on the tape, so it has only the depths that this tape stands for.
  var marks = sure_mark(tape, Spot { ..spots[0], depths: tap })
  for i in 1..spots.size {
    invariant if is_sane { marks.is_finite() }
    invariant every line: Line, points: List<Point> {
      if is_sane and tape.has(line) and could_be(spots, points) and tap.has(points[0].depth) {
        is_passed(line, points, i - 1) and go_as_far(line, points, marks)
      }
    }

    if spots[i].is_past_a_hole or not tape.kinds(spots[i]).is_surely_solid() { break }
    marks = marks.hull(sure_mark(tape, spots[i]))
  }

  marks
}

fn sure_mark(tape: Tape, spot: Spot) -> Interval {
  mark = tape.mark(spot.ray, spot.depths)
  Interval { low: mark.high, high: mark.low }
}

// Returns where the marks on one side could be, including the stop's, or none if the end may be
// out of sight. It tries each reading that could be the stop.
fn possible_marks(tape: Tape, spots: [Spot], reach: Int) -> Interval? {
  spec is_sane = tape.is_sane() and are_sane(spots)

  require not spots.is_empty()

  claim if is_sane and result is some(found) { found.is_finite() }
  claim every line: Line, points: List<Point> {
    if is_sane and tape.has(line) and could_be(spots, points) and result is some(found) {
      shows_its_end(line, points, reach) and every mark: F64 {
        if is_mark(mark, line, points) { found.has(mark) }
      }
    }
  }

  var marks = tape.mark(spots[0].ray, spots[0].depths)
  for i in 1..spots.size {
    invariant if is_sane { marks.is_finite() }
    invariant every line: Line, points: List<Point> {
      if is_sane and tape.has(line) and could_be(spots, points) {
        every j in 0..i { is_allowed_for(line, points, j, marks, reach) }
      }
    }

    (last, sight) = (spots[i - 1], tape.sight(spots[i]))
    if sight.kinds.in_front and may_be_apart(last, tape.part_in_front(spots[i]), reach) {
      return none
    }

    if not sight.kinds.is_surely_solid() {
      marks = marks.hull(tape.mark(spots[i].ray, last.depths))
    }

    if sight.kinds.behind {
      marks = marks.hull(try tape.carried_mark(spots[i].ray, tape.setback(last)))
    }

    if not sight.kinds.solid { return marks }
    marks = marks.hull(sight.mark)
  }

  none
}
