// Measures something that two taps are on, such as a sofa.
//
// It's followed outward from each tap. The *stop* is the first reading on the way that isn't solid,
// and the tap and the readings before the stop are *passed*. The most spans all of their marks,
// and the stop's. The least spans only the marks of those that are passed before the first missing
// pixel, since the thing may have ended there, and what's solid beyond it may be a neighbor.

part proofs/thing

import ./frame { Depths, Frame, Point, Spot, are_sane, could_be }
import ./interval { Interval }
import ./range { Range, measured_range }
import ./bounds { Taps }
import ./tape { Line, Tape, are_apart, line_through, may_be_apart }

// A tap, and then the track's readings outward from it to the picture's border. A missing pixel has
// no spot, so `unbroken_count` says how many come before the first one.
pub data Run { spots: List<Spot>, unbroken_count: Int } where 1 <= unbroken_count <= spots.size

// A Run as it was in the original picture.
pub spec data OriginalRun { points: List<Point>, unbroken_count: Int }

pub spec fn Run.has(self, original: OriginalRun) -> Bool {
  could_be(@spots, original.points) and @unbroken_count == original.unbroken_count
}

// Returns the readings before the first missing pixel.
fn Run.unbroken(self) -> [Spot] {
  claim if are_sane(@spots) { are_sane(result) }
  claim every original: OriginalRun {
    if @has(original) { could_be(result, original.unbroken()) }
  }

  @spots[..@unbroken_count]
}

spec fn OriginalRun.unbroken(self) -> List<Point> {
  opaque

  require 1 <= @unbroken_count <= @points.size
  claim result.size >= 1 and result[0].depth == @points[0].depth

  @points[..@unbroken_count]
}

// Whether a range contains the one for these exact readings.
pub spec fn is_contained(
  first: OriginalRun,
  second: OriginalRun,
  frame: Frame,
  reach: Int,
  range: Range,
) -> Bool {
  opaque
  (a, b) = (first.points, second.points)
  if not (1 <= first.unbroken_count <= a.size and 1 <= second.unbroken_count <= b.size) {
    return false
  }

  line = line_through(frame, a[0].depth, b[0].depth, reach)
  is_short_enough = range.starts_by(0.0) or any span: Interval {
    is_passed_span(span, line, first.unbroken(), second.unbroken())
      and range.starts_by(span.length())
  }

  is_long_enough = every span: Interval {
    if is_marked_span(span, line, a, b) { range.reaches(span.length()) }
  }

  is_short_enough
    and is_long_enough
    and (range.most is none or (shows_its_end(line, a, reach) and shows_its_end(line, b, reach)))
}

// Whether each end of a span is the mark of a reading that's passed.
spec fn is_passed_span(span: Interval, line: Line, first: [Point], second: [Point]) -> Bool {
  (is_passed_mark(span.low, line, first) or is_passed_mark(span.low, line, second))
    and (is_passed_mark(span.high, line, first) or is_passed_mark(span.high, line, second))
}

// The same, but an end may also be one of a stop's marks.
spec fn is_marked_span(span: Interval, line: Line, first: [Point], second: [Point]) -> Bool {
  (is_mark(span.low, line, first) or is_mark(span.low, line, second))
    and (is_mark(span.high, line, first) or is_mark(span.high, line, second))
}

// Whether this is the mark of the tap, or of a solid reading before the stop.
spec fn is_passed_mark(mark: F64, line: Line, points: [Point]) -> Bool {
  any i in 0..points.size {
    is_passed(line, points, i) and identical(mark, line.own_mark(points[i]))
  }
}

// Whether this is any of the marks that the most has to span on one side.
spec fn is_mark(mark: F64, line: Line, points: [Point]) -> Bool {
  is_passed_mark(mark, line, points) or any i in 1..points.size {
    is_stop(line, points, i) and is_stop_mark(mark, line, points[i - 1], points[i])
  }
}

// The thing may go on as far as the stop's pixel. So that pixel is marked at the last solid
// reading's depth, and if the stop is behind, that reading is also carried there.
spec fn is_stop_mark(mark: F64, line: Line, last: Point, stop: Point) -> Bool {
  identical(mark, line.mark(stop.ray, last.depth))
    or (not line.is_in_front(stop) and identical(mark, line.carried_mark(stop.ray, last)))
}

// Whether there's a stop, and the end can't be beyond its marks.
spec fn shows_its_end(line: Line, points: [Point], reach: Int) -> Bool {
  not is_passed(line, points, points.size - 1) and every i in 1..points.size {
    if is_stop(line, points, i) { bounds_the_end(line, points[i - 1], points[i], reach) }
  }
}

spec fn bounds_the_end(line: Line, last: Point, stop: Point, reach: Int) -> Bool {
  if line.is_in_front(stop) { not are_apart(last, stop, reach) } else { line.is_met_by(stop.ray) }
}

// Whether reading `i` comes before the stop, if there is one. Reading 0 is the tap.
spec fn is_passed(line: Line, points: [Point], i: Int) -> Bool {
  0 <= i < points.size and every k in 1..i + 1 { line.is_solid(points[k]) }
}

spec fn is_stop(line: Line, points: [Point], i: Int) -> Bool {
  1 <= i < points.size and is_passed(line, points, i - 1) and not line.is_solid(points[i])
}

pub fn measure(frame: Frame, first: Run, second: Run, reach: Int) -> Range {
  claim every a: OriginalRun, b: OriginalRun {
    if frame.is_sane()
        and are_sane(first.spots)
        and are_sane(second.spots)
        and first.has(a)
        and second.has(b) {
      is_contained(a, b, frame, reach, result)
    }
  }

  taps = Taps { frame, first: first.spots[0].depths, second: second.spots[0].depths, reach }
  (first_unbroken, second_unbroken) = (first.unbroken(), second.unbroken())
  least = taps.lower_bound(tape => sure_length(tape, first_unbroken, second_unbroken))
  most = taps.upper_bound(tape => possible_length(tape, first.spots, second.spots, reach))
  measured_range(least, most)
}

// With close taps and wide leeways, the marks could all be at one place.
fn sure_length(tape: Tape, first: [Spot], second: [Spot]) -> F64 {
  spec is_sane = tape.is_sane() and are_sane(first) and are_sane(second)

  require not first.is_empty(), not second.is_empty()

  claim if is_sane { result >= 0.0 }
  claim every line: Line, a: List<Point>, b: List<Point> {
    if is_sane
        and tape.has(line)
        and could_be(first, a)
        and could_be(second, b)
        and tape.first.has(a[0].depth)
        and tape.second.has(b[0].depth)
        and result > 0.0 {
      any span: Interval { is_passed_span(span, line, a, b) and result <= span.length() }
    }
  }

  marks = sure_marks(tape, tape.first, first).hull(sure_marks(tape, tape.second, second))
  proof if is_sane { interval.holds_no_longer(marks) }
  prove every low: F64, high: F64 {
    if is_sane
        and low.is_finite()
        and high.is_finite()
        and low <= marks.low
        and marks.high <= high {
      marks.length() <= Interval { low, high }.length()
    }
  } by {
    interval.holds_no_longer(Interval { low, high })
  }

  max(marks.length(), 0.0)
}

// This is infinite if an end may be out of sight.
fn possible_length(tape: Tape, first: [Spot], second: [Spot], reach: Int) -> F64 {
  spec is_sane = tape.is_sane() and are_sane(first) and are_sane(second)

  require not first.is_empty(), not second.is_empty()

  claim if is_sane { not result.is_nan() }
  claim every line: Line, a: List<Point>, b: List<Point> {
    if is_sane
        and tape.has(line)
        and could_be(first, a)
        and could_be(second, b)
        and result < F64.infinity() {
      shows_its_end(line, a, reach) and shows_its_end(line, b, reach) and every span: Interval {
        if is_marked_span(span, line, a, b) { span.length() <= result }
      }
    }
  }

  one_side = possible_marks(tape, first, reach) else return F64.infinity()
  other_side = possible_marks(tape, second, reach) else return F64.infinity()
  marks = one_side.hull(other_side)
  proof if is_sane { interval.holds_no_longer(marks) }
  marks.length()
}

// Returns how far the marks on one side surely go each way: one is at `low` or before, and one at
// `high` or after. So `low` may be the greater.
fn sure_marks(tape: Tape, tap: Depths, spots: [Spot]) -> Interval {
  spec is_sane = tape.is_sane() and are_sane(spots)

  require not spots.is_empty()

  claim if is_sane { result.is_finite() }
  claim every line: Line, points: List<Point> {
    if is_sane and tape.has(line) and could_be(spots, points) and tap.has(points[0].depth) {
      go_as_far(line, points, result)
    }
  }

  // The tap is on the tape, so it has only the depths that this tape stands for.
  var marks = sure_mark(tape, Spot { ..spots[0], depths: tap })
  for i in 1..spots.size {
    invariant if is_sane { marks.is_finite() }
    invariant every line: Line, points: List<Point> {
      if is_sane and tape.has(line) and could_be(spots, points) and tap.has(points[0].depth) {
        is_passed(line, points, i - 1) and go_as_far(line, points, marks)
      }
    }

    if not tape.kinds(spots[i]).is_surely_solid() { break }
    marks = marks.hull(sure_mark(tape, spots[i]))
  }

  marks
}

fn sure_mark(tape: Tape, spot: Spot) -> Interval {
  mark = tape.mark(spot.ray, spot.depths)
  Interval { low: mark.high, high: mark.low }
}

// Returns where the marks on one side could be, including the stop's, or none if the end may be
// out of sight. It tries each reading that could be the stop.
fn possible_marks(tape: Tape, spots: [Spot], reach: Int) -> Interval? {
  spec is_sane = tape.is_sane() and are_sane(spots)

  require not spots.is_empty()

  claim if is_sane and result is some(found) { found.is_finite() }
  claim every line: Line, points: List<Point> {
    if is_sane and tape.has(line) and could_be(spots, points) and result is some(found) {
      shows_its_end(line, points, reach) and every mark: F64 {
        if is_mark(mark, line, points) { found.has(mark) }
      }
    }
  }

  var marks = tape.mark(spots[0].ray, spots[0].depths)
  for i in 1..spots.size {
    invariant if is_sane { marks.is_finite() }
    invariant every line: Line, points: List<Point> {
      if is_sane and tape.has(line) and could_be(spots, points) {
        every j in 0..i { is_allowed_for(line, points, j, marks, reach) }
      }
    }

    (last, sight) = (spots[i - 1], tape.sight(spots[i]))
    if sight.kinds.in_front and may_be_apart(last, tape.part_in_front(spots[i]), reach) {
      return none
    }

    if not sight.kinds.is_surely_solid() {
      marks = marks.hull(tape.mark(spots[i].ray, last.depths))
    }

    if sight.kinds.behind {
      marks = marks.hull(try tape.carried_mark(spots[i].ray, tape.setback(last)))
    }

    if not sight.kinds.solid { return marks }
    marks = marks.hull(sight.mark)
  }

  none
}
