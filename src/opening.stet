// Measures the gap between two taps, such as a doorway.

part proofs/opening

import ./frame { Depths, Frame, Point, Spot, are_sane, could_be }
import ./gaps { Obstacle, are_finite, is_clear, longest_gap }
import ./interval { Interval }
import ./range { Range, measured_range }
import ./bounds { Taps }
import ./tape { Line, Sight, Tape, is_sane_setback, line_through }

// Whether a range contains the one for these exact readings, which run from one tap to the other.
pub spec fn is_contained(points: [Point], frame: Frame, reach: Int, range: Range) -> Bool {
  opaque
  if points.size < 2 { return false }
  line = line_through(frame, points[0].depth, points[points.size - 1].depth, reach)
  is_long_enough = every gap: Interval {
    if is_unmarked(gap, line, points) { range.reaches(gap.length()) }
  }

  is_short_enough = range.starts_by(0.0) or any gap: Interval {
    is_uncovered(gap, line, points) and range.starts_by(gap.length())
  }

  is_long_enough and is_short_enough
}

spec fn is_between_taps(gap: Interval, line: Line, points: [Point]) -> Bool {
  points.size >= 2
    and gap.is_between(line.own_mark(points[0]), line.own_mark(points[points.size - 1]))
}

spec fn is_unmarked(gap: Interval, line: Line, points: [Point]) -> Bool {
  is_between_taps(gap, line, points) and every point in points { is_clear_of(gap, line, point) }
}

spec fn is_clear_of(gap: Interval, line: Line, point: Point) -> Bool {
  not line.is_solid(point) or gap.high <= line.own_mark(point) or line.own_mark(point) <= gap.low
}

spec fn is_uncovered(gap: Interval, line: Line, points: [Point]) -> Bool {
  is_unmarked(gap, line, points)
    and is_uncovered_onward(gap, line, points)
    and is_uncovered_onward(gap, line, points.reversed())
}

spec fn is_uncovered_onward(gap: Interval, line: Line, points: [Point]) -> Bool {
  every j in 0..points.size, i in 0..j { is_clear_of_pair(gap, line, points, i, j) }
}

// If `j` is the next pixel after solid reading `i` that isn't in front, the reading can be carried
// there, and the gap is on one side of all three marks that they make.
spec fn is_clear_of_pair(gap: Interval, line: Line, points: [Point], i: Int, j: Int) -> Bool {
  if j >= points.size or not is_waiting(line, points, i, j) or line.is_in_front(points[j]) {
    return true
  }

  (own, edge) = (line.own_mark(points[i]), line.mark(points[j].ray, points[i].depth))
  carried = line.carried_mark(points[j].ray, points[i])
  line.is_met_by(points[j].ray)
    and ((gap.high <= own and gap.high <= edge and gap.high <= carried)
      or (own <= gap.low and edge <= gap.low and carried <= gap.low))
}

// Whether reading `i` is solid, and all those after it and before `j` are in front.
spec fn is_waiting(line: Line, points: [Point], i: Int, j: Int) -> Bool {
  0 <= i < j <= points.size
    and line.is_solid(points[i])
    and every k in i + 1..j { line.is_in_front(points[k]) }
}

// The spots are the track's readings from one tap to the other, including both.
pub fn measure(frame: Frame, spots: [Spot], reach: Int) -> Range {
  require spots.size >= 2
  claim every points: List<Point> {
    if frame.is_sane() and are_sane(spots) and could_be(spots, points) {
      is_contained(points, frame, reach, result)
    }
  }

  taps = Taps { frame, first: spots[0].depths, second: spots[spots.size - 1].depths, reach }
  least = taps.lower_bound(tape => longest_uncovered(tape, spots))
  most = taps.upper_bound(tape => longest_unmarked(tape, spots))
  measured_range(least, most)
}

// Only a reading that's surely solid narrows the opening, and then by as little as it could.
fn longest_unmarked(tape: Tape, spots: [Spot]) -> F64 {
  require spots.size >= 2
  claim if tape.is_sane() and are_sane(spots) { result >= 0.0 }
  claim every line: Line, points: List<Point>, gap: Interval {
    if tape.has(line)
        and are_sane(spots)
        and could_be(spots, points)
        and is_unmarked(gap, line, points) {
      gap.length() <= result
    }
  }

  sights = sights_of(tape, spots)
  marks = sights
    .filter(sight => sight.kinds.is_surely_solid())
    .map(sight => Obstacle { begins: sight.mark.high, ends: sight.mark.low })
  prove if tape.is_sane() and are_sane(spots) { are_finite(marks) }
  longest_gap(marks, sights[0].mark.low, sights[sights.size - 1].mark.high)
}

// Any reading that could be solid narrows the opening, by as much as it could.
fn longest_uncovered(tape: Tape, spots: [Spot]) -> F64 {
  require spots.size >= 2
  claim if tape.is_sane() and are_sane(spots) { result >= 0.0 }
  claim every line: Line, points: List<Point> {
    if tape.has(line) and are_sane(spots) and could_be(spots, points) and result > 0.0 {
      any gap: Interval { is_uncovered(gap, line, points) and result <= gap.length() }
    }
  }

  sights = sights_of(tape, spots)
  onward = covers_onward(tape, sights) else return 0.0
  back = covers_onward(tape, sights.reversed()) else return 0.0
  prove if tape.is_sane() and are_sane(spots) { are_finite(onward + back) }
  longest_gap(onward + back, sights[0].mark.high, sights[sights.size - 1].mark.low)
}

fn sights_of(tape: Tape, spots: [Spot]) -> List<Sight> {
  claim result.size == spots.size
  claim if tape.is_sane() and are_sane(spots) { are_sane_sights(result) }
  claim every line: Line, points: List<Point> {
    if tape.has(line) and are_sane(spots) and could_be(spots, points) {
      allow(result, line, points)
    }
  }

  spots.map(spot => tape.sight(spot))
}

// Readings that could be solid, with nothing after them so far that's surely solid or behind.
data Waiting { marks: Interval, depths: Depths, setbacks: Interval }

// Lists what solid readings could cover, from their own marks to the next pixel that's solid or
// behind. Where that pixel is in doubt, the readings that are waiting for it share one cover.
// Returns none if a reading may have no place to be carried to.
fn covers_onward(tape: Tape, sights: [Sight]) -> List<Obstacle>? {
  spec is_sane = tape.is_sane() and are_sane_sights(sights)

  claim if is_sane and result is some(found) { are_finite(found) }
  claim every line: Line, points: List<Point>, gap: Interval {
    if is_sane
        and tape.has(line)
        and allow(sights, line, points)
        and result is some(found)
        and is_clear(gap, found) {
      is_uncovered_onward(gap, line, points)
        and every point in points { is_clear_of(gap, line, point) }
    }
  }

  var covers = List<Obstacle>(), waiting: Waiting? = none
  for at, sight in sights {
    invariant if is_sane {
      are_finite(covers)
        and if waiting is some(earlier) {
          earlier.marks.is_finite() and is_sane_setback(earlier.setbacks)
        }
    }

    invariant every line: Line, points: List<Point>, i: Int {
      if is_sane and allow(sights, line, points) and is_waiting(line, points, i, at) {
        waiting is some(earlier)
          and earlier.marks.has(line.own_mark(points[i]))
          and earlier.depths.has(points[i].depth)
          and earlier.setbacks.has(line.setback(points[i]))
      }
    }

    invariant every line: Line, points: List<Point>, gap: Interval {
      if is_sane and tape.has(line) and allow(sights, line, points) and is_clear(gap, covers) {
        every j in 0..at, i in 0..j { is_clear_of_pair(gap, line, points, i, j) }
      }
    }

    invariant every line: Line, points: List<Point>, gap: Interval {
      if is_sane and tape.has(line) and allow(sights, line, points) and is_clear(gap, covers) {
        every i in 0..at {
          is_clear_of(gap, line, points[i]) or is_waiting(line, points, i, at)
        }
      }
    }

    if waiting is some(earlier) and (sight.kinds.solid or sight.kinds.behind) {
      carried = try tape.carried_mark(sight.spot.ray, earlier.setbacks)
      cover = earlier.marks.hull(tape.mark(sight.spot.ray, earlier.depths)).hull(carried)
      covers.push(Obstacle { begins: cover.low, ends: cover.high })
    }

    if not sight.kinds.in_front { waiting = none }
    if sight.kinds.solid { waiting = waiting_with(waiting, sight) }
  }

  // Readings with no such pixel after them still cover their own marks.
  if waiting is some(last) {
    covers.push(Obstacle { begins: last.marks.low, ends: last.marks.high })
  }

  covers
}

// Adds a reading to those that are waiting, if any are.
fn waiting_with(waiting: Waiting?, sight: Sight) -> Waiting {
  earlier = waiting
    else return Waiting { marks: sight.mark, depths: sight.spot.depths, setbacks: sight.setback }
  Waiting {
    marks: earlier.marks.hull(sight.mark),
    depths: earlier.depths.hull(sight.spot.depths),
    setbacks: earlier.setbacks.hull(sight.setback),
  }
}
