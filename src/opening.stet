// Measures the gap between two taps, such as a doorway.

import ./frame { Depths, Frame, Spot }
import ./gaps { Obstacle, longest_gap }
import ./interval { Interval }
import ./range { Range, measured_range }
import ./search { Taps }
import ./tape { Sight, Tape }

// The spots are the track's readings from one tap to the other, including both.
pub fn measure(frame: Frame, spots: [Spot], reach: Int) -> Range {
  require spots.size >= 2

  taps = Taps { frame, first: spots[0].depths, second: spots[spots.size - 1].depths, reach }
  least = taps.lower_bound(tape => longest_uncovered(tape, spots.map(spot => tape.sight(spot))))
  most = taps.upper_bound(tape => longest_unmarked(spots.map(spot => tape.sight(spot))))
  measured_range(least, most)
}

// Only a reading that's surely solid narrows the opening, and then by as little as it could.
fn longest_unmarked(sights: [Sight]) -> F64 {
  require sights.size >= 2

  marks = sights
    .filter(sight => sight.kinds.is_surely_solid())
    .map(sight => Obstacle { begins: sight.mark.high, ends: sight.mark.low })
  longest_gap(marks, sights[0].mark.low, sights[sights.size - 1].mark.high)
}

// Any reading that could be solid narrows the opening, by as much as it could.
fn longest_uncovered(tape: Tape, sights: [Sight]) -> F64 {
  require sights.size >= 2

  covers = covers_onward(tape, sights) + covers_onward(tape, sights.reversed())
  longest_gap(covers, sights[0].mark.high, sights[sights.size - 1].mark.low)
}

// Readings that could be solid, with nothing after them so far that's surely solid or behind.
data Waiting { marks: Interval, depths: Depths }

// Lists what solid readings could cover, from their own marks to the next pixel that's solid or
// behind. Where that pixel is in doubt, the readings that are waiting for it share one cover.
fn covers_onward(tape: Tape, sights: [Sight]) -> List<Obstacle> {
  var covers = List<Obstacle>(), waiting: Waiting? = none
  for sight in sights {
    if waiting is some(earlier) and (sight.kinds.solid or sight.kinds.behind) {
      cover = earlier.marks.hull(tape.mark(sight.spot.ray, earlier.depths))
      covers.push(Obstacle { begins: cover.low, ends: cover.high })
    }

    if not sight.kinds.in_front { waiting = none }
    if sight.kinds.solid { waiting = joined(waiting, sight) }
  }

  covers
}

fn joined(waiting: Waiting?, sight: Sight) -> Waiting {
  earlier = waiting else return Waiting { marks: sight.mark, depths: sight.spot.depths }
  Waiting { marks: earlier.marks.hull(sight.mark), depths: earlier.depths.hull(sight.spot.depths) }
}
