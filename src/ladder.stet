// The depths that a plane is stored against. They're further apart where the tolerance is wider, so
// that no bits are spent on precision that the sensor didn't have.
//
// The first rung is at 1 mm. A rung's step is the tolerance at its depth, or 1 mm if that's zero,
// and the next rung is one step further, as long as that's within 65,535 mm.

must not panic

import ./tolerance { Tolerance, grows_with_distance }

pub type Depth = Int where 1 <= it <= 65_535
pub type RungIndex = Int where 0 <= it < 65_535

pub data Rung { depth: u16, step: u16 } where depth >= 1 and step >= 1

pub type Ladder { pub readonly rungs: List<Rung> } where 1 <= rungs.size <= 65_535

// Whether the rungs are as described above.
pub spec fn Ladder.is_for(self, tolerance: Tolerance) -> Bool {
  opaque
  climbs_to(@rungs) > 65_535 and are_spaced(@rungs, tolerance)
}

spec fn climbs_to(rungs: [Rung]) -> Int {
  if rungs.last() is some(top) { Int(top.depth) + top.step } else { 1 }
}

spec fn are_spaced(rungs: [Rung], tolerance: Tolerance) -> Bool {
  every i, rung in rungs {
    rung.step == max(tolerance.at(rung.depth), 1) and rung.depth == climbs_to(rungs[..i])
  }
}

pub fn Ladder.new(tolerance: Tolerance) -> Ladder {
  claim result.is_for(tolerance)

  var rungs = List<Rung>(), depth: Depth = 1
  loop {
    invariant climbs_to(rungs) == depth and are_spaced(rungs, tolerance)
    decreases 65_535 - depth

    step = max(tolerance.at(u16(depth)), 1)
    rungs.push(Rung { depth: u16(depth), step })
    if depth + step > 65_535 { return Ladder { rungs } }
    depth += step
  }
}

// Returns the last rung that isn't beyond the depth.
pub fn Ladder.index_below(self, depth: Depth) -> RungIndex {
  claim result < @rungs.size
  claim result == 0 or @rungs[result].depth <= depth
  claim result + 1 == @rungs.size or depth < @rungs[result + 1].depth

  @rungs[1..].partition_point(rung => rung.depth <= depth)
}

// Returns the rung that's nearest to the depth, or the lower of two that are equally near.
pub fn Ladder.index_near(self, depth: Depth) -> RungIndex {
  claim result < @rungs.size
  claim every tolerance: Tolerance {
    if @is_for(tolerance) { tolerance.accepts(u16(depth), @rungs[result].depth) }
  } by {
    below = @index_below(depth)
    grows_with_distance(tolerance, @rungs[below].depth, u16(depth))
  }

  below = @index_below(depth)
  rung = @rungs[below]
  if below + 1 < @rungs.size and 2 * (depth - rung.depth) > rung.step { below + 1 } else { below }
}
