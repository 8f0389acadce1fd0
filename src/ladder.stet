// The depths that a plane is stored against. They're further apart where the tolerance is wider, so
// that no bits are spent on precision that the sensor didn't have.
//
// The first rung is at 1 mm. A rung's step is the tolerance at its depth, or 1 mm if that's zero,
// and the next rung is one step further, as long as that's within 65,535 mm.

must not panic

import ./tolerance { Tolerance }

pub type Depth = Int where 1 <= it <= 65_535
pub type RungIndex = Int where 0 <= it < 65_535

pub data Rung { depth: u16, step: u16 } where depth >= 1 and step >= 1

pub type Ladder { pub readonly rungs: List<Rung> } where 1 <= rungs.size <= 65_535

pub fn Ladder.new(tolerance: Tolerance) -> Ladder {
  var rungs = List<Rung>(), depth: Depth = 1
  loop {
    decreases 65_535 - depth

    step = max(tolerance.at(u16(depth)), 1)
    rungs.push(Rung { depth: u16(depth), step })
    if depth + step > 65_535 { return Ladder { rungs } }
    depth += step
  }
}

// Returns the last rung that isn't beyond the depth.
pub fn Ladder.index_below(self, depth: Depth) -> RungIndex {
  claim result < @rungs.size

  @rungs[1..].partition_point(rung => rung.depth <= depth)
}
