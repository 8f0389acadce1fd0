// The line in the room through what two taps show, and where a reading is compared to it.
//
// A file only bounds each depth, so a Tape stands for every line that some depths of the taps
// allow, and its answers hold for all of them. With exact depths, every interval here is one
// number.

import ./frame { Depths, Frame, Ray, Spot }
import ./interval { Interval }

// Floats may put a reading that's just at the reach this many millimeters further.
const rounding = 1e-9

// A unit vector in the frame's plane.
data Direction { x: Interval, y: Interval }

pub type Tape {
  pub readonly first: Depths,
  pub readonly second: Depths,
  stretch: F64,
  along: Direction,
  away: Direction,  // At right angles to the tape, and away from the camera.
  squared_reach: F64,
}

pub fn Tape.new(frame: Frame, first: Depths, second: Depths, reach: Int) -> Tape {
  slope = Interval {
    low: slope_of(frame, first.furthest, second.nearest),
    high: slope_of(frame, first.nearest, second.furthest),
  }

  sine = Interval { low: sine_of(slope.low), high: sine_of(slope.high) }
  cosine = Interval { low: cosine_of(slope.squared().high), high: cosine_of(slope.squared().low) }
  Tape {
    first,
    second,
    stretch: frame.stretch,
    along: Direction { x: sine, y: cosine },
    away: Direction { x: cosine, y: sine.negated() },
    squared_reach: square_of_reach(reach),
  }
}

fn slope_of(frame: Frame, first: u16, second: u16) -> F64 {
  frame.slope + frame.slope_per_share * (1.0 - F64(first) / F64(second))
}

fn cosine_of(squared_slope: F64) -> F64 { 1.0 / (1.0 + squared_slope).sqrt() }

// Unlike `slope * cosine`, each step of this moves one way as the slope grows, even in floats.
fn sine_of(slope: F64) -> F64 {
  if slope.abs() < 1e-20 { return 0.0 }
  size = cosine_of(1.0 / (slope * slope))
  if slope < 0.0 { -size } else { size }
}

fn square_of_reach(reach: Int) -> F64 { (F64(reach) + rounding) * (F64(reach) + rounding) }

// Returns the nearest place on the tape to a point, in millimeters from the first tap.
pub fn Tape.mark(self, ray: Ray, depth: Interval) -> Interval { @measure(@along, ray, depth) }

// Returns how far a point is from the first tap, in one direction. It's split into the way between
// the two rays at that tap's depth, and the rest of the way along the point's own ray. That keeps
// the distance from the camera, which is large, from being multiplied by an uncertain direction.
fn Tape.measure(self, direction: Direction, ray: Ray, depth: Interval) -> Interval {
  sideways = direction.y.scaled(ray.y)
  between_rays = direction.x.scaled(ray.x - @stretch).plus(sideways).times(@first.interval())
  along_ray = direction.x.scaled(ray.x).plus(sideways).times(depth.minus(@first.interval()))
  between_rays.plus(along_ray)
}

// What a reading could be. With exact depths, just one of these is true.
pub data Kinds { solid: Bool, in_front: Bool, behind: Bool }

pub fn Kinds.is_surely_solid(self) -> Bool { not @in_front and not @behind }

pub fn Tape.kinds(self, spot: Spot) -> Kinds {
  depth = spot.depths.interval()
  away = @measure(@away, spot.ray, depth)

  // A track's pixel can be half a pixel off the plane.
  aside = depth.scaled(spot.ray.z).squared()
  Kinds {
    solid: away.squared().low + aside.low <= @squared_reach,
    in_front: away.low < 0.0 and away.low * away.low + aside.high > @squared_reach,
    behind: away.high >= 0.0 and away.high * away.high + aside.high > @squared_reach,
  }
}

// Returns a spot without those of its furthest depths that can't be in front.
pub fn Tape.part_in_front(self, spot: Spot) -> Spot {
  var kept = spot.depths
  for power in reverse 0..16 {
    count = 1 << power
    if count > kept.spread() { continue }
    far = Depths { ..kept, nearest: u16(kept.furthest - count + 1) }
    if not @kinds(Spot { ..spot, depths: far }).in_front {
      kept = Depths { ..kept, furthest: far.nearest - 1 }
    }
  }

  Spot { ..spot, depths: kept }
}

// Whether two readings could be further than the reach from each other. The way between them is
// split along the second's ray and across it, since the leeways hardly change the part across.
// Both parts, and the reach, are multiplied by that ray's length.
pub fn may_be_apart(first: Spot, second: Spot, reach: Int) -> Bool {
  (a, b) = (first.depths.interval(), second.depths.interval())
  squared_ray = second.ray.dot(second.ray)
  along = b.scaled(squared_ray).minus(a.scaled(first.ray.dot(second.ray)))
  across = a.scaled(first.ray.cross(second.ray).length())
  along.squared().plus(across.squared()).high > square_of_reach(reach) * squared_ray
}

// A reading as one Tape sees it.
pub data Sight { ray: Ray, depth: Interval, kinds: Kinds, mark: Interval }

pub fn Tape.sight(self, spot: Spot) -> Sight {
  depth = spot.depths.interval()
  Sight { ray: spot.ray, depth, kinds: @kinds(spot), mark: @mark(spot.ray, depth) }
}
