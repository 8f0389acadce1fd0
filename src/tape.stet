// The line in the room through what two taps show, and where a reading is compared to it.
//
// A file only bounds each depth, so a Tape stands for every line that some depths of the taps
// allow, and its answers hold for all of them. With exact depths, every interval here is one
// number.

part proofs/tape

import ./camera { Ray }
import ./frame { Depths, Frame, Point, Spot, is_sane_ray }
import ./interval { Interval }

// Floats may put a reading that's just at the reach this many millimeters further.
const rounding = 1e-9

// Floats may make a ray that's parallel to the tape seem to close on it, by less than this for each
// millimeter of depth.
const slowest_approach = 1e-12

// A unit vector in the frame's plane.
data Direction { x: Interval, y: Interval }

fn Direction.dot(self, x: F64, y: F64) -> Interval { @x.scaled(x).plus(@y.scaled(y)) }

pub type Tape {
  pub readonly first: Depths,
  pub readonly second: Depths,
  stretch: F64,
  along: Direction,
  away: Direction,  // At right angles to the tape, and away from the camera.
  squared_reach: F64,
}

// The tape for one depth of each tap. Its methods are the plain formulas that a Tape bounds.
pub spec data Line { first: u16, stretch: F64, sine: F64, cosine: F64, squared_reach: F64 }

pub spec fn line_through(frame: Frame, first: u16, second: u16, reach: Int) -> Line {
  opaque
  slope = slope_of(frame, first, second)
  Line {
    first,
    stretch: frame.stretch,
    sine: sine_of(slope),
    cosine: cosine_of(slope * slope),
    squared_reach: square_of_reach(reach),
  }
}

spec fn Line.measure(self, x: F64, y: F64, ray: Ray, depth: u16) -> F64 {
  (x * (ray.x - @stretch) + y * ray.y) * F64(@first)
    + (x * ray.x + y * ray.y) * (F64(depth) - F64(@first))
}

pub spec fn Line.mark(self, ray: Ray, depth: u16) -> F64 {
  opaque
  @measure(@sine, @cosine, ray, depth)
}

pub spec fn Line.own_mark(self, point: Point) -> F64 { @mark(point.ray, point.depth) }

spec fn Line.away(self, point: Point) -> F64 { @measure(@cosine, -@sine, point.ray, point.depth) }

pub spec fn Line.is_solid(self, point: Point) -> Bool {
  opaque
  (away, aside) = (@away(point), F64(point.depth) * point.ray.z)
  away * away + aside * aside <= @squared_reach
}

pub spec fn Line.is_in_front(self, point: Point) -> Bool {
  not @is_solid(point) and @is_nearer(point)
}

spec fn Line.is_nearer(self, point: Point) -> Bool {
  opaque
  @away(point) < 0.0
}

pub spec fn Line.setback(self, point: Point) -> F64 {
  opaque
  max(@away(point), 0.0)
}

spec fn Line.approach(self, ray: Ray) -> F64 { @cosine * ray.x + -@sine * ray.y }

pub spec fn Line.is_met_by(self, ray: Ray) -> Bool {
  opaque
  @approach(ray) > 0.0
}

pub spec fn Line.carried_mark(self, ray: Ray, point: Point) -> F64 {
  opaque
  (F64(@first) * (@stretch * ray.y) + (@sine * ray.x + @cosine * ray.y) * @setback(point))
    / @approach(ray)
}

pub spec fn are_apart(first: Point, second: Point, reach: Int) -> Bool {
  opaque
  (a, b, squared_ray) = (F64(first.depth), F64(second.depth), second.ray.dot(second.ray))
  along = b * squared_ray - a * first.ray.dot(second.ray)
  across = a * first.ray.cross(second.ray).length()
  along * along + across * across > square_of_reach(reach) * squared_ray
}

pub spec fn Tape.is_sane(self) -> Bool {
  opaque
  0.0 <= @stretch <= 1e12 and @along.is_sane() and @away.is_sane()
}

pub spec fn Tape.has(self, line: Line) -> Bool {
  opaque
  @is_sane()
    and @first.has(line.first)
    and identical(@stretch, line.stretch)
    and @along.has(line.sine, line.cosine)
    and @away.has(line.cosine, -line.sine)
    and @squared_reach == line.squared_reach
}

pub fn Tape.new(frame: Frame, first: Depths, second: Depths, reach: Int) -> Tape {
  claim result.first == first and result.second == second
  claim if frame.is_sane() { result.is_sane() } by { new_is_sane(frame, first, second) }
  claim every a: u16, b: u16 {
    if frame.is_sane() and first.has(a) and second.has(b) {
      result.has(line_through(frame, a, b, reach))
    }
  } by {
    new_holds(frame, first, a, second, b)
    reach_is_sane(reach)
  }

  along = direction_of(frame, first, second)
  Tape {
    first,
    second,
    stretch: frame.stretch,
    along,
    away: Direction { x: along.y, y: along.x.negated() },
    squared_reach: square_of_reach(reach),
  }
}

fn direction_of(frame: Frame, first: Depths, second: Depths) -> Direction {
  slope = Interval {
    low: slope_of(frame, first.furthest, second.nearest),
    high: slope_of(frame, first.nearest, second.furthest),
  }

  Direction {
    x: Interval { low: sine_of(slope.low), high: sine_of(slope.high) },
    y: Interval { low: cosine_of(slope.squared().high), high: cosine_of(slope.squared().low) },
  }
}

fn slope_of(frame: Frame, first: u16, second: u16) -> F64 {
  frame.slope + frame.slope_per_share * (1.0 - F64(first) / F64(second))
}

fn cosine_of(squared_slope: F64) -> F64 { 1.0 / (1.0 + squared_slope).sqrt() }

// Unlike `slope * cosine`, each step of this moves one way as the slope grows, even in floats.
fn sine_of(slope: F64) -> F64 {
  if slope.abs() < 1e-20 { return 0.0 }
  size = cosine_of(1.0 / (slope * slope))
  if slope < 0.0 { -size } else { size }
}

fn square_of_reach(reach: Int) -> F64 { (F64(reach) + rounding) * (F64(reach) + rounding) }

// Returns the nearest place on the tape to a point, in millimeters from the first tap.
pub fn Tape.mark(self, ray: Ray, depths: Depths) -> Interval {
  claim if @is_sane() and is_sane_ray(ray) { result.is_finite() } by {
    measure_is_sane(self, @along, ray, depths)
  }

  claim every line: Line, depth: u16 {
    if @has(line) and is_sane_ray(ray) and depths.has(depth) { result.has(line.mark(ray, depth)) }
  } by {
    measure_holds(self, line, @along, line.sine, line.cosine, ray, depths, depth)
  }

  @measure(@along, ray, depths)
}

// Returns how far a point is from the first tap, in one direction. It's split into the way between
// the two rays at that tap's depth, and the rest of the way along the point's own ray. That keeps
// the distance from the camera, which is large, from being multiplied by an uncertain direction.
fn Tape.measure(self, direction: Direction, ray: Ray, depths: Depths) -> Interval {
  sideways = direction.y.scaled(ray.y)
  between_rays = direction.x.scaled(ray.x - @stretch).plus(sideways).times(@first.interval())
  along_ray =
    direction.x.scaled(ray.x).plus(sideways).times(depths.interval().minus(@first.interval()))
  between_rays.plus(along_ray)
}

// Returns how far a reading is beyond the plane that divides the tape's two sides. That's 0 for one
// on the camera's side.
pub fn Tape.setback(self, spot: Spot) -> Interval {
  claim if @is_sane() and is_sane_ray(spot.ray) { is_sane_setback(result) } by {
    measure_is_sane(self, @away, spot.ray, spot.depths)
  }

  claim every line: Line, point: Point {
    if @has(line) and is_sane_ray(spot.ray) and spot.has(point) { result.has(line.setback(point)) }
  } by {
    measure_holds(self, line, @away, line.cosine, -line.sine, spot.ray, spot.depths, point.depth)
  }

  away = @measure(@away, spot.ray, spot.depths)
  Interval { low: max(away.low, 0.0), high: max(away.high, 0.0) }
}

pub spec fn is_sane_setback(setback: Interval) -> Bool { setback.is_within(1e22) }

// Carries a reading to another pixel: returns the mark of the point on that pixel's ray that's just
// `setback` beyond the dividing plane, or none if the ray may never get there.
pub fn Tape.carried_mark(self, ray: Ray, setback: Interval) -> Interval? {
  spec is_sane = @is_sane() and is_sane_ray(ray) and is_sane_setback(setback)

  claim if is_sane and result is some(mark) { mark.is_finite() } by {
    carrying_is_sane(self, ray, setback)
  }

  claim every line: Line, point: Point {
    if is_sane and @has(line) and setback.has(line.setback(point)) and result is some(mark) {
      line.is_met_by(ray) and mark.has(line.carried_mark(ray, point))
    }
  } by {
    carrying_holds(self, line, ray, setback, point)
  }

  approach = @away.dot(ray.x, ray.y)
  if approach.low < slowest_approach { return none }

  // Once they're divided, the first is where the ray crosses the tape, by the law of sines. The
  // second is how much further along the tape it gets while it goes back.
  to_the_plane = @first.interval().scaled(@stretch * ray.y)
  beyond_it = @along.dot(ray.x, ray.y).times(setback)
  to_the_plane.plus(beyond_it).over(approach)
}

// What a reading could be. With exact depths, just one of these is true.
pub data Kinds { solid: Bool, in_front: Bool, behind: Bool }

pub fn Kinds.is_surely_solid(self) -> Bool { not @in_front and not @behind }

pub spec fn Kinds.allow(self, line: Line, point: Point) -> Bool {
  if line.is_solid(point) { @solid } else if line.is_in_front(point) { @in_front } else { @behind }
}

pub fn Tape.kinds(self, spot: Spot) -> Kinds {
  claim every line: Line, point: Point {
    if @has(line) and is_sane_ray(spot.ray) and spot.has(point) { result.allow(line, point) }
  } by {
    kinds_hold(self, line, spot, point)
  }

  away = @measure(@away, spot.ray, spot.depths)

  // A track's pixel can be half a pixel off the plane.
  aside = spot.depths.interval().scaled(spot.ray.z).squared()
  Kinds {
    solid: away.squared().low + aside.low <= @squared_reach,
    in_front: away.low < 0.0 and away.low * away.low + aside.high > @squared_reach,
    behind: away.high >= 0.0 and away.high * away.high + aside.high > @squared_reach,
  }
}

// Returns a spot without those of its furthest depths that can't be in front.
pub fn Tape.part_in_front(self, spot: Spot) -> Spot {
  claim identical(result.ray, spot.ray)
  claim every line: Line, point: Point {
    if @has(line) and is_sane_ray(spot.ray) and spot.has(point) and line.is_in_front(point) {
      result.has(point)
    }
  }

  var kept = spot.depths
  for power in reverse 0..16 {
    count = 1 << power
    if count > kept.spread() { continue }
    far = Depths { ..kept, nearest: u16(kept.furthest - count + 1) }
    if not @kinds(Spot { ..spot, depths: far }).in_front {
      kept = Depths { ..kept, furthest: far.nearest - 1 }
    }
  }

  Spot { ..spot, depths: kept }
}

// Whether two readings could be further than the reach from each other. The way between them is
// split along the second's ray and across it, since the leeways hardly change the part across.
// Both parts, and the reach, are multiplied by that ray's length.
pub fn may_be_apart(first: Spot, second: Spot, reach: Int) -> Bool {
  claim every start: Point, end: Point {
    if is_sane_ray(first.ray)
        and is_sane_ray(second.ray)
        and first.has(start)
        and second.has(end)
        and are_apart(start, end, reach) {
      result
    }
  } by {
    apart_holds(first, start, second, end)
  }

  (a, b) = (first.depths.interval(), second.depths.interval())
  squared_ray = second.ray.dot(second.ray)
  along = b.scaled(squared_ray).minus(a.scaled(first.ray.dot(second.ray)))
  across = a.scaled(first.ray.cross(second.ray).length())
  along.squared().plus(across.squared()).high > square_of_reach(reach) * squared_ray
}

// A reading as one Tape sees it.
pub data Sight { spot: Spot, kinds: Kinds, mark: Interval, setback: Interval }

pub spec fn Sight.is_sane(self) -> Bool {
  is_sane_ray(@spot.ray) and @mark.is_finite() and is_sane_setback(@setback)
}

pub spec fn Sight.allows(self, line: Line, point: Point) -> Bool {
  @spot.has(point)
    and @kinds.allow(line, point)
    and @mark.has(line.own_mark(point))
    and @setback.has(line.setback(point))
}

pub fn Tape.sight(self, spot: Spot) -> Sight {
  claim identical(result.spot, spot)
  claim if @is_sane() and is_sane_ray(spot.ray) { result.is_sane() }
  claim every line: Line, point: Point {
    if @has(line) and is_sane_ray(spot.ray) and spot.has(point) { result.allows(line, point) }
  }

  Sight { spot, kinds: @kinds(spot), mark: @mark(spot.ray, spot.depths), setback: @setback(spot) }
}
