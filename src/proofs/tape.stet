// Why a Tape's intervals hold what each of its lines gives. Each proof follows a formula, one
// operation at a time.

part of tape

spec fn Direction.is_sane(self) -> Bool {
  -2.0 <= @x.low <= @x.high <= 2.0 and -2.0 <= @y.low <= @y.high <= 2.0
}

spec fn Direction.has(self, x: F64, y: F64) -> Bool { @x.has(x) and @y.has(y) }

proof fn slope_grows(frame: Frame, first: u16, second: u16, new_first: u16, new_second: u16) {
  require frame.is_sane(), 1 <= new_first <= first, 1 <= second <= new_second
  claim -1e56 <= slope_of(frame, first, second) <= slope_of(frame, new_first, new_second) <= 1e56

  (a, b, new_a, new_b) = (F64(first), F64(second), F64(new_first), F64(new_second))
  prove 1.0 <= new_a <= a <= 65_535.0 and 1.0 <= b <= new_b <= 65_535.0
  prove 0.0 <= new_a / new_b <= new_a / b <= a / b <= 70_000.0
  prove -80_000.0 <= 1.0 - a / b <= 1.0 - new_a / new_b <= 2.0
  prove -1e55
    <= frame.slope_per_share * (1.0 - a / b)
    <= frame.slope_per_share * (1.0 - new_a / new_b)
    <= 1e55
}

proof fn cosine_shrinks(small: F64, large: F64) {
  require 0.0 <= small <= large
  claim 0.0 <= cosine_of(large) <= cosine_of(small) <= 1.0

  prove 1.0 <= 1.0 + small <= 1.0 + large
  prove 1.0 <= (1.0 + small).sqrt() <= (1.0 + large).sqrt()
}

proof fn inverse_square_shrinks(small: F64, large: F64) {
  require 1e-20 <= small <= large <= 1e56 or -1e56 <= large <= small <= -1e-20
  claim 0.0 <= 1.0 / (large * large) <= 1.0 / (small * small)

  interval.square_grows(small, large)
  inverse_shrinks(small * small, large * large)
}

proof fn inverse_shrinks(small: F64, large: F64) {
  require 0.0 < small <= large
  claim 0.0 <= 1.0 / large <= 1.0 / small
}

proof fn sine_grows(low: F64, high: F64) {
  require -1e56 <= low <= high <= 1e56
  claim -1.0 <= sine_of(low) <= sine_of(high) <= 1.0

  for_one_slope(low)
  for_one_slope(high)
  if low >= 1e-20 {
    // A steeper slope has a smaller inverse square, on either side of 0.
    inverse_square_shrinks(low, high)
    cosine_shrinks(1.0 / (high * high), 1.0 / (low * low))
  } else if high <= -1e-20 {
    inverse_square_shrinks(high, low)
    cosine_shrinks(1.0 / (low * low), 1.0 / (high * high))
  }
}

proof fn for_one_slope(slope: F64) {
  require -1e56 <= slope <= 1e56
  claim if slope >= 1e-20 {
    0.0 <= sine_of(slope) <= 1.0
  } else if slope <= -1e-20 {
    -1.0 <= sine_of(slope) <= 0.0
  } else {
    sine_of(slope) == 0.0
  }

  if slope.abs() >= 1e-20 {
    inverse_square_shrinks(slope, slope)
    cosine_shrinks(1.0 / (slope * slope), 1.0 / (slope * slope))
  }
}

proof fn new_holds(frame: Frame, first: Depths, a: u16, second: Depths, b: u16) {
  spec (along, slope) = (direction_of(frame, first, second), slope_of(frame, a, b))

  require frame.is_sane(), first.has(a), second.has(b)

  claim along.is_sane() and along.has(sine_of(slope), cosine_of(slope * slope))

  slopes = Interval {
    low: slope_of(frame, first.furthest, second.nearest),
    high: slope_of(frame, first.nearest, second.furthest),
  }

  slope_grows(frame, first.furthest, second.nearest, a, b)
  slope_grows(frame, a, b, first.nearest, second.furthest)
  sine_grows(slopes.low, slope)
  sine_grows(slope, slopes.high)
  interval.squared_holds(slopes, slope)
  cosine_shrinks(slopes.squared().low, slope * slope)
  cosine_shrinks(slope * slope, slopes.squared().high)
}

proof fn new_is_sane(frame: Frame, first: Depths, second: Depths) {
  require frame.is_sane()
  claim direction_of(frame, first, second).is_sane()

  new_holds(frame, first, first.nearest, second, second.nearest)
}

proof fn dot_is_sane(direction: Direction, x: F64, y: F64) {
  require direction.is_sane(), -4e12 <= x <= 4e12, -4e12 <= y <= 4e12
  claim direction.dot(x, y).is_within(1e14)
  claim direction.x.scaled(x).is_within(1e13) and direction.y.scaled(y).is_within(1e13)
}

proof fn dot_holds(direction: Direction, unit_x: F64, unit_y: F64, x: F64, y: F64) {
  require direction.is_sane(), direction.has(unit_x, unit_y), -4e12 <= x <= 4e12, -4e12 <= y <= 4e12
  claim direction.dot(x, y).has(unit_x * x + unit_y * y)

  interval.scaled_holds(direction.x, unit_x, x)
  interval.scaled_holds(direction.y, unit_y, y)  // Both products hold, and then their sum.
  interval.plus_holds(direction.x.scaled(x), unit_x * x, direction.y.scaled(y), unit_y * y)
}

proof fn product_is_sane(a: Interval, b: Interval) {
  require a.is_within(1e14), b.is_within(1e6)
  claim a.times(b).is_within(1e21)
}

proof fn depths_hold(depths: Depths, depth: u16) {
  require depths.has(depth)
  claim depths.interval().is_within(65_535.0) and depths.interval().has(F64(depth))
}

proof fn measure_is_sane(tape: Tape, direction: Direction, ray: Ray, depths: Depths) {
  spec (first, beyond) = (tape.first.interval(), depths.interval().minus(tape.first.interval()))

  require 0.0 <= tape.stretch <= 1e12, direction.is_sane(), is_sane_ray(ray)

  claim -4e12 <= ray.x - tape.stretch <= 4e12 and beyond.is_within(1e6)
  claim direction.dot(ray.x - tape.stretch, ray.y).times(first).is_within(1e21)
  claim direction.dot(ray.x, ray.y).times(beyond).is_within(1e21)
  claim tape.measure(direction, ray, depths).is_within(1e22)

  dot_is_sane(direction, ray.x - tape.stretch, ray.y)
  dot_is_sane(direction, ray.x, ray.y)
  product_is_sane(direction.dot(ray.x - tape.stretch, ray.y), first)
  product_is_sane(direction.dot(ray.x, ray.y), beyond)
  sum_is_sane(
    direction.dot(ray.x - tape.stretch, ray.y).times(first),
    direction.dot(ray.x, ray.y).times(beyond),
  )
}

proof fn sum_is_sane(a: Interval, b: Interval) {
  require a.is_within(1e21), b.is_within(1e21)
  claim a.plus(b).is_within(1e22)
}

proof fn reach_is_sane(reach: Int) {
  require Int.min_value() <= reach <= Int.max_value()
  claim square_of_reach(reach) >= -1e50
}

proof fn measure_holds(
  tape: Tape,
  line: Line,
  direction: Direction,
  x: F64,
  y: F64,
  ray: Ray,
  depths: Depths,
  depth: u16,
) {
  require tape.has(line),
    direction.is_sane(),
    direction.has(x, y),
    is_sane_ray(ray),
    depths.has(depth)
  claim tape.measure(direction, ray, depths).has(line.measure(x, y, ray, depth))

  (first, a, shifted) = (tape.first.interval(), F64(line.first), ray.x - tape.stretch)
  (beyond, d) = (depths.interval().minus(first), F64(depth) - a)
  (between_rays, along_ray) = (direction.dot(shifted, ray.y), direction.dot(ray.x, ray.y))
  (p, q) = (x * shifted + y * ray.y, x * ray.x + y * ray.y)
  measure_is_sane(tape, direction, ray, depths)
  depths_hold(tape.first, line.first)
  dot_is_sane(direction, shifted, ray.y)
  dot_is_sane(direction, ray.x, ray.y)
  dot_holds(direction, x, y, shifted, ray.y)
  dot_holds(direction, x, y, ray.x, ray.y)
  interval.minus_holds(depths.interval(), F64(depth), first, a)
  interval.times_holds(between_rays, p, first, a)
  interval.times_holds(along_ray, q, beyond, d)
  interval.plus_holds(between_rays.times(first), p * a, along_ray.times(beyond), q * d)
}

proof fn quotient_is_finite(a: Interval, b: Interval) {
  require a.is_within(1e38), b.is_within(1e14), slowest_approach <= b.low <= b.high
  claim a.over(b).is_within(1e51)
}

proof fn carrying_is_sane(tape: Tape, ray: Ray, setback: Interval) {
  spec to_the_plane = tape.first.interval().scaled(tape.stretch * ray.y)
  spec beyond_it = tape.along.dot(ray.x, ray.y).times(setback)
  spec approach = tape.away.dot(ray.x, ray.y)

  require tape.is_sane(), is_sane_ray(ray), is_sane_setback(setback)

  claim -1e26 <= tape.stretch * ray.y <= 1e26
  claim to_the_plane.is_within(1e32) and beyond_it.is_within(1e37)
  claim to_the_plane.plus(beyond_it).is_within(1e38) and approach.is_within(1e14)
  claim if approach.low >= slowest_approach {
    to_the_plane.plus(beyond_it).over(approach).is_finite()
  }

  dot_is_sane(tape.along, ray.x, ray.y)
  dot_is_sane(tape.away, ray.x, ray.y)
  dot_holds(tape.away, tape.away.x.low, tape.away.y.low, ray.x, ray.y)
  scaled_depths_hold(tape.first, tape.first.nearest, tape.stretch * ray.y)
  if approach.low >= slowest_approach { quotient_is_finite(to_the_plane.plus(beyond_it), approach) }
}

proof fn carrying_holds(tape: Tape, line: Line, ray: Ray, setback: Interval, point: Point) {
  spec to_the_plane = tape.first.interval().scaled(tape.stretch * ray.y)
  spec beyond_it = tape.along.dot(ray.x, ray.y).times(setback)
  spec approach = tape.away.dot(ray.x, ray.y)

  require tape.has(line), is_sane_ray(ray), is_sane_setback(setback)
  require setback.has(line.setback(point)), not (approach.low < slowest_approach)

  claim line.is_met_by(ray)
  claim to_the_plane.plus(beyond_it).over(approach).has(line.carried_mark(ray, point))

  (p, q) = (F64(line.first) * (tape.stretch * ray.y), line.sine * ray.x + line.cosine * ray.y)
  back = line.setback(point)
  carrying_is_sane(tape, ray, setback)
  scaled_depths_hold(tape.first, line.first, tape.stretch * ray.y)
  dot_is_sane(tape.along, ray.x, ray.y)
  dot_holds(tape.along, line.sine, line.cosine, ray.x, ray.y)
  dot_holds(tape.away, line.cosine, -line.sine, ray.x, ray.y)
  interval.times_holds(tape.along.dot(ray.x, ray.y), q, setback, back)
  interval.plus_holds(to_the_plane, p, beyond_it, q * back)
  interval.over_holds(to_the_plane.plus(beyond_it), p + q * back, approach, line.approach(ray))
}

// Whatever `a` and `b` hold, the sum of their squares is between what their ends give.
proof fn squares_hold(a: Interval, x: F64, b: Interval, y: F64) {
  require a.is_within(1e33), b.is_within(1e33), a.has(x), b.has(y)
  claim a.squared().plus(b.squared()).has(x * x + y * y)
  claim if x < 0.0 { x * x + y * y <= a.low * a.low + b.squared().high }
  claim if x >= 0.0 { x * x + y * y <= a.high * a.high + b.squared().high }

  end = if x < 0.0 { a.low } else { a.high }
  interval.squared_holds(a, x)
  interval.squared_holds(b, y)
  interval.square_grows(x, end)
  prove a.squared().is_finite() and b.squared().is_finite()
  interval.plus_holds(a.squared(), x * x, b.squared(), y * y)
  interval.plus_holds(Interval { low: 0.0, high: end * end }, x * x, b.squared(), y * y)
}

proof fn kinds_hold(tape: Tape, line: Line, spot: Spot, point: Point) {
  spec (away, aside) =
    (tape.measure(tape.away, spot.ray, spot.depths), spot.depths.interval().scaled(spot.ray.z))
  spec (x, y) = (line.away(point), F64(point.depth) * point.ray.z)

  require tape.has(line), is_sane_ray(spot.ray), spot.has(point)

  claim away.has(x) and away.squared().plus(aside.squared()).has(x * x + y * y)
  claim if x < 0.0 { x * x + y * y <= away.low * away.low + aside.squared().high }
  claim if x >= 0.0 {
    x * x + y * y <= away.high * away.high + aside.squared().high
  }

  measure_is_sane(tape, tape.away, spot.ray, spot.depths)
  measure_holds(tape, line, tape.away, line.cosine, -line.sine, spot.ray, spot.depths, point.depth)
  scaled_depths_hold(spot.depths, point.depth, spot.ray.z)
  squares_hold(away, x, aside, y)
}

proof fn scaled_depths_hold(depths: Depths, depth: u16, factor: F64) {
  require depths.has(depth), -1e26 <= factor <= 1e26
  claim depths.interval().scaled(factor).is_within(1e32)
  claim depths.interval().scaled(factor).has(F64(depth) * factor)
}

proof fn products_are_sane(a: Ray, b: Ray) {
  require is_sane_ray(a), is_sane_ray(b)
  claim -1e26 <= a.dot(b) <= 1e26 and 0.0 <= a.cross(b).length() <= 1e26
}

proof fn apart_holds(first: Spot, start: Point, second: Spot, end: Point) {
  spec (a, b) = (first.depths.interval(), second.depths.interval())
  spec (squared_ray, shared) = (second.ray.dot(second.ray), first.ray.dot(second.ray))
  spec area = first.ray.cross(second.ray).length()
  spec (along, across) = (b.scaled(squared_ray).minus(a.scaled(shared)), a.scaled(area))
  spec (x, y) = (F64(end.depth) * squared_ray - F64(start.depth) * shared, F64(start.depth) * area)

  require is_sane_ray(first.ray), is_sane_ray(second.ray), first.has(start), second.has(end)

  claim along.squared().plus(across.squared()).has(x * x + y * y)

  products_are_sane(first.ray, second.ray)
  products_are_sane(second.ray, second.ray)
  scaled_depths_hold(second.depths, end.depth, squared_ray)
  scaled_depths_hold(first.depths, start.depth, shared)
  scaled_depths_hold(first.depths, start.depth, area)
  interval.minus_holds(
    b.scaled(squared_ray),
    F64(end.depth) * squared_ray,
    a.scaled(shared),
    F64(start.depth) * shared,
  )
  squares_hold(along, x, across, y)
}
