// Why no move within two leeways changes a length by more than the worst of their four limits does,
// with room for the rounding of floats. A length is at least its shadow on any direction, and just
// that on its own, and a shadow is linear in the two depths.

part of camera

spec data Vector { x: F64, y: F64, z: F64 }

spec fn Vector.dot(self, other: Vector) -> F64 { @x * other.x + @y * other.y + @z * other.z }
spec fn Vector.length(self) -> F64 { @dot(self).sqrt() }
spec fn Vector.over(self, n: F64) -> Vector { Vector { x: @x / n, y: @y / n, z: @z / n } }

spec fn Vector.is_within(self, limit: F64) -> Bool {
  @x.abs() <= limit and @y.abs() <= limit and @z.abs() <= limit
}

spec fn Vector.is_unit(self) -> Bool { @is_within(1.001) and (@dot(self) - 1.0).abs() <= 1e-14 }

spec fn Vector.of(ray: Ray) -> Vector { Vector { x: ray.x, y: ray.y, z: 1.0 } }

spec fn between(start: Ray, first: Int, end: Ray, second: Int) -> Vector {
  (a, b) = (F64(first), F64(second))
  Vector { x: end.x * b - start.x * a, y: end.y * b - start.y * a, z: b - a }
}

proof fn has_a_direction(v: Vector) {
  require v.is_within(3e8), v.length() >= 1e-6
  claim v.over(v.length()).is_unit()
  claim (v.over(v.length()).dot(v) - v.length()).abs() <= 1e-5
}

proof fn units_dot(a: Vector, b: Vector) {
  require a.is_unit(), b.is_unit()
  claim a.dot(b).abs() <= 1.0 + 1e-13
}

// A shadow is no longer than what casts it.
proof fn shadow(unit: Vector, v: Vector) {
  require unit.is_unit(), v.is_within(3e8)
  claim 0.0 <= v.length() <= 6e8
  claim unit.dot(v).abs() <= v.length() + 1e-4

  if v.length() >= 1e-6 {
    has_a_direction(v)
    units_dot(unit, v.over(v.length()))
    prove (unit.dot(v) - v.length() * unit.dot(v.over(v.length()))).abs() <= 1e-5
  } else {
    prove v.is_within(2e-6)
  }
}

// A reading, moved by up to a leeway.
spec fn is_in_reach(depth: Int) -> Bool { -65_535 <= depth <= 131_070 }

proof fn stays_in_range(start: Ray, first: Int, end: Ray, second: Int) {
  require is_in_view(start), is_in_view(end), is_in_reach(first), is_in_reach(second)
  claim between(start, first, end, second).is_within(3e8)
  claim 0.0 <= distance(start, first, end, second) <= 6e8
}

// The shadow of a length, from those of its two rays.
spec fn shadow_at(along_start: F64, first: Int, along_end: F64, second: Int) -> F64 {
  F64(second) * along_end - F64(first) * along_start
}

proof fn shadow_is_linear(unit: Vector, start: Ray, first: Int, end: Ray, second: Int) {
  spec (along_start, along_end) = (unit.dot(Vector.of(start)), unit.dot(Vector.of(end)))

  require unit.is_within(1.001), is_in_view(start), is_in_view(end)
  require is_in_reach(first), is_in_reach(second)

  claim along_start.abs() <= 3000.0 and along_end.abs() <= 3000.0
  claim shadow_at(along_start, first, along_end, second).abs() <= 1e9
  claim unit.dot(between(start, first, end, second)).abs() <= 1e9
  claim (
    unit.dot(between(start, first, end, second)) - shadow_at(along_start, first, along_end, second)
  ).abs() <= 1e-5
}

proof fn shadow_grows(along_start: F64, a: Int, new_a: Int, along_end: F64, b: Int, new_b: Int) {
  require along_start.abs() <= 3000.0, along_end.abs() <= 3000.0
  require is_in_reach(a), is_in_reach(new_a), is_in_reach(b), is_in_reach(new_b)
  require if along_start >= 0.0 { new_a <= a } else { new_a >= a }
  require if along_end >= 0.0 { new_b >= b } else { new_b <= b }

  claim shadow_at(along_start, a, along_end, b)
    <= shadow_at(along_start, new_a, along_end, new_b) + 1e-5
}

proof fn opposite_moves_cancel(
  along_start: F64,
  a: u16,
  new_a: Int,
  along_end: F64,
  b: u16,
  new_b: Int,
) {
  require along_start.abs() <= 3000.0, along_end.abs() <= 3000.0
  require 0 <= new_a <= 65_535, 0 <= new_b <= 65_535

  claim (
    shadow_at(along_start, new_a, along_end, new_b)
      + shadow_at(along_start, 2 * a - new_a, along_end, 2 * b - new_b)
      - 2.0 * shadow_at(along_start, a, along_end, b)
  ).abs() <= 1e-5
}

spec fn worst_change(start: Ray, end: Ray, from: Reading, to: Reading) -> F64 {
  opaque
  max(
    max(
      change(start, end, from, to, from.nearest(), to.nearest()),
      change(start, end, from, to, from.nearest(), to.furthest()),
    ),
    max(
      change(start, end, from, to, from.furthest(), to.nearest()),
      change(start, end, from, to, from.furthest(), to.furthest()),
    ),
  )
}

spec fn Reading.is_limit(self, depth: Int) -> Bool { depth == @nearest() or depth == @furthest() }

proof fn change_in_range(
  start: Ray,
  end: Ray,
  from: Reading,
  to: Reading,
  first: Int,
  second: Int,
) {
  require is_in_view(start), is_in_view(end), is_in_reach(first), is_in_reach(second)
  claim 0.0 <= change(start, end, from, to, first, second) <= 1e9
}

proof fn no_limit_is_worse(
  start: Ray,
  end: Ray,
  from: Reading,
  to: Reading,
  first: Int,
  second: Int,
) {
  require is_in_view(start), is_in_view(end), from.is_limit(first), to.is_limit(second)

  claim 0.0
    <= change(start, end, from, to, first, second)
    <= worst_change(start, end, from, to)
    <= 1e9

  (near, far) = (from.nearest(), from.furthest())
  change_in_range(start, end, from, to, near, to.nearest())
  change_in_range(start, end, from, to, near, to.furthest())
  change_in_range(start, end, from, to, far, to.nearest())
  change_in_range(start, end, from, to, far, to.furthest())
}

proof fn reaches_a_limit(length: Length, camera: Camera, from: Reading, to: Reading) {
  spec (start, end) = (ray_through(camera, from.pixel), ray_through(camera, to.pixel))

  require is_in_view(start), is_in_view(end)
  require length.margin == 0.0 or identical(length.margin, worst_change(start, end, from, to))

  claim is_narrow(length, camera, from, to)

  no_limit_is_worse(start, end, from, to, from.nearest(), to.nearest())
  no_limit_is_worse(start, end, from, to, from.nearest(), to.furthest())
  no_limit_is_worse(start, end, from, to, from.furthest(), to.nearest())
  no_limit_is_worse(start, end, from, to, from.furthest(), to.furthest())
}

proof fn no_distance(ray: Ray, depth: u16) {
  require is_in_view(ray)
  claim 0.0 <= distance(ray, depth, ray, depth) <= 1e-6
}

// These four add up the errors as plain numbers, which the prover finds much easier.
proof fn longest_shadow_adds_up(
  cast: F64,
  longest: F64,
  exact: F64,
  length: F64,
  stated: F64,
  margin: F64,
) {
  require cast.abs() <= 1e9, longest.abs() <= 1e9, exact.abs() <= 1e9
  require length.abs() <= 1e9, stated.abs() <= 1e9, margin.abs() <= 1e9
  require cast <= longest + 1e-5, (exact - longest).abs() <= 1e-5, exact.abs() <= length + 1e-4
  require (length - stated).abs() <= margin
  claim cast <= stated + margin + 0.0002
}

proof fn growth_adds_up(moved: F64, exact: F64, cast: F64, stated: F64, margin: F64) {
  require moved.abs() <= 1e9,
    exact.abs() <= 1e9,
    cast.abs() <= 1e9,
    stated.abs() <= 1e9,
    margin.abs() <= 1e9
  require (exact - moved).abs() <= 1e-5,
    (exact - cast).abs() <= 1e-5,
    cast <= stated + margin + 0.0002
  claim moved - stated <= margin + 0.0005
}

proof fn shrinking_adds_up(
  stated: F64,
  stated_exact: F64,
  stated_cast: F64,
  moved: F64,
  moved_exact: F64,
  moved_cast: F64,
  opposite_cast: F64,
  margin: F64,
) {
  require stated.abs() <= 1e9, stated_exact.abs() <= 1e9, stated_cast.abs() <= 1e9
  require moved.abs() <= 1e9, moved_exact.abs() <= 1e9, moved_cast.abs() <= 1e9
  require opposite_cast.abs() <= 1e9, margin.abs() <= 1e9
  require (stated_exact - stated).abs() <= 1e-5, (stated_exact - stated_cast).abs() <= 1e-5
  require moved_exact.abs() <= moved + 1e-4, (moved_exact - moved_cast).abs() <= 1e-5
  require (moved_cast + opposite_cast - 2.0 * stated_cast).abs() <= 1e-5
  require opposite_cast <= stated + margin + 0.0002
  claim stated - moved <= margin + 0.0005
}

proof fn both_ways(stated: F64, moved: F64, margin: F64) {
  require stated.abs() <= 1e9, moved.abs() <= 1e9, margin.abs() <= 1e9
  require moved - stated <= margin + 0.0005, stated - moved <= margin + 0.0005
  claim (stated - moved).abs() <= margin + 0.001
}

proof fn no_shadow_is_longer(
  unit: Vector,
  start: Ray,
  end: Ray,
  from: Reading,
  to: Reading,
  first: Int,
  second: Int,
) {
  spec (along_start, along_end) = (unit.dot(Vector.of(start)), unit.dot(Vector.of(end)))
  spec (stated, margin) =
    (distance(start, from.depth, end, to.depth), worst_change(start, end, from, to))
  spec cast = shadow_at(along_start, first, along_end, second)

  require unit.is_unit(),
    is_in_view(start),
    is_in_view(end),
    from.could_be(first),
    to.could_be(second)

  claim cast.abs() <= 1e9 and cast <= stated + margin + 0.0002

  // These are the limits that cast the longest shadow.
  a = if along_start >= 0.0 { from.nearest() } else { from.furthest() }
  b = if along_end >= 0.0 { to.furthest() } else { to.nearest() }
  longest = between(start, a, end, b)
  stays_in_range(start, from.depth, end, to.depth)
  stays_in_range(start, a, end, b)
  shadow_is_linear(unit, start, a, end, b)
  shadow_grows(along_start, first, a, along_end, second, b)
  shadow(unit, longest)
  no_limit_is_worse(start, end, from, to, a, b)
  longest_shadow_adds_up(
    cast,
    shadow_at(along_start, a, along_end, b),
    unit.dot(longest),
    longest.length(),
    stated,
    margin,
  )
}

proof fn grows_within_margin(
  start: Ray,
  end: Ray,
  from: Reading,
  to: Reading,
  first: u16,
  second: u16,
) {
  spec (stated, margin) =
    (distance(start, from.depth, end, to.depth), worst_change(start, end, from, to))

  require is_in_view(start), is_in_view(end), from.could_be(first), to.could_be(second)

  claim distance(start, first, end, second) - stated <= margin + 0.0005

  moved = between(start, first, end, second)
  stays_in_range(start, from.depth, end, to.depth)
  stays_in_range(start, first, end, second)
  no_limit_is_worse(start, end, from, to, from.nearest(), to.nearest())
  if moved.length() >= 1e-6 {
    unit = moved.over(moved.length())
    cast = shadow_at(unit.dot(Vector.of(start)), first, unit.dot(Vector.of(end)), second)
    has_a_direction(moved)
    shadow_is_linear(unit, start, first, end, second)
    no_shadow_is_longer(unit, start, end, from, to, first, second)
    growth_adds_up(moved.length(), unit.dot(moved), cast, stated, margin)
  }
}

proof fn shrinks_within_margin(
  start: Ray,
  end: Ray,
  from: Reading,
  to: Reading,
  first: u16,
  second: u16,
) {
  spec (stated, margin) =
    (between(start, from.depth, end, to.depth), worst_change(start, end, from, to))

  require is_in_view(start), is_in_view(end), from.could_be(first), to.could_be(second)

  claim stated.length() - distance(start, first, end, second) <= margin + 0.0005

  moved = between(start, first, end, second)
  stays_in_range(start, from.depth, end, to.depth)
  stays_in_range(start, first, end, second)
  no_limit_is_worse(start, end, from, to, from.nearest(), to.nearest())
  if stated.length() >= 1e-6 {
    unit = stated.over(stated.length())
    (along_start, along_end) = (unit.dot(Vector.of(start)), unit.dot(Vector.of(end)))
    (a, b) = (2 * from.depth - first, 2 * to.depth - second)
    has_a_direction(stated)
    shadow_is_linear(unit, start, from.depth, end, to.depth)
    shadow_is_linear(unit, start, first, end, second)
    shadow(unit, moved)
    opposite_moves_cancel(along_start, from.depth, first, along_end, to.depth, second)
    no_shadow_is_longer(unit, start, end, from, to, a, b)
    shrinking_adds_up(
      stated.length(),
      unit.dot(stated),
      shadow_at(along_start, from.depth, along_end, to.depth),
      moved.length(),
      unit.dot(moved),
      shadow_at(along_start, first, along_end, second),
      shadow_at(along_start, a, along_end, b),
      margin,
    )
  }
}

proof fn within_margin(start: Ray, end: Ray, from: Reading, to: Reading, first: u16, second: u16) {
  require is_in_view(start), is_in_view(end), from.could_be(first), to.could_be(second)

  claim (distance(start, from.depth, end, to.depth) - distance(start, first, end, second)).abs()
    <= worst_change(start, end, from, to) + 0.001

  no_limit_is_worse(start, end, from, to, from.nearest(), to.nearest())
  grows_within_margin(start, end, from, to, first, second)
  shrinks_within_margin(start, end, from, to, first, second)
  both_ways(
    distance(start, from.depth, end, to.depth),
    distance(start, first, end, second),
    worst_change(start, end, from, to),
  )
}
