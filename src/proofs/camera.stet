// The triangle inequality, with room for the rounding of floats.

part of camera

spec data Vector { x: F64, y: F64, z: F64 }

spec fn Vector.dot(self, other: Vector) -> F64 { @x * other.x + @y * other.y + @z * other.z }
spec fn Vector.length(self) -> F64 { @dot(self).sqrt() }
spec fn Vector.over(self, n: F64) -> Vector { Vector { x: @x / n, y: @y / n, z: @z / n } }

spec fn Vector.is_within(self, limit: F64) -> Bool {
  @x.abs() <= limit and @y.abs() <= limit and @z.abs() <= limit
}

spec fn Vector.is_unit(self) -> Bool { @is_within(1.001) and (@dot(self) - 1.0).abs() <= 1e-14 }

spec fn Ray.vector(self) -> Vector { Vector { x: @x, y: @y, z: 1.0 } }

spec fn between(start: Ray, first: Int, end: Ray, second: Int) -> Vector {
  (a, b) = (F64(first), F64(second))
  Vector { x: end.x * b - start.x * a, y: end.y * b - start.y * a, z: b - a }
}

proof fn has_a_direction(v: Vector) {
  require v.is_within(2e8), v.length() >= 1e-6
  claim v.over(v.length()).is_unit()
  claim (v.over(v.length()).dot(v) - v.length()).abs() <= 1e-5
}

proof fn units_dot(a: Vector, b: Vector) {
  require a.is_unit(), b.is_unit()
  claim a.dot(b).abs() <= 1.0 + 1e-13
}

// A shadow is no longer than what casts it.
proof fn shadow(unit: Vector, v: Vector) {
  require unit.is_unit(), v.is_within(2e8)
  claim 0.0 <= v.length() <= 4e8
  claim unit.dot(v).abs() <= v.length() + 1e-4

  if v.length() >= 1e-6 {
    has_a_direction(v)
    units_dot(unit, v.over(v.length()))
    prove (unit.dot(v) - v.length() * unit.dot(v.over(v.length()))).abs() <= 1e-5
  } else {
    prove v.is_within(2e-6)
  }
}

proof fn shadow_of_ray(unit: Vector, ray: Ray) {
  spec v = ray.vector()

  require unit.is_unit(), ray.is_sane()

  claim 0.5 <= v.length() <= 2000.0
  claim unit.dot(v).abs() <= v.length() + 1e-9

  has_a_direction(v)
  units_dot(unit, v.over(v.length()))
  prove (unit.dot(v) - v.length() * unit.dot(v.over(v.length()))).abs() <= 1e-10
}

proof fn shadows_add_up(
  unit: Vector,
  start: Ray,
  end: Ray,
  a: u16,
  b: u16,
  new_a: u16,
  new_b: u16,
) {
  spec (was, now) = (between(start, a, end, b), between(start, new_a, end, new_b))
  spec (a_move, b_move) = (F64(new_a) - F64(a), F64(b) - F64(new_b))

  require unit.is_within(1.001), start.is_sane(), end.is_sane()

  claim unit.dot(was)
    <= unit.dot(now) + a_move * unit.dot(start.vector()) + b_move * unit.dot(end.vector()) + 1e-5
}

proof fn one_end(from: u16, to: u16, margin: u16, along: F64, length: F64) {
  spec move = F64(to) - F64(from)

  require (Int(from) - to).abs() <= margin, 0.5 <= length <= 2000.0, along.abs() <= length + 1e-9

  claim move * along <= F64(margin) * length + 1e-4

  prove move.abs() <= F64(margin) + 1e-10
}

proof fn errors_add_up(
  was: F64,
  now: F64,
  was_shadow: F64,
  now_shadow: F64,
  a: F64,
  b: F64,
  a_limit: F64,
  b_limit: F64,
) {
  require was.abs() <= 1e9, now.abs() <= 1e9, was_shadow.abs() <= 1e9, now_shadow.abs() <= 1e9
  require a.abs() <= 1e9, b.abs() <= 1e9, a_limit.abs() <= 1e9, b_limit.abs() <= 1e9
  require (was_shadow - was).abs() <= 1e-5, now_shadow.abs() <= now + 1e-4
  require was_shadow <= now_shadow + a + b + 1e-5, a <= a_limit + 1e-4, b <= b_limit + 1e-4
  claim was - now <= (a_limit + b_limit) + 0.0005
}

proof fn moving_the_ends(
  start: Ray,
  end: Ray,
  a: u16,
  b: u16,
  new_a: u16,
  new_b: u16,
  a_margin: u16,
  b_margin: u16,
) {
  spec margin = F64(a_margin) * start.vector().length() + F64(b_margin) * end.vector().length()

  require start.is_sane(),
    end.is_sane(),
    (Int(a) - new_a).abs() <= a_margin,
    (Int(b) - new_b).abs() <= b_margin

  claim distance(start, a, end, b) - distance(start, new_a, end, new_b) <= margin + 0.0005
  claim 0.0 <= distance(start, a, end, b) <= 4e8 and 0.0 <= margin <= 4e8

  (was, now) = (between(start, a, end, b), between(start, new_a, end, new_b))
  prove was.is_within(2e8) and now.is_within(2e8)
  prove 0.0 <= was.length() <= 4e8 and 0.0 <= now.length() <= 4e8
  prove 0.0 <= margin <= 4e8
  if was.length() >= 1e-6 {
    unit = was.over(was.length())
    has_a_direction(was)
    shadow(unit, now)
    shadow_of_ray(unit, start)
    shadow_of_ray(unit, end)
    (along_start, along_end) = (unit.dot(start.vector()), unit.dot(end.vector()))
    (a_move, b_move) = (F64(new_a) - F64(a), F64(b) - F64(new_b))
    shadows_add_up(unit, start, end, a, b, new_a, new_b)
    one_end(a, new_a, a_margin, along_start, start.vector().length())
    one_end(new_b, b, b_margin, along_end, end.vector().length())
    prove unit.dot(was).abs() <= 1e9 and unit.dot(now).abs() <= 1e9
    prove along_start.abs() <= 3000.0 and along_end.abs() <= 3000.0
    prove (a_move * along_start).abs() <= 4e8 and (b_move * along_end).abs() <= 4e8
    (a_limit, b_limit) =
      (F64(a_margin) * start.vector().length(), F64(b_margin) * end.vector().length())
    errors_add_up(
      was.length(),
      now.length(),
      unit.dot(was),
      unit.dot(now),
      a_move * along_start,
      b_move * along_end,
      a_limit,
      b_limit,
    )
  }
}

proof fn within_margin(start: Ray, end: Ray, from: Reading, to: Reading, first: u16, second: u16) {
  spec margin = F64(from.leeway) * start.vector().length() + F64(to.leeway) * end.vector().length()

  require start.is_sane(), end.is_sane(), from.could_be(first), to.could_be(second)

  claim (distance(start, from.depth, end, to.depth) - distance(start, first, end, second)).abs()
    <= margin + 0.001

  moving_the_ends(start, end, from.depth, to.depth, first, second, from.leeway, to.leeway)
  moving_the_ends(start, end, first, second, from.depth, to.depth, from.leeway, to.leeway)
}
