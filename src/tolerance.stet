// How far a stored depth may be from the one that was measured.

// At a distance of m meters, the allowed error in millimeters is
// base + per_meter * m + per_square_meter * m * m, rounded down. The error of a time-of-flight
// sensor grows about linearly, and that of a stereo or structured-light one grows quadratically.
pub data Tolerance { base: u16, per_meter: u16, per_square_meter: u16 }

// Allows 8 mm at one meter, 28 mm at three and 64 mm at five.
pub fn Tolerance.standard() -> Tolerance {
  Tolerance { base: 4, per_meter: 2, per_square_meter: 2 }
}

// Allows no error at all.
pub fn Tolerance.exact() -> Tolerance { Tolerance { base: 0, per_meter: 0, per_square_meter: 0 } }

// Returns the allowed error for a pixel that was measured at this depth, both in millimeters.
pub fn Tolerance.at(self, depth: u16) -> u16 {
  nanometers = (1000 * Int(@per_meter) + Int(@per_square_meter) * depth) * depth

  // No two depths are further apart than this limit, so it rules nothing out.
  u16(min(Int(@base) + nanometers / 1_000_000, 65_535))
}

// Whether `stored` may stand for `measured`, where 0 means that there's no reading.
pub fn Tolerance.accepts(self, measured: u16, stored: u16) -> Bool {
  (measured == 0) == (stored == 0) and (Int(stored) - measured).abs() <= @at(measured)
}

// Returns a stored depth's leeway, which is how far from it the measured depth can be, if no
// reading was beyond `limit`. That can be more than the tolerance at the stored depth, since the
// measured one may have been further away. Despite the name, this isn't a Length's margin, which
// comes from the leeways of its two ends.
pub fn Tolerance.margin(self, stored: u16, limit: u16 = 65_535) -> u16 {
  claim every measured: u16 {
    if measured <= limit and @accepts(measured, stored) { (Int(stored) - measured).abs() <= result }
  }

  claim result <= @at(limit)

  // Each leeway limits how far away the measured depth was, which may give a smaller leeway.
  var leeway = u16(65_535)
  loop {
    decreases leeway

    furthest = u16(min(Int(stored) + leeway, Int(limit)))
    if @at(furthest) >= leeway { return leeway }
    leeway = @at(furthest)
  }
}

// Whether a leeway could be more than twice as wide without knowing that `limit` is the furthest
// reading.
pub fn Tolerance.needs_limit(self, limit: u16) -> Bool {
  // The limit matters most at the furthest depth that can be stored, and at the nearest one that
  // could stand for a reading of 65,535 mm.
  furthest = u16(min(Int(limit) + @at(limit), 65_535))
  nearest = (65_535 - @at(65_535)).clamp(0, furthest)
  [nearest, furthest].any(stored => @margin(stored) > 2 * Int(@margin(stored, limit)))
}

// The allowed error never shrinks with distance.
pub proof fn grows_with_distance(tolerance: Tolerance, near: u16, far: u16) {
  require near <= far

  claim tolerance.at(near) <= tolerance.at(far)
}
