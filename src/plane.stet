// A sloping plane as the file holds it.
//
// A plane in a square of size 2^n has f = max(n - 2, 0) fine bits, since a large square has more
// pixels to satisfy. Its unit is its rung's step / 2^f, and it's written as:
//
//   signed   its rung's index, less that of the plane before it in the tile, or less 0
//   f bits   how many units beyond the rung it is, at the square's center
//   signed   how many units it rises from the square's left side to its right
//   signed   the same from top to bottom. A square of one pixel has neither rise
//
// A pixel's depth is the plane's at the pixel's center, rounded to the nearest millimeter with
// halves going up, and then held within 1 to 65,535. A slope is at most 2,048 mm for each pixel.

must not panic

import ./bits { Reader, Signed, Writer, field_at, longest_code, signed_at }
import ./damaged { Damaged }
import ./ladder { Ladder, RungIndex }
import ./square { Place, Span, Square }

// Heights and slopes count 2048ths of a millimeter. That's exact for every plane in the format, so
// all machines agree on each pixel, and a whole tile can still be worked out in 32 bits.
pub const fraction_bits = 11
pub const millimeter = 1 << fraction_bits
const max_slope = 2048 * millimeter

pub type Slope = i32 where -max_slope <= it <= max_slope
type Origin = i32 where -(1 << 30) <= it <= 1 << 30
type Fine = Int where 0 <= it < 16

// A plane before it's rounded to the format: its depth at the center of a square, and its slopes
// for each pixel, all in millimeters.
pub data Estimate { center: F64, slope_x: F64, slope_y: F64 }

pub fn Estimate.level(depth: Int) -> Estimate {
  Estimate { center: F64(depth), slope_x: 0.0, slope_y: 0.0 }
}

pub inline fn Estimate.depth_at(self, square: Square, x: Place, y: Place) -> F64 {
  middle = F64(square.size - 1) / 2.0
  @center + @slope_x * (F64(x - square.x) - middle) + @slope_y * (F64(y - square.y) - middle)
}

// The first four fields are what's written. The others follow from them, for the tile's (0, 0).
pub type Plane {
  pub readonly rung: RungIndex,
  fine: Fine,
  rise_x: Signed,
  rise_y: Signed,
  origin: Origin,
  pub readonly slope_x: Slope,
  slope_y: Slope,
}

Plane is Equal

// Whether this is the plane that its written fields stand for, in this square.
pub spec fn Plane.is_for(self, ladder: Ladder, square: Square) -> Bool {
  opaque
  @fine < 1 << fine_bits(square)
    and (square.size > 1 or (@rise_x == 0 and @rise_y == 0))
    and Plane.of(ladder, square, @rung, @fine, @rise_x, @rise_y) == some(self)
}

// Inside its own square, a plane stays far from the ends of an i32.
pub proof fn stays_in_range(plane: Plane, ladder: Ladder, square: Square, x: Place, y: Place) {
  require plane.is_for(ladder, square), square.has(x, y)
  claim Int(plane.height_at(x, y)).abs() <= 1 << 29
}

// Returns none if the ladder has no such rung, or the plane is too steep.
inline fn Plane.of(
  ladder: Ladder,
  square: Square,
  rung: Int,
  fine: Fine,
  rise_x: Signed,
  rise_y: Signed,
) -> Plane? {
  require fine < 1 << fine_bits(square)

  base = try ladder.rungs.get(rung)
  unit = (Int(base.step) * millimeter) >> fine_bits(square)
  slope_x = (rise_x * unit) >> square.order()
  slope_y = (rise_y * unit) >> square.order()
  if slope_x.abs() > max_slope or slope_y.abs() > max_slope { return none }

  // The fine bits never reach the next rung, which keeps the origin within 32 bits.
  prove 0 <= fine * unit <= Int(base.step) * millimeter by { cases fine_bits(square) }
  center = Int(base.depth) * millimeter + fine * unit
  to_center_x = rise_to_center(i32(slope_x), square.x, square.size)
  to_center_y = rise_to_center(i32(slope_y), square.y, square.size)
  origin = i32(center - to_center_x - to_center_y + millimeter / 2)
  Plane { rung, fine, rise_x, rise_y, origin, slope_x: i32(slope_x), slope_y: i32(slope_y) }
}

// Returns how far a plane rises from a tile's first pixel to the center of a square, along one
// axis.
fn rise_to_center(slope: Slope, start: Place, size: Span) -> Int {
  claim result.abs() <= 96 * max_slope

  (Int(slope) * (2 * start + size - 1)) / 2
}

fn fine_bits(square: Square) -> Int { max(square.order() - 2, 0) }

// Rounds an estimate to a plane that the format has, unless it's too steep.
pub fn Plane.near(estimate: Estimate, ladder: Ladder, square: Square) -> Plane? {
  claim if result is some(plane) { plane.is_for(ladder, square) }

  parts = 1 << fine_bits(square)
  below = ladder.index_below(estimate.center.to_int_clamped(1, 65_535))
  base = ladder.rungs[below]
  units = (estimate.center - F64(base.depth)) * F64(parts) / F64(base.step)
  most = if below + 1 < ladder.rungs.size { parts } else { parts - 1 }
  fine = units.round_half_even().to_int_clamped(0, most)
  rung = if fine == parts { below + 1 } else { below }
  if square.size == 1 { return Plane.of(ladder, square, rung, 0, 0, 0) }

  units_per_slope = F64(square.size * parts) / F64(ladder.rungs[rung].step)
  rise_x = try Signed.of(try (estimate.slope_x * units_per_slope).round_half_even().to_int())
  rise_y = try Signed.of(try (estimate.slope_y * units_per_slope).round_half_even().to_int())
  Plane.of(ladder, square, rung, if fine == parts { 0 } else { fine }, rise_x, rise_y)
}

// Returns the level plane that's on a rung.
pub fn Plane.level(rung: RungIndex, ladder: Ladder, square: Square) -> Plane {
  require rung < ladder.rungs.size
  claim result.is_for(ladder, square)
  claim every x: Place, y: Place { result.depth_at(x, y) == ladder.rungs[rung].depth }

  Plane.of(ladder, square, rung, 0, 0, 0) else panic("a level plane isn't steep")
}

// Returns the plane's depth at the center of its square.
pub fn Plane.center(self, square: Square) -> F64 {
  last = square.size - 1
  corners = Int(@height_at(square.x, square.y)) + @height_at(square.x + last, square.y + last)
  F64(corners - millimeter) / F64(2 * millimeter)
}

// Returns the plane's height at a pixel, plus half a millimeter so that a shift rounds it.
pub inline fn Plane.height_at(self, x: Place, y: Place) -> i32 {
  @origin + @slope_y * i32(y) + @slope_x * i32(x)
}

pub inline fn Plane.depth_at(self, x: Place, y: Place) -> u16 {
  // A measured pixel never comes back as missing, whatever the plane.
  claim result != 0

  u16((@height_at(x, y) >> fraction_bits).clamp(1, 65_535))
}

pub spec fn plane_at(
  file: [u8],
  at: Int,
  ladder: Ladder,
  square: Square,
  last_rung: RungIndex,
) -> (Plane, Int)? {
  opaque
  (climb, after_climb) = try signed_at(file, at)
  (fine, after_fine) = try field_at(file, after_climb, fine_bits(square))
  (rise_x, after_x) = if square.size > 1 {
    try signed_at(file, after_fine)
  } else {
    (0, after_fine)
  }

  (rise_y, end) = if square.size > 1 { try signed_at(file, after_x) } else { (0, after_x) }
  (try Plane.of(ladder, square, last_rung + climb, fine, rise_x, rise_y), end)
}

// `last_rung` is that of the plane before, and becomes this one's.
pub fn Plane.write(self, square: Square, edit last_rung: RungIndex, edit output: Writer) {
  require @fine < 1 << fine_bits(square)
  claim last_rung == @rung
  claim output.position() <= (old output).position() + 4 * longest_code
  claim every file: List<u8> {
    if output.starts(file) { (old output).starts(file) }
  }

  claim every file: List<u8>, ladder: Ladder {
    if output.starts(file) and @is_for(ladder, square) {
      plane_at(file, (old output).position(), ladder, square, old last_rung)
        == some((self, output.position()))
    }
  }

  output.signed(@rung - last_rung)
  last_rung = @rung
  output.field(@fine, fine_bits(square))
  if square.size > 1 {
    output.signed(@rise_x)
    output.signed(@rise_y)
  }
}

pub inline fn Plane.read(
  ladder: Ladder,
  square: Square,
  edit last_rung: RungIndex,
  edit input: Reader,
) -> Plane fails Damaged {
  claim plane_at(input.bytes, old input.position, ladder, square, old last_rung)
    == if succeeds { some((result, input.position)) } else { none }
  claim if succeeds { last_rung == result.rung and result.is_for(ladder, square) }

  rung = last_rung + input.signed()
  fine = Int(input.field(fine_bits(square)))
  rise_x = if square.size > 1 { input.signed() } else { 0 }
  rise_y = if square.size > 1 { input.signed() } else { 0 }
  plane = Plane.of(ladder, square, rung, fine, rise_x, rise_y) else fail :malformed
  last_rung = plane.rung
  plane
}
