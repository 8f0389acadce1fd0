// The pictures and checks that the tests of openings and things share.

import depthplanes { Camera, Picture, Range, Scan, Tolerance, pack }
import /src/scenes { drawn }
import ./sensors { surveyor }

// The first column, the last column and their depth.
pub type Band = (Int, Int, Int)

// A wall at 3,200 mm, with all rows alike. A later band hides an earlier one.
pub fn wall_with(bands: [Band]) -> Picture {
  row = List.filled_by(640, x => bands.last_where(band => band.0 <= x <= band.1)?.2 else 3200)
  drawn(640, 480, (x, _) => row[x])
}

// The same, for a wall at 45 degrees.
pub fn angled_wall_with(bands: [Band]) -> Picture {
  wall = List.filled_by(640, x => (x, x, (1_600_000.0 / (819.5 - F64(x))).round().to_int_clamped()))
  wall_with(wall + bands)
}

// The last of the 80 tiles in a picture of 640 by 480.
pub const last_tile = 79

pub const doorway: Band = (261, 378, 4700)

pub fn exact(picture: Picture) -> Scan { Scan.open(pack(picture, Tolerance.exact(), surveyor)) }

pub fn standard(picture: Picture) -> Scan { Scan.open(pack(picture, taken_by: surveyor)) }

pub fn just(length: F64) -> Range { Range.new(length, length) }

pub fn most_of(range: Range) -> F64 { range.most else F64.infinity() }

pub fn expect_range(range: Range, least: F64, most: F64) {
  expect (range.least - least).abs() <= 0.01 and (most_of(range) - most).abs() <= 0.01
}

pub fn expect_contains(outer: Range, inner: Range) {
  expect 0.0 <= outer.least <= inner.least <= most_of(inner) <= most_of(outer)
}

// A packed file's range has to contain the exact one, and lie within two limits.
pub fn expect_between(inner: Range, range: Range, low: F64, high: F64) {
  expect_contains(range, inner)
  expect_contains(Range.new(low, high), range)
}
