// A depth picture as the sensor gives it.

import ./tolerance { Tolerance }

// A width or a height in pixels. The file has 16 bits for each.
pub type Side = Int where 0 <= it <= 65_535

// The depths are in millimeters, row by row from the top left, and 0 means that there's no reading.
pub type Picture {
  pub readonly width: Side,
  pub readonly height: Side,
  pub readonly depths: List<u16>,
} where depths.size == width * height

Picture is Equal

pub data WrongSize { width: Int, height: Int, depth_count: Int }

WrongSize is Shown {
  fn text(self) -> Text {
    "{@depth_count} depths don't make a picture of {@width} by {@height} (a side is 0 to 65535)"
  }
}

pub fn Picture.new(width: Int, height: Int, take depths: List<u16>) -> Picture fails WrongSize {
  if not (0 <= width <= 65_535 and 0 <= height <= 65_535 and depths.size == width * height) {
    fail WrongSize { width, height, depth_count: depths.size }
  }

  Picture { width, height, depths }
}

// The same as `new`, for a caller that knows that the sizes agree.
pub fn Picture.of(width: Side, height: Side, take depths: List<u16>) -> Picture {
  require depths.size == width * height

  Picture { width, height, depths }
}

// The depth at a pixel, where one beyond the border has no reading.
pub spec fn Picture.depth_or_zero(self, x: Int, y: Int) -> u16 {
  if 0 <= x < @width and 0 <= y < @height { @depths[y * @width + x] } else { 0 }
}

// Whether `stored` has the same size and the same missing pixels, and every other pixel is within
// the tolerance.
pub fn Picture.is_kept_by(self, stored: Picture, tolerance: Tolerance) -> Bool {
  claim result
    == (stored.width == @width
      and stored.height == @height
      and every i, measured in @depths { is_kept(measured, stored.depths[i], tolerance) })

  if stored.width != @width or stored.height != @height { return false }
  for i, measured in @depths {
    if not tolerance.accepts(measured, stored.depths[i]) { return false }
  }

  true
}

// The promise for one pixel. It's stated without rounding, and without the code that it judges.
pub spec fn is_kept(measured: u16, stored: u16, tolerance: Tolerance) -> Bool {
  if measured == 0 { return stored == 0 }
  mm = Int(measured)
  nanometers = 1_000_000 * Int(tolerance.base)
    + 1000 * Int(tolerance.per_meter) * mm
    + Int(tolerance.per_square_meter) * mm * mm

  stored != 0 and 1_000_000 * (stored - mm).abs() <= nanometers
}
