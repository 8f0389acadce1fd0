// A pixel's position in a picture.

import ./picture { Side }

// Its column and its row. Callers can't import this name, so the public calls spell it out.
pub type Pixel = (Int, Int)

pub fn is_inside(pixel: Pixel, width: Side, height: Side) -> Bool {
  0 <= pixel.0 < width and 0 <= pixel.1 < height
}

pub fn is_in_largest_picture(pixel: Pixel) -> Bool { is_inside(pixel, 65_535, 65_535) }
