// The line through two taps in the picture, as pixels.

import ./picture { Side }
import ./pixel { Pixel, is_in_largest_picture, is_inside }

pub data Track { from: Pixel, to: Pixel }
  where is_in_largest_picture(from) and is_in_largest_picture(to) and from != to

// Puts two taps in one order, so that floats round the same way for both.
pub fn Track.through(a: Pixel, b: Pixel) -> Track {
  require is_in_largest_picture(a), is_in_largest_picture(b), a != b

  if a < b { Track { from: a, to: b } } else { Track { from: b, to: a } }
}

// The same pixels, in the other order.
pub fn Track.reversed(self) -> Track { Track { from: @to, to: @from } }

// How many steps it takes from one tap to the other. A step is a column, or a row if the track is
// steeper than 45 degrees.
pub fn Track.length(self) -> Int { max((@to.0 - @from.0).abs(), (@to.1 - @from.1).abs()) }

// Returns the pixel that's this many steps from the first tap.
pub fn Track.pixel(self, step: Int) -> Pixel {
  require 0 <= step <= 65_535
  claim max((result.0 - @from.0).abs(), (result.1 - @from.1).abs()) == step

  (
    @from.0 + nearest((@to.0 - @from.0) * step, @length()),
    @from.1 + nearest((@to.1 - @from.1) * step, @length()),
  )
}

// Returns the whole number that's nearest to a fraction, or the lower of two that are as near.
fn nearest(top: Int, bottom: Int) -> Int {
  require -(1 << 32) <= top <= 1 << 32, 1 <= bottom <= 65_535
  claim -bottom <= 2 * (result * bottom - top) < bottom

  (2 * top + bottom - 1).floor_div(2 * bottom)
}

// Lists the pixels from one tap to the other, including both.
pub fn Track.between(self) -> List<Pixel> {
  claim result.size == @length() + 1 and every step, pixel in result { pixel == @pixel(step) }
  claim result[0] == @from and result[result.size - 1] == @to
  claim every pixel in result {
    min(@from.0, @to.0) <= pixel.0 <= max(@from.0, @to.0)
      and min(@from.1, @to.1) <= pixel.1 <= max(@from.1, @to.1)
  }

  List.filled_by(@length() + 1, step => @pixel(step))
}

// Lists the second tap, and the pixels beyond it until the track leaves the picture.
pub fn Track.onward(self, width: Side, height: Side) -> List<Pixel> {
  require is_inside(@to, width, height)
  claim never panics
  claim terminates
  claim result.size >= 1 and result[0] == @to
  claim every i, pixel in result {
    pixel == @pixel(@length() + i) and is_inside(pixel, width, height)
  }

  claim not is_inside(@pixel(@length() + result.size), width, height)

  var pixels = List<Pixel>()
  loop {
    decreases 65_535 - pixels.size

    pixel = @pixel(@length() + pixels.size)
    if not is_inside(pixel, width, height) { return pixels }
    pixels.push(pixel)
  }
}
