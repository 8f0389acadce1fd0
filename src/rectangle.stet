// The pixels that are to be blanked.

import ./picture { Side }
import ./pixel { Pixel, is_in_largest_picture }
import ./square { Mask, Place, is_in, tile_size }

// It includes its last column and its last row.
pub type Rectangle { left: Side, top: Side, right: Side, bottom: Side }
  where left <= right and top <= bottom

pub spec fn Rectangle.has(self, x: Int, y: Int) -> Bool {
  @left <= x <= @right and @top <= y <= @bottom
}

// Whether (x, y) is in the rectangle that has these opposite corners, or on its border.
pub spec fn is_between(a: Pixel, b: Pixel, x: Int, y: Int) -> Bool {
  (a.0 <= x <= b.0 or b.0 <= x <= a.0) and (a.1 <= y <= b.1 or b.1 <= y <= a.1)
}

// The two pixels are opposite corners, in either order.
pub fn Rectangle.between(a: Pixel, b: Pixel) -> Rectangle {
  require is_in_largest_picture(a), is_in_largest_picture(b)
  claim every x: Int, y: Int { result.has(x, y) == is_between(a, b, x, y) }

  Rectangle { left: min(a.0, b.0), top: min(a.1, b.1), right: max(a.0, b.0), bottom: max(a.1, b.1) }
}

// Whether it has a pixel of the tile whose top left pixel is (left, top).
pub fn Rectangle.touches(self, left: Size, top: Size) -> Bool {
  claim result == any x: Place, y: Place { @has(left + x, top + y) }

  prove if left <= @right
      and @left < left + tile_size
      and top <= @bottom
      and @top < top + tile_size {
    @has(left + max(@left - left, 0), top + max(@top - top, 0))
  }

  left <= @right and @left < left + tile_size and top <= @bottom and @top < top + tile_size
}

// Returns the pixels of a mask that it doesn't have, in the tile whose top left pixel is
// (left, top).
pub fn Rectangle.cut_from(self, mask: Mask, left: Size, top: Size) -> Mask {
  claim every x: Place, y: Place {
    is_in(result, x, y) == (is_in(mask, x, y) and not @has(left + x, top + y))
  }

  var columns = u64(0), rest = mask
  for x in 0..tile_size {
    invariant every k in 0..tile_size {
      has_bit(columns, k) == (k < x and @left <= left + k <= @right)
    }

    if @left <= left + x <= @right { columns |= u64(1) << x }
  }

  for y in 0..tile_size {
    if @top <= top + y <= @bottom { rest[y] &= ~columns }
  }

  rest
}
