// The pixels that are to be blanked.

import ./picture { Side }
import ./square { Mask, Place, is_in, tile_size }
import ./track { Pixel, is_possible }

// It includes its last column and its last row.
pub type Rectangle { left: Side, top: Side, right: Side, bottom: Side }
  where left <= right and top <= bottom

// The two pixels are opposite corners, in either order.
pub fn Rectangle.between(a: Pixel, b: Pixel) -> Rectangle {
  require is_possible(a), is_possible(b)

  Rectangle { left: min(a.0, b.0), top: min(a.1, b.1), right: max(a.0, b.0), bottom: max(a.1, b.1) }
}

// Whether it has a pixel of the tile whose top left pixel is (left, top).
pub fn Rectangle.touches(self, left: Size, top: Size) -> Bool {
  left <= @right and @left < left + tile_size and top <= @bottom and @top < top + tile_size
}

// Returns the pixels of a mask that it doesn't have, in the tile whose top left pixel is
// (left, top).
pub fn Rectangle.cut_from(self, mask: Mask, left: Size, top: Size) -> Mask {
  var columns = u64(0), rest = mask
  for x in 0..tile_size {
    if @left <= left + x <= @right { columns |= u64(1) << x }
  }

  for y in 0..tile_size {
    if @top <= top + y <= @bottom { rest[y] &= ~columns }
  }

  rest
}
