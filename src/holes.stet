// Stores exactly which of a tile's pixels have readings. This is kept apart from the planes, so a
// hole in a wall never causes the wall to be split.
//
// Each square, starting with the whole tile, is written as one of these:
//
//   0      every pixel has a reading
//   1 0    none has
//   1 1    some have. For a square of 4 by 4, a bit for each pixel follows, row by row, which is set
//          for a reading. For a larger one, its four quarters follow
//
// Pixels beyond the picture's border are ignored.

must not panic

import ./bits { Reader, Writer }
import ./damaged { Damaged }
import ./square { Mask, Square, tile_area, tile_size }

const bitmap_size = 4

// `inside` has the pixels that are in the picture, and `measured` those of them with readings.
pub fn write(measured: Mask, inside: Mask, edit output: Writer) {
  var missing = inside
  for y in 0..tile_size { missing[y] &= ~measured[y] }

  var square = Square.whole_tile()
  loop {
    decreases (tile_area - square.start(), square.size)

    has_holes = square.meets(missing)
    is_mixed = has_holes and square.meets(measured)
    output.flag(has_holes)
    if has_holes { output.flag(is_mixed) }
    if is_mixed and square.size > bitmap_size {
      square = square.quarter(0)
      continue
    }

    if is_mixed {
      for row in measured[square.y..square.y + square.size] {
        output.field(Int((row >> square.x) % 16), bitmap_size)
      }
    }

    square = square.next() else return
  }
}

// Returns the pixels that have readings.
pub fn read(inside: Mask, edit input: Reader) -> Mask fails Damaged {
  var measured = inside, square = Square.whole_tile()
  loop {
    decreases (tile_area - square.start(), square.size)

    if input.flag() {
      is_mixed = input.flag()
      if is_mixed and square.size > bitmap_size {
        square = square.quarter(0)
        continue
      }

      // Past its first 16 bits this is all zeros, as a larger square here has no readings.
      var bitmap = if is_mixed { u64(input.field(16)) } else { 0 }
      columns = square.columns()
      for edit row in measured[square.y..square.y + square.size] {
        row &= ~columns | ((bitmap % 16) <<% square.x)
        bitmap >>= bitmap_size
      }
    }

    square = square.next() else return measured
  }
}
