// Stores exactly which of a tile's pixels have readings. This is kept apart from the planes, so a
// wall needn't be split around a hole.
//
// Each square, starting with the whole tile, is written as one of these:
//
//   0      every pixel has a reading
//   1 0    none has
//   1 1    some have. For a square of 4 by 4, a bit for each pixel follows, row by row, which is set
//          for a reading. For a larger one, its four quarters follow
//
// Pixels beyond the picture's border are ignored.

must not panic

import ./bits { Reader, Writer, field_at, flag_at }
import ./damaged { Damaged }
import ./square {
  Mask, Place, Square, has_its_turns, is_in, passed, same_pixels, tile_area, tile_size, turn,
}

const bitmap_size = 4

// Returns what's left of `mask` after the holes in this square and in those that follow it.
pub spec fn holes_at(file: [u8], at: Int, next: Square?, mask: Mask) -> (Mask, Int)? {
  opaque

  decreases (tile_area - passed(next), if next is some(square) { square.size } else { 0 })

  square = next else return (mask, at)
  (has_holes, after_first) = try flag_at(file, at)
  if not has_holes { return holes_at(file, after_first, square.next(), mask) }
  (is_mixed, after_second) = try flag_at(file, after_first)
  if is_mixed and square.size > bitmap_size {
    return holes_at(file, after_second, square.quarter(0), mask)
  }

  (bitmap, end) = if is_mixed { try field_at(file, after_second, 16) } else { (0, after_second) }
  holes_at(file, end, square.next(), punched(mask, square, u16(bitmap)))
}

spec fn punched(mask: Mask, square: Square, bitmap: u16) -> Mask {
  var rest = mask
  punch(edit rest, square, bitmap)
  rest
}

// Whether a bitmap has the pixel of a square. Only its top left 4 by 4 can be in one.
spec fn is_marked(bitmap: u16, square: Square, x: Place, y: Place) -> Bool {
  (column, row) = (x - square.x, y - square.y)
  column < bitmap_size and row < bitmap_size and has_bit(bitmap, bitmap_size * row + column)
}

// `inside` has the pixels that are in the picture, and `measured` those of them with readings.
pub fn write(measured: Mask, inside: Mask, edit output: Writer) {
  proved require every x: Place, y: Place {
    if is_in(measured, x, y) { is_in(inside, x, y) }
  }

  claim output.position() <= (old output).position() + 200 * tile_area
  claim every file: List<u8> {
    if output.starts(file) {
      holes_at(file, (old output).position(), Square.whole_tile(), inside)
        == some((measured, output.position()))
    }
  }

  missing = without(inside, measured)
  var square = Square.whole_tile()
  spec var so_far = inside
  loop {
    invariant output.position()
      <= (old output).position() + 200 * square.start() + 2 * (tile_size - square.size)
    invariant is_done_up_to(so_far, square.start(), measured, inside)
    invariant every file: List<u8> {
      if output.starts(file) {
        holes_at(file, (old output).position(), Square.whole_tile(), inside)
          == holes_at(file, output.position(), square, so_far)
      }
    }

    decreases (tile_area - square.start(), square.size)

    has_holes = square.meets(missing)
    is_mixed = has_holes and square.meets(measured)
    output.flag(has_holes)
    if has_holes { output.flag(is_mixed) }
    if is_mixed and square.size > bitmap_size {
      square = square.quarter(0)
      continue
    }

    bitmap = if is_mixed { bitmap_of(measured, square) } else { 0 }
    if is_mixed { output.field(bitmap, 16) }
    proof has_its_turns(square)
    spec so_far = if has_holes { punched(so_far, square, bitmap) } else { so_far }
    prove is_done_up_to(so_far, square.end(), measured, inside)
    proof if square.end() == tile_area { same_pixels(so_far, measured) }
    prove every file: List<u8> {
      if output.starts(file) {
        holes_at(file, (old output).position(), Square.whole_tile(), inside)
          == holes_at(file, output.position(), square.next(), so_far)
      }
    }

    square = square.next() else return
  }
}

// What a reader has once it has passed this many pixels.
spec fn is_done_up_to(mask: Mask, count: Int, measured: Mask, inside: Mask) -> Bool {
  every x: Place, y: Place {
    is_in(mask, x, y)
      == if turn(x, y) < count { is_in(measured, x, y) } else { is_in(inside, x, y) }
  }
}

fn without(mask: Mask, others: Mask) -> Mask {
  claim every x: Place, y: Place {
    is_in(result, x, y) == (is_in(mask, x, y) and not is_in(others, x, y))
  }

  var rest = mask
  for y in 0..tile_size { rest[y] &= ~others[y] }
  rest
}

fn bitmap_of(measured: Mask, square: Square) -> u16 {
  require square.size == bitmap_size
  claim every x: Place, y: Place {
    if square.has(x, y) { is_marked(result, square, x, y) == is_in(measured, x, y) }
  }

  var bitmap = u16(0)
  for row in 0..bitmap_size {
    invariant every k in 0..16 {
      has_bit(bitmap, k)
        == (k < bitmap_size * row and is_in(measured, square.x + k % 4, square.y + k / 4))
    }

    bitmap |= u16((measured[square.y + row] >> square.x) % 16) <<% (bitmap_size * row)
  }

  bitmap
}

// Returns the pixels that have readings.
pub fn read(inside: Mask, edit input: Reader) -> Mask fails Damaged {
  spec whole = holes_at(old input.bytes, old input.position, Square.whole_tile(), inside)
  claim whole == if succeeds { some((result, input.position)) } else { none }
  claim if succeeds {
    every x: Place, y: Place {
      if is_in(result, x, y) { is_in(inside, x, y) }
    }
  }

  var measured = inside, square = Square.whole_tile()
  loop {
    invariant whole == holes_at(input.bytes, input.position, square, measured)

    decreases (tile_area - square.start(), square.size)

    if input.flag() {
      is_mixed = input.flag()
      if is_mixed and square.size > bitmap_size {
        square = square.quarter(0)
        continue
      }

      punch(edit measured, square, if is_mixed { u16(input.field(16)) } else { 0 })
    }

    square = square.next() else return measured
  }
}

// Removes the square's pixels from the mask, apart from those in the bitmap.
fn punch(edit mask: Mask, square: Square, bitmap: u16) {
  claim every x: Place, y: Place {
    is_in(mask, x, y)
      == (is_in(old mask, x, y) and (not square.has(x, y) or is_marked(bitmap, square, x, y)))
  }

  columns = square.columns()
  for y in square.y..square.y + square.size { mask[y] &= ~columns | bitmap_row(bitmap, square, y) }
}

inline fn bitmap_row(bitmap: u16, square: Square, y: Place) -> u64 {
  require y >= square.y
  claim every x in square.x..tile_size { has_bit(result, x) == is_marked(bitmap, square, x, y) }

  row = y - square.y
  if row < bitmap_size { u64((bitmap >> (bitmap_size * row)) % 16) <<% square.x } else { 0 }
}
