// Reads one of a file's tiles, for the other parts.

part of scan

// Returns the pixels of the tile that have readings, which are then right on the canvas.
fn Scan.paint_tile(self, left: Size, top: Size, edit canvas: Canvas) -> Mask fails Damaged {
  require left < @width(), top < @height()
  proved require left % tile_size == 0, top % tile_size == 0
  claim never panics
  claim terminates
  claim if succeeds { @is_painted(canvas, result, left, top) }
  claim if succeeds {
    every x: Place, y: Place {
      if is_in(result, x, y) { left + x < @width() and top + y < @height() }
    }
  }

  claim fails == @is_broken(left, top)

  var (measured, patches) = @open_tile(left, top)
  spec first = patches
  while patches.next(@ladder, measured) is some((square, patch)) {
    invariant every x: Place, y: Place {
      if is_in(measured, x, y) {
        first.depth(@ladder, measured, x, y)
          == if turn(x, y) < patches.passed() {
            some(canvas.rows[y][x])
          } else {
            patches.depth(@ladder, measured, x, y)
          }
      }
    }

    decreases tile_area - patches.passed()

    proof has_its_turns(square)
    canvas.paint(square, patch)
  }

  measured
}

// Reads the holes of the tile whose top left pixel is (left, top), and stops before its patches.
fn Scan.open_tile(self, left: Size, top: Size) -> (Mask, PatchReader) fails Damaged {
  require left < @width(), top < @height()
  proved require left % tile_size == 0, top % tile_size == 0
  claim if succeeds { result.1.passed() == 0 }
  claim if succeeds {
    every x: Place, y: Place {
      if is_in(result.0, x, y) { left + x < @width() and top + y < @height() }
    }
  }

  claim every x: Place, y: Place {
    if left + x < @width() and top + y < @height() {
      @stored(left + x, top + y)
        == if succeeds {
          if is_in(result.0, x, y) { result.1.depth(@ladder, result.0, x, y) } else { some(0) }
        } else {
          none
        }
    }
  }

  var input = Reader.new(@file.tiles[top / tile_size * tiles_along(@width()) + left / tile_size])
  measured = holes.read(@inside(left, top), edit input)
  (measured, PatchReader.new(input))
}

// Returns the pixels that the picture covers, in the tile whose top left pixel is (left, top).
inline fn Scan.inside(self, left: Size, top: Size) -> Mask {
  require left < @width(), top < @height()

  top_left(min(@width() - left, tile_size), min(@height() - top, tile_size))
}

// Whether the canvas and the mask give each pixel of the tile its stored depth.
spec fn Scan.is_painted(self, canvas: Canvas, measured: Mask, left: Int, top: Int) -> Bool {
  every x: Place, y: Place {
    if left + x < @width() and top + y < @height() {
      @stored(left + x, top + y) == if is_in(measured, x, y) { canvas.rows[y][x] } else { 0 }
    }
  }
}

// Whether the tile whose top left pixel is (left, top) breaks the format.
spec fn Scan.is_broken(self, left: Int, top: Int) -> Bool {
  any x: Place, y: Place {
    left + x < @width() and top + y < @height() and @stored(left + x, top + y) is none
  }
}
