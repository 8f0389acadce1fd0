// Lists the squares that a picture was divided into.

part of scan

// The file has more squares than `outlines` was allowed to list. It may be sound.
pub data TooManySquares { limit: Int }

TooManySquares is Shown {
  fn text(self) -> Text {
    "the file is over the limit of {@limit} squares for listing outlines"
  }
}

// A square that has a reading and wasn't split. It may reach past the picture's border.
pub data Outline { x: Int, y: Int, size: Int, plane_count: Int }

// Lists the squares that the picture was divided into, tile by tile. A square takes 32 bytes here
// and can take under 2 bits in the file, so a file with more than `limit` of them is refused.
pub fn Scan.outlines(self, limit: Int = 3_000_000) -> List<Outline> fails Damaged | TooManySquares {
  claim never panics
  claim terminates

  // Whatever the file says, no more squares are held than the limit, even for a moment.
  claim before add_outline(listed, _) { listed.size < limit }
  claim if succeeds { result.size <= limit }

  if limit < 0 { fail TooManySquares { limit } }
  var outlines = List<Outline>()
  for top in 0..@height() by tile_size {
    for left in 0..@width() by tile_size {
      var (measured, patches) = @open_tile(left, top)
      while patches.next(@ladder, measured) is some((square, patch)) {
        decreases tile_area - patches.passed()

        if outlines.size >= limit { fail TooManySquares { limit } }
        (x, y) = (left + square.x, top + square.y)
        outline = Outline { x, y, size: square.size, plane_count: patch.plane_count() }
        add_outline(edit outlines, outline)
      }
    }
  }

  outlines
}

// This is all the memory that `outlines` takes. It has a name so that a claim can limit it.
fn add_outline(edit outlines: List<Outline>, outline: Outline) { outlines.push(outline) }
