// Decodes a whole picture.

part of scan

// The picture has more pixels than `unpack` was allowed to build. The file may be sound.
pub data TooLarge { width: Int, height: Int, limit: Int }

TooLarge is Shown {
  fn text(self) -> Text {
    "a picture of {@width} by {@height} is over the limit of {@limit} pixels for unpacking"
  }
}

// Decodes every pixel. A picture with no readings takes 2 bytes a pixel here and almost nothing in
// the file, so one of more than `limit` pixels is refused.
pub fn Scan.unpack(self, limit: Int = 50_000_000) -> Picture fails Damaged | TooLarge {
  claim never panics
  claim terminates

  // Whatever the file says, no room is made for more pixels than the limit, even for a moment.
  claim before allocate_depths(count) { count <= limit }
  claim (fails TooLarge) == (@width() * @height() > limit)

  claim if succeeds { result.width == @width() and result.height == @height() }
  claim if succeeds {
    every x in 0..@width(), y in 0..@height() { @stored(x, y) == result.depth_or_zero(x, y) }
  }

  claim if fails Damaged(_) {
    any x in 0..@width(), y in 0..@height() { @stored(x, y) is none }
  }

  (width, height) = (@width(), @height())
  if width * height > limit { fail TooLarge { width, height, limit } }
  var depths = allocate_depths(width * height), canvas = Canvas.new()
  for top in 0..height by tile_size {
    invariant depths.size == width * height and @is_unpacked(depths, 0, top, 0)

    for left in 0..width by tile_size {
      // The tiles to the left and above are done.
      invariant @is_unpacked(depths, left, top, 0)

      measured = @paint_tile(left, top, edit canvas)
      for y in 0..min(height - top, tile_size) {
        @copy_row(canvas, measured, left, top, y, edit depths)
      }
    }
  }

  Picture.of(width, height, depths)
}

// This is all the memory that `unpack` takes. It has a name so that a claim can limit it.
fn allocate_depths(count: Size) -> List<u16> { List.filled(count, u16(0)) }

// Unless the caller raises the limit, no file unpacks to more than 50,000,000 pixels.
pub proof fn unpack_is_limited(scan: Scan) {
  claim if scan.unpack() returns whole { whole.depths.size <= 50_000_000 }
}

// Where the whole picture can be unpacked, asking for any one pixel gives the same depth.
pub proof fn depth_at_agrees_with_unpack(scan: Scan, limit: Int, x: Int, y: Int) {
  require 0 <= x < scan.width(), 0 <= y < scan.height()
  claim if scan.unpack(limit) returns whole {
    depth = whole.depths[y * whole.width + x]
    scan.depth_at(x, y) == if depth == 0 { none } else { some(depth) }
  }
}

inline fn Scan.copy_row(
  self,
  canvas: Canvas,
  measured: Mask,
  left: Size,
  top: Size,
  y: Place,
  edit depths: [u16],
) {
  require left < @width(), top + y < @height(), depths.size == @width() * @height()
  proved require @is_painted(canvas, measured, left, top), @is_unpacked(depths, left, top, y)
  claim @is_unpacked(depths, left, top, y + 1)

  start = (top + y) * @width() + left
  end = start + min(@width() - left, tile_size)
  canvas.copy_row(y, measured[y], edit depths[start..end])
}

// Whether the depths are right in each tile before the one at (left, top), and in its first rows.
spec fn Scan.is_unpacked(self, depths: [u16], left: Int, top: Int, rows: Int) -> Bool {
  every x in 0..@width(), y in 0..@height() {
    if y < top or (y < top + tile_size and x < left) or (y < top + rows and x < left + tile_size) {
      @stored(x, y) is some(depth) and depths.get(y * @width() + x) == depth
    }
  }
}
