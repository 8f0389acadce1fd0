// Running sums along each row of a tile. They give the least-squares plane through any part of a
// square with one subtraction for each row, and no visit to its pixels.

import ./plane { Estimate }
import ./square { Mask, Place, Square, tile_size }

// Totals over some measured pixels of one row, where z is the depth. Several share each word, so
// that one addition or subtraction does them all. A row's totals are under 2^7 for the count, 2^11
// for x, 2^17 for xx, 2^22 for z and 2^27 for xz, so none carries into the next.
data RowSums {
  positions: u64 = 0,  // The count is at bit 0, x at bit 16 and xx at bit 32.
  depths: u64 = 0,     // z is at bit 0, and xz at bit 32.
}

const position_terms: List<u64> =
  List.filled_by(tile_size, x => u64(1 + (x << 16) + ((x * x) << 32)))

// Totals over some measured pixels of a tile.
pub data Sums {
  count: Int = 0,
  x: Int = 0,
  y: Int = 0,
  xx: Int = 0,
  xy: Int = 0,
  yy: Int = 0,
  z: Int = 0,
  xz: Int = 0,
  yz: Int = 0,
}

// Whether the totals are within what this many rows can hold. It's loose, but rules out overflow.
pub spec fn Sums.could_be_of(self, rows: Int) -> Bool {
  0 <= @count <= rows << 8
    and 0 <= @x <= rows << 16
    and 0 <= @y <= rows << 14
    and 0 <= @xx <= rows << 32
    and 0 <= @xy <= rows << 22
    and 0 <= @yy <= rows << 20
    and 0 <= @z <= rows << 32
    and 0 <= @xz <= rows << 32
    and 0 <= @yz <= rows << 38
}

// Item x of a row has the totals for the pixels to the left of x.
pub type RunningSums { rows: Box<[[RowSums; tile_size + 1]; tile_size]> }

pub fn RunningSums.new() -> RunningSums {
  RunningSums { rows: Box.of([[RowSums {}; tile_size + 1]; tile_size]) }
}

pub fn RunningSums.set_row(edit self, y: Place, depths: [u16; tile_size]) {
  edit row = @rows[y]
  var total = RowSums {}
  for x, depth in depths {
    total.positions +%= if depth != 0 { position_terms[x] } else { 0 }
    total.depths +%= u64(depth) * u64(1 + (x << 32))
    row[x + 1] = total
  }
}

// Adds up the measured pixels that are in both the square and the region.
pub simd fn RunningSums.over(self, square: Square, region: Mask) -> Sums {
  claim result.could_be_of(tile_size)

  var sums = Sums {}
  columns = square.columns()
  for y in square.y..square.y + square.size {
    invariant sums.could_be_of(y - square.y)

    var pixels = region[y] & columns, row = RowSums {}
    while pixels != 0 {
      decreases pixels

      // Adding the lowest bit clears the first run of ones, and sets the bit after it.
      carried = pixels +% (pixels & (u64(0) -% pixels))
      (start, end) = (@rows[y][pixels.trailing_zeros()], @rows[y][carried.trailing_zeros()])
      row.positions +%= end.positions -% start.positions
      row.depths +%= end.depths -% start.depths
      pixels &= carried
    }

    sums.add_row(y, row)
  }

  sums
}

inline fn Sums.add_row(edit self, y: Place, row: RowSums) {
  count = Int(u8.wrap(row.positions))
  x = Int(u16.wrap(row.positions >> 16))
  z = Int(u32.wrap(row.depths))
  @count += count
  @x += x
  @y += count * y
  @xx += Int(row.positions >> 32)
  @xy += x * y
  @yy += count * y * y
  @z += z
  @xz += Int(row.depths >> 32)
  @yz += z * y
}

// Returns the least-squares plane, or none if there are no pixels. Where they're all in one line,
// the plane is level across that line.
pub fn Sums.best_plane(self, square: Square) -> Estimate? {
  proved require @could_be_of(tile_size)
  claim never panics

  if @count == 0 { return none }

  // These are the covariances times count². They're exact, so a line's determinant is exactly 0.
  xx = F64(@count * @xx - @x * @x)
  xy = F64(@count * @xy - @x * @y)
  yy = F64(@count * @yy - @y * @y)
  xz = F64(@count * @xz - @x * @z)
  yz = F64(@count * @yz - @y * @z)
  determinant = xx * yy - xy * xy
  (slope_x, slope_y) = if determinant > 0.0 {
    ((xz * yy - yz * xy) / determinant, (yz * xx - xz * xy) / determinant)
  } else if @count > 1 {
    (xz / (xx + yy), yz / (xx + yy))
  } else {
    (0.0, 0.0)
  }

  to_center_x = F64(@count * (2 * square.x + square.size - 1) - 2 * @x) / 2.0
  to_center_y = F64(@count * (2 * square.y + square.size - 1) - 2 * @y) / 2.0
  center = (F64(@z) + slope_x * to_center_x + slope_y * to_center_y) / F64(@count)
  Estimate { center, slope_x, slope_y }
}
