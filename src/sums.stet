// Running sums along each row of a tile. They give the least-squares plane through any part of a
// square with one subtraction for each row, and no visit to its pixels.

import ./plane { Estimate }
import ./square { Mask, Place, Square, tile_size }

// Totals over some measured pixels of one row, where z is the depth.
data RowSums { count: i32 = 0, x: i32 = 0, xx: i32 = 0, z: i32 = 0, xz: i32 = 0 }

// Totals over some measured pixels of a tile.
pub data Sums {
  count: Int = 0,
  x: Int = 0,
  y: Int = 0,
  xx: Int = 0,
  xy: Int = 0,
  yy: Int = 0,
  z: Int = 0,
  xz: Int = 0,
  yz: Int = 0,
}

// Item x of a row has the totals for the pixels to the left of x.
pub type RunningSums { rows: Box<[[RowSums; tile_size + 1]; tile_size]> }

pub fn RunningSums.new() -> RunningSums {
  RunningSums { rows: Box.of([[RowSums {}; tile_size + 1]; tile_size]) }
}

pub fn RunningSums.set_row(edit self, y: Place, depths: [u16; tile_size]) {
  edit row = @rows[y]
  var total = RowSums {}
  for column, depth in depths {
    x = i32(column)
    weight = i32(depth != 0)
    total.count += weight
    total.x += weight * x
    total.xx += weight * x * x
    total.z += i32(depth)
    total.xz += i32(depth) * x
    row[column + 1] = total
  }
}

// Adds up the measured pixels that are in both the square and the region.
pub fn RunningSums.over(self, square: Square, region: Mask) -> Sums {
  var sums = Sums {}
  columns = square.columns()
  for y in square.y..square.y + square.size {
    var pixels = region[y] & columns
    while pixels != 0 {
      // Adding the lowest bit clears the first run of ones, and sets the bit after it.
      carried = pixels +% (pixels & (u64(0) -% pixels))
      sums.add_run(y, @rows[y][pixels.trailing_zeros()], @rows[y][carried.trailing_zeros()])
      pixels &= carried
    }
  }

  sums
}

inline fn Sums.add_run(edit self, y: Place, start: RowSums, end: RowSums) {
  count = Int(end.count) - start.count
  x = Int(end.x) - start.x
  z = Int(end.z) - start.z
  @count += count
  @x += x
  @y += count * y
  @xx += Int(end.xx) - start.xx
  @xy += x * y
  @yy += count * y * y
  @z += z
  @xz += Int(end.xz) - start.xz
  @yz += z * y
}

// Returns the least-squares plane, or none if there are no pixels. Where they're all in one line,
// the plane is level across that line.
pub fn Sums.best_plane(self, square: Square) -> Estimate? {
  if @count == 0 { return none }

  // These are the covariances times count². They're exact, so a line's determinant is exactly 0.
  xx = F64(@count * @xx - @x * @x)
  xy = F64(@count * @xy - @x * @y)
  yy = F64(@count * @yy - @y * @y)
  xz = F64(@count * @xz - @x * @z)
  yz = F64(@count * @yz - @y * @z)
  determinant = xx * yy - xy * xy
  (slope_x, slope_y) = if determinant > 0.0 {
    ((xz * yy - yz * xy) / determinant, (yz * xx - xz * xy) / determinant)
  } else if @count > 1 {
    (xz / (xx + yy), yz / (xx + yy))
  } else {
    (0.0, 0.0)
  }

  to_center_x = F64(@count * (2 * square.x + square.size - 1) - 2 * @x) / 2.0
  to_center_y = F64(@count * (2 * square.y + square.size - 1) - 2 * @y) / 2.0
  center = (F64(@z) + slope_x * to_center_x + slope_y * to_center_y) / F64(@count)
  Estimate { center, slope_x, slope_y }
}
