// Why the vector test of a plane is exactly the promise for each pixel.

part of tile

spec fn is_table_of(errors: [u16], tolerance: Tolerance) -> Bool {
  every depth, error in errors { depth <= 65_535 and error == tolerance.at(u16(depth)) }
}

// Whether a pixel has this depth, and the floor and the ceiling for this allowed error.
spec fn Pixels.holds(self, x: Int, y: Int, depth: u16, error: u16) -> Bool {
  require 0 <= x < tile_size, 0 <= y < tile_size

  (low, high) = (Int(depth) - error, Int(depth) + error)
  @depths[y][x] == depth
    and @floors[y][x] == (if low <= 1 { -unbounded } else { low * millimeter })
    and @ceilings[y][x]
      == if depth == 0 or high >= 65_535 { unbounded } else { (high + 1) * millimeter - 1 }
}

spec fn Pixels.has_same_row(self, other: Pixels, y: Place) -> Bool {
  @depths[y] == other.depths[y]
    and @floors[y] == other.floors[y]
    and @ceilings[y] == other.ceilings[y]
}

spec fn Rooms.are_fits(self) -> Bool {
  every k in 0..lanes { @above[k] >= 0 and @below[k] >= 0 }
}

spec fn Tile.fits_lanes(self, plane: Plane, x: Place, y: Place, used: u32, count: Int) -> Bool {
  every k in 0..count {
    if has_bit32(used, k) and x + k < tile_size { @allows(x + k, y, plane.depth_at(x + k, y)) }
  }
}

// The same as `fits`, for the pixels that come before this column of this row.
spec fn Tile.fits_before(
  self,
  plane: Plane,
  square: Square,
  region: Mask,
  column: Int,
  row: Int,
) -> Bool {
  every x: Place, y: Place {
    if square.has(x, y) and is_in(region, x, y) and (y < row or (y == row and x < column)) {
      @allows(x, y, plane.depth_at(x, y))
    }
  }
}

spec fn are_used(square: Square, region: Mask, x: Place, y: Place, used: u32) -> Bool {
  every k in 0..lanes {
    has_bit32(used, k) == (square.has(x + k, y) and is_in(region, x + k, y))
  }
}

proof fn fits_more(
  tile: Tile,
  plane: Plane,
  square: Square,
  region: Mask,
  x: Place,
  y: Place,
  used: u32,
) {
  require are_used(square, region, x, y, used), plane.is_for(tile.ladder, square)
  claim tile.fits_before(plane, square, region, x + lanes, y)
    == (tile.fits_before(plane, square, region, x, y) and tile.fits_lanes(plane, x, y, used, lanes))
  claim every k in 0..lanes {
    if has_bit32(used, k) {
      x + k < tile_size and Int(plane.height_at(x + k, y)).abs() <= 1 << 29
    }
  } by {
    if has_bit32(used, k) { stays_in_range(plane, tile.ladder, square, x + k, y) }
  }
}
