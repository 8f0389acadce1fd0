// How far unpacking has got, for its proof.

part of scan

spec fn Scan.is_painted(self, canvas: Canvas, measured: Mask, left: Int, top: Int) -> Bool {
  every x: Place, y: Place {
    if left + x < @width() and top + y < @height() {
      @stored(left + x, top + y) == if is_in(measured, x, y) { canvas.rows[y][x] } else { 0 }
    }
  }
}

// Whether the depths are right in each tile before the one at (left, top), and in its first rows.
spec fn Scan.is_unpacked(self, depths: [u16], left: Int, top: Int, rows: Int) -> Bool {
  every x in 0..@width(), y in 0..@height() {
    if y < top or (y < top + tile_size and x < left) or (y < top + rows and x < left + tile_size) {
      @stored(x, y) is some(depth) and depths.get(y * @width() + x) == depth
    }
  }
}

// Whether the tile whose top left pixel is (left, top) breaks the format.
spec fn Scan.is_broken(self, left: Int, top: Int) -> Bool {
  any x: Place, y: Place {
    left + x < @width() and top + y < @height() and @stored(left + x, top + y) is none
  }
}
