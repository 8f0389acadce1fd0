// Why blanking each tile that a rectangle touches blanks just the rectangle.

part of scan

// Whether a tile that the rectangle touches breaks the format.
spec fn Scan.has_broken_tile_in(self, area: Rectangle) -> Bool {
  any i in 0..@file.tiles.size {
    (left, top) = @corner_of(i)
    area.touches(left, top) and @is_broken(left, top)
  }
}

// The top left pixel of the tile that has this index.
spec fn Scan.corner_of(self, index: Int) -> (Size, Size) {
  require 0 <= index < @file.tiles.size
  claim result.0 < @width() and result.1 < @height()

  across = tiles_along(@width())
  (index % across * tile_size, index / across * tile_size)
}

// Whether these bytes give each pixel of a tile its depth, apart from those in the rectangle.
spec fn Scan.is_blanked(self, bytes: [u8], area: Rectangle, left: Size, top: Size) -> Bool {
  opaque
  left < @width() and top < @height() and every x: Place, y: Place {
    if left + x < @width() and top + y < @height() {
      tile_depth(bytes, @ladder, @inside(left, top), x, y)
        == if area.has(left + x, top + y) { some(0) } else { @stored(left + x, top + y) }
    }
  }
}

spec fn Scan.is_blanked_at(self, index: Int, bytes: [u8], area: Rectangle) -> Bool {
  opaque
  if not (0 <= index < @file.tiles.size) { return false }
  (left, top) = @corner_of(index)
  if area.touches(left, top) {
    not @is_broken(left, top) and @is_blanked(bytes, area, left, top)
  } else {
    bytes == @file.tiles[index]
  }
}

proof fn tiles_are_blanked(scan: Scan, file: Container, area: Rectangle) {
  require identical(file.header, scan.file.header)
  require every i, bytes in file.tiles { scan.is_blanked_at(i, bytes, area) }

  claim not scan.has_broken_tile_in(area)
  claim every x in 0..scan.width(), y in 0..scan.height() {
    stored_depth(file, x, y) == if area.has(x, y) { some(0) } else { scan.stored(x, y) }
  } by {
    pixel_is_blanked(scan, file, area, x, y)
  }
}

proof fn pixel_is_blanked(scan: Scan, file: Container, area: Rectangle, x: Int, y: Int) {
  require identical(file.header, scan.file.header), 0 <= x < scan.width(), 0 <= y < scan.height()
  require every i, bytes in file.tiles { scan.is_blanked_at(i, bytes, area) }

  claim stored_depth(file, x, y) == if area.has(x, y) { some(0) } else { scan.stored(x, y) }

  index = y / tile_size * tiles_along(scan.width()) + x / tile_size
  prove 0 <= index < file.tiles.size
  prove scan.corner_of(index) == (x - x % tile_size, y - y % tile_size)
  prove scan.is_blanked_at(index, file.tiles[index], area)
}

// Whether each patch gives its readings their depths, and the first `count` pixels' readings have
// one.
spec fn Scan.is_divided(self, division: Division, left: Int, top: Int, count: Int) -> Bool {
  (every square, patch in division { @is_patch_of(patch, square, left, top) })
    and every x: Place, y: Place {
      if turn(x, y) < count and @stored(left + x, top + y) is some(depth) and depth != 0 {
        is_covered(division, x, y, tile_size)
      }
    }
}

spec fn Scan.is_patch_of(self, patch: Patch, square: Square, left: Int, top: Int) -> Bool {
  patch.is_for(@ladder, square) and every x: Place, y: Place {
    if square.has(x, y) and @stored(left + x, top + y) is some(depth) and depth != 0 {
      patch.depth_at(x, y) == depth
    }
  }
}

// A tile's earlier patches still fit whichever of its readings are left.
proof fn division_fits(scan: Scan, earlier: Division, tile: Tile, left: Int, top: Int) {
  require scan.is_divided(earlier, left, top, tile_area), tile.ladder == scan.ladder
  require every x: Place, y: Place {
    tile.depth(x, y) == 0 or scan.stored(left + x, top + y) == tile.depth(x, y)
  }

  claim is_kept_by_all(tile, earlier) and can_cover(tile, earlier, Square.whole_tile())
}
