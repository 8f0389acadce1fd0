// Why a file whose tiles each keep the promise unpacks to a picture that keeps it.

part of depthplanes

// Whether these bytes keep the promise for the tile whose top left pixel is (left, top).
spec fn keeps_tile(
  bytes: [u8],
  original: Picture,
  allowed: Tolerance,
  left: Int,
  top: Int,
) -> Bool {
  opaque
  if not (0 <= left < original.width and 0 <= top < original.height) { return false }
  inside = top_left(min(original.width - left, tile_size), min(original.height - top, tile_size))
  bytes.size > 0 and every x: Place, y: Place {
    tile_depth(bytes, Ladder.new(allowed), inside, x, y) is some(stored)
      and picture.is_kept(original.depth_or_zero(left + x, top + y), stored, allowed)
  }
}

spec fn keeps_tiles(tiles: [TileBytes], original: Picture, allowed: Tolerance) -> Bool {
  opaque
  across = tiles_along(original.width)
  every i, bytes in tiles {
    across > 0
      and keeps_tile(bytes, original, allowed, i % across * tile_size, i / across * tile_size)
  }
}

proof fn one_more_tile(
  tiles: [TileBytes],
  bytes: TileBytes,
  original: Picture,
  allowed: Tolerance,
  left: Int,
  top: Int,
) {
  spec across = tiles_along(original.width)

  require 0 <= left < original.width, 0 <= top, left % tile_size == 0, top % tile_size == 0
  require tiles.size == top / tile_size * across + left / tile_size
  require keeps_tiles(tiles, original, allowed), keeps_tile(bytes, original, allowed, left, top)

  claim keeps_tiles(tiles + [bytes], original, allowed)
}

spec fn keeps_pixel(contents: Container, original: Picture, x: Int, y: Int) -> Bool {
  scan.stored_depth(contents, x, y) is some(stored)
    and picture.is_kept(original.depth_or_zero(x, y), stored, contents.header.tolerance)
}

proof fn reads_back(file: List<u8>, contents: Container, original: Picture) {
  spec allowed = contents.header.tolerance

  require contents.header.width == original.width, contents.header.height == original.height
  require keeps_tiles(contents.tiles, original, allowed), contents.is_held_by(file)

  claim original.is_kept_by(Scan.open(file).unpack(original.depths.size), allowed)

  prove every x in 0..original.width, y in 0..original.height {
    keeps_pixel(contents, original, x, y)
  }

  stored = Scan.open(file).unpack(original.depths.size)
  prove every i, measured in original.depths {
    picture.is_kept(measured, stored.depths[i], allowed)
  } by {
    (x, y) = (i % original.width, i / original.width)
    prove keeps_pixel(contents, original, x, y)
  }
}

proof fn higher_limit_gives_the_same(opened: Scan, lower: Int, higher: Int) {
  require lower <= higher, opened.unpack(lower) succeeds

  claim opened.unpack(higher) == opened.unpack(lower)

  (first, second) = (opened.unpack(lower), opened.unpack(higher))
  prove every i, depth in first.depths { second.depths[i] == depth } by {
    (x, y) = (i % first.width, i / first.width)
    prove opened.stored(x, y) == first.depth_or_zero(x, y)
  }
}

spec fn has_none_beyond(original: Picture, furthest: u16?) -> Bool {
  every depth in original.depths { depth <= (furthest else 65_535) }
}

proof fn one_pixel_is_kept(original: Picture, opened: Scan, pixel: Pixel) {
  spec (x, y) = (pixel.0, pixel.1)

  require opened.unpack(original.depths.size) returns whole
    and original.is_kept_by(whole, opened.tolerance())
  require has_none_beyond(original, scan.contents_of(opened).header.furthest)
  require original.depth_or_zero(x, y) != 0

  claim opened.has_reading(pixel) and opened.could_have_been(pixel, original.depth_or_zero(x, y))
}

proof fn track_can_be_read(original: Picture, opened: Scan, track: Track) {
  spec (width, height) = (original.width, original.height)

  require opened.could_be_of(original)
  require is_inside(track.from, width, height), is_inside(track.to, width, height)

  claim opened.can_read(track.between())
  claim opened.can_read(track.onward(width, height))
  claim opened.can_read(track.reversed().onward(width, height))
}
