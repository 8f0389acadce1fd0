// One tile of a picture, laid out for fitting planes to it and testing them.

import ./ladder { Ladder }
import ./picture { Picture }
import ./plane { Estimate, Plane, millimeter }
import ./square { Mask, Place, Span, Square, tile_size, top_left }
import ./sums { RunningSums }
import ./tolerance { Tolerance }

const lanes = 8

// No plane gets this high or this low inside its own square.
const unbounded = 1 << 30

// Each row has spare items, so that a vector can be loaded at any column.
type Grid = [[i32; tile_size + lanes]; tile_size]

// Each pixel's depth, and the least and the greatest height that a plane may have there.
type Pixels { depths: Grid, floors: Grid, ceilings: Grid }

// The memory is large enough to be worth using again for each of a picture's tiles.
pub type Tile {
  tolerance: Tolerance,
  errors: List<u16>,  // The tolerance at each depth, up to the furthest so far
  pub readonly ladder: Ladder,
  pub readonly inside: Mask,
  pub readonly measured: Mask,
  pixels: Box<Pixels>,
  sums: RunningSums,
}

pub fn Tile.new(tolerance: Tolerance) -> Tile {
  blank: Grid = [[0; tile_size + lanes]; tile_size]
  Tile {
    tolerance,
    errors: [],
    ladder: Ladder.new(tolerance),
    inside: [0; tile_size],
    measured: [0; tile_size],
    pixels: Box.of(Pixels { depths: blank, floors: blank, ceilings: blank }),
    sums: RunningSums.new(),
  }
}

// Loads the tile whose top left pixel is at (left, top).
pub fn Tile.load(edit self, picture: Picture, left: Size, top: Size) {
  require left < picture.width, top < picture.height

  width: Span = min(picture.width - left, tile_size)
  height: Span = min(picture.height - top, tile_size)
  @inside = top_left(width, height)
  for y in 0..tile_size {
    var depths = [u16(0); tile_size]
    start = (top + y) * picture.width + left
    if y < height {
      depths[..width].copy_from(picture.depths[start..start + width])
    }

    @load_row(y, depths)
  }
}

simd fn Tile.load_row(edit self, y: Place, depths: [u16; tile_size]) {
  @sums.set_row(y, depths)
  var furthest = u16(0), measured = u64(0)
  for depth in depths { furthest = max(furthest, depth) }
  for x in 0..tile_size {
    measured |= if depths[x] != 0 { u64(1) << x } else { 0 }
  }

  @measured[y] = measured

  for depth in @errors.size..=furthest { @errors.push(@tolerance.at(u16(depth))) }
  var errors = [u16(0); tile_size]
  for x in 0..tile_size { errors[x] = @errors[depths[x]] }

  edit pixels = @pixels
  for x in 0..tile_size {
    (depth, error) = (i32(depths[x]), i32(errors[x]))
    (low, high) = (depth - error, depth + error)
    pixels.depths[y][x] = depth

    // A plane that leaves the range of depths is held at its end, which may be near enough.
    is_open_above = (depth == 0) | (high >= 65_535)
    pixels.floors[y][x] = if low <= 1 { -unbounded } else { low * millimeter }
    pixels.ceilings[y][x] = if is_open_above { unbounded } else { (high + 1) * millimeter - 1 }
  }
}

// Returns the least-squares plane for the measured pixels of the square that are in the region.
pub fn Tile.estimate(self, square: Square, region: Mask) -> Estimate? {
  @sums.over(square, region).best_plane(square)
}

// Returns a plane that's within the tolerance at each pixel that's in both the square and the
// region. It tries the least-squares plane, and then that plane moved nearer or further.
pub fn Tile.fit_plane(self, square: Square, region: Mask) -> Plane? {
  estimate = try @estimate(square, region)
  plane = try Plane.near(estimate, @ladder, square)
  room = @room(plane, square, region)
  if room.is_fit() { return plane }
  if room.above + room.below < 0 { return none }

  lift = F64(room.above - room.below) / F64(2 * millimeter)
  centered = Estimate { ..estimate, center: plane.center(square) + lift }
  moved = try Plane.near(centered, @ladder, square)
  if @room(moved, square, region).is_fit() { moved } else { none }
}

// How far a plane could move each way before a pixel is out of tolerance. It's negative if one is.
data Room { above: Int, below: Int }

fn Room.is_fit(self) -> Bool { @above >= 0 and @below >= 0 }

simd fn Tile.room(self, plane: Plane, square: Square, region: Mask) -> Room {
  var above = [i32(unbounded); lanes], below = [i32(unbounded); lanes]
  columns = square.columns()
  for y in square.y..square.y + square.size {
    for x in square.x..square.x + square.size by lanes {
      used = u32.wrap((region[y] & columns) >> x)
      start = plane.height_at(x, y)
      for k in 0..lanes {
        // These only wrap in lanes that are beyond the square, which are ignored.
        height = start +% plane.slope_x * i32(k)
        to_ceiling = @pixels.ceilings[y][x + k] -% height
        to_floor = height -% @pixels.floors[y][x + k]
        is_used = used & (u32(1) << k) != 0
        above[k] = min(above[k], if is_used { to_ceiling } else { unbounded })
        below[k] = min(below[k], if is_used { to_floor } else { unbounded })
      }
    }
  }

  var least_above = i32(unbounded), least_below = i32(unbounded)
  for k in 0..lanes {
    least_above = min(least_above, above[k])
    least_below = min(least_below, below[k])
  }

  Room { above: least_above, below: least_below }
}

// Returns the depths of the square's nearest and furthest readings.
pub simd fn Tile.depth_range(self, square: Square) -> (Int, Int) {
  var nearest = i32(65_535), furthest = i32(0)
  for y in square.y..square.y + square.size {
    for depth in @pixels.depths[y][square.x..square.x + square.size] {
      nearest = min(nearest, if depth == 0 { 65_535 } else { depth })
      furthest = max(furthest, depth)
    }
  }

  (nearest, furthest)
}

// How a square's measured pixels stand to two planes. A pixel needs a plane if that one is nearer,
// and the other is out of tolerance. The strays are those for which both are.
pub data Preferences {
  nearer_second: Mask,
  needs_first: Mask,
  needs_second: Mask,
  stray_count: Int,
}

pub simd fn Tile.compare(self, square: Square, first: Estimate, second: Estimate) -> Preferences {
  first_heights = Heights.of(first, square)
  second_heights = Heights.of(second, square)
  var nearer_second = [u64(0); tile_size], needs_first = [u64(0); tile_size]
  var needs_second = [u64(0); tile_size], stray_count = 0
  for y in square.y..square.y + square.size {
    var nearer = u64(0), off_first = u64(0), off_second = u64(0)
    for x in square.x..square.x + square.size by lanes {
      first_misses = @misses(first_heights, x, y)
      second_misses = @misses(second_heights, x, y)
      var nearer_bits = u32(0), first_bits = u32(0), second_bits = u32(0)
      for k in 0..lanes {
        nearer_bits |= if second_misses[k] < first_misses[k] { u32(1) << k } else { 0 }
      }

      for k in 0..lanes {
        first_bits |= if first_misses[k] > 0.0 { u32(1) << k } else { 0 }
      }

      for k in 0..lanes {
        second_bits |= if second_misses[k] > 0.0 { u32(1) << k } else { 0 }
      }

      nearer |= u64(nearer_bits) <<% x
      off_first |= u64(first_bits) <<% x
      off_second |= u64(second_bits) <<% x
    }

    used = @measured[y] & square.columns()
    nearer_second[y] = used & nearer
    needs_first[y] = used & off_second & ~nearer
    needs_second[y] = used & off_first & nearer
    stray_count += (used & off_first & off_second).count_ones()
  }

  Preferences { nearer_second, needs_first, needs_second, stray_count }
}

// An estimate's height at the tile's (0, 0) and its slopes, in the same units as a Plane's.
data Heights { origin: F32, slope_x: F32, slope_y: F32 }

inline fn Heights.of(plane: Estimate, square: Square) -> Heights {
  Heights {
    origin: F32((plane.depth_at(square, 0, 0) + 0.5) * F64(millimeter)),
    slope_x: F32(plane.slope_x * F64(millimeter)),
    slope_y: F32(plane.slope_y * F64(millimeter)),
  }
}

// Returns how far out of tolerance a plane is at the pixels from (x, y) on, which is negative where
// it's within.
inline fn Tile.misses(self, plane: Heights, x: Place, y: Place) -> [F32; lanes] {
  start = plane.origin + plane.slope_y * F32(y)
  var misses = [F32(0); lanes]
  for k in 0..lanes {
    height = start + plane.slope_x * F32(i32(x) + i32(k))
    below = F32(@pixels.floors[y][x + k]) - height
    above = height - F32(@pixels.ceilings[y][x + k])
    misses[k] = if below > above { below } else { above }
  }

  misses
}
