// One tile of a picture, laid out for fitting planes to it and testing them.

part proofs/tile

import ./canvas { Canvas }
import ./ladder { Depth, Ladder }
import ./patches { Patch }
import ./picture { Picture, is_kept }
import ./plane { Estimate, Plane, millimeter, stays_in_range }
import ./square { Mask, Place, Span, Square, is_in, tile_size, top_left }
import ./sums { RunningSums }
import ./tolerance { Tolerance }

const lanes = 8

// No plane gets this high or this low inside its own square.
const unbounded = 1 << 30

// Each row has spare items, so that a vector can be loaded at any column.
type Grid = [[i32; tile_size + lanes]; tile_size]

// Each pixel's depth, and the least and the greatest height that a plane may have there.
type Pixels { depths: Grid, floors: Grid, ceilings: Grid }

// The memory is large enough to be worth using again for each of a picture's tiles.
pub type Tile {
  pub readonly tolerance: Tolerance,
  errors: List<u16>,  // The tolerance at each depth, up to the furthest so far
  pub readonly ladder: Ladder,
  pub readonly inside: Mask,
  pub readonly measured: Mask,
  pixels: Box<Pixels>,
  sums: RunningSums,
}
  claim is_table_of(@errors, @tolerance)
  claim every x: Place, y: Place {
    depth = u16.wrap(@pixels.depths[y][x])
    is_in(@measured, x, y) == (depth != 0) and @pixels.holds(x, y, depth, @tolerance.at(depth))
  }

// A pixel's depth as it was measured, or 0.
pub spec fn Tile.depth(self, x: Place, y: Place) -> u16 {
  claim is_in(@measured, x, y) == (result != 0)

  u16.wrap(@pixels.depths[y][x])
}

// Whether `stored` keeps the promise for this pixel, if it has a reading.
pub spec fn Tile.allows(self, x: Place, y: Place, stored: u16) -> Bool {
  opaque
  @depth(x, y) == 0 or is_kept(@depth(x, y), stored, @tolerance)
}

// Whether a plane keeps the promise at each pixel that's in both the square and the region.
pub spec fn Tile.fits(self, plane: Plane, square: Square, region: Mask) -> Bool {
  every x: Place, y: Place {
    if square.has(x, y) and is_in(region, x, y) { @allows(x, y, plane.depth_at(x, y)) }
  }
}

pub spec fn Tile.fits_when_rounded(self, estimate: Estimate, square: Square, region: Mask) -> Bool {
  Plane.near(estimate, @ladder, square) is some(plane) and @fits(plane, square, region)
}

// Whether a patch can be written for the square, and keeps the promise at each of its pixels.
pub spec fn Tile.is_kept_by(self, patch: Patch, square: Square) -> Bool {
  patch.is_for(@ladder, square) and every x: Place, y: Place {
    if square.has(x, y) { @allows(x, y, patch.depth_at(x, y)) }
  }
}

// It's only false partway through `load`.
pub spec fn Tile.has_readings_inside(self) -> Bool {
  every x: Place, y: Place {
    if is_in(@measured, x, y) { is_in(@inside, x, y) }
  }
}

fn grid_of(value: i32) -> Grid { [[value; tile_size + lanes]; tile_size] }

pub fn Tile.new(tolerance: Tolerance) -> Tile {
  claim result.tolerance == tolerance and result.ladder == Ladder.new(tolerance)

  Tile.on(Ladder.new(tolerance), tolerance)
}

// If the ladder is for a wider tolerance, even a single pixel may have no plane that fits.
pub fn Tile.on(take ladder: Ladder, tolerance: Tolerance) -> Tile {
  claim result.tolerance == tolerance and result.ladder == old ladder

  Tile {
    tolerance,
    errors: [],
    ladder,
    inside: [0; tile_size],
    measured: [0; tile_size],
    pixels: Box.of(Pixels {
      depths: grid_of(0),
      floors: grid_of(-unbounded),
      ceilings: grid_of(unbounded),
    }),
    sums: RunningSums.new(),
  }
}

// Loads the tile whose top left pixel is at (left, top).
pub fn Tile.load(edit self, picture: Picture, left: Size, top: Size) {
  require left < picture.width, top < picture.height
  claim @tolerance == old @tolerance and @ladder == old @ladder and @has_readings_inside()
  claim @inside
    == top_left(min(picture.width - left, tile_size), min(picture.height - top, tile_size))
  claim every x: Place, y: Place { @depth(x, y) == picture.depth_or_zero(left + x, top + y) }

  width: Span = min(picture.width - left, tile_size)
  height: Span = min(picture.height - top, tile_size)
  @inside = top_left(width, height)
  for y in 0..tile_size {
    invariant every x: Place, done: Place {
      if done < y {
        @depth(x, done) == picture.depth_or_zero(left + x, top + done)
      }
    }

    var depths = [u16(0); tile_size]
    start = (top + y) * picture.width + left
    if y < height {
      depths[..width].copy_from(picture.depths[start..start + width])
    }

    @load_row(y, depths)
  }
}

// Loads a tile that was decoded, as if only the pixels in `measured` had readings.
pub fn Tile.load_decoded(edit self, canvas: Canvas, measured: Mask, inside: Mask) {
  claim @tolerance == old @tolerance and @ladder == old @ladder and @inside == inside
  claim every x: Place, y: Place {
    @depth(x, y) == if is_in(measured, x, y) { canvas.rows[y][x] } else { 0 }
  }

  @inside = inside
  for y in 0..tile_size {
    invariant every x: Place, done: Place {
      if done < y {
        @depth(x, done) == if is_in(measured, x, done) { canvas.rows[done][x] } else { 0 }
      }
    }

    var depths = [u16(0); tile_size]
    canvas.copy_row(y, measured[y], edit depths)
    @load_row(y, depths)
  }
}

simd fn Tile.load_row(edit self, y: Place, depths: [u16; tile_size]) {
  claim every x: Place, row: Place {
    @depth(x, row) == if row == y { depths[x] } else { (old self).depth(x, row) }
  }

  @sums.set_row(y, depths)
  errors = look_up_errors(edit @errors, @tolerance, depths)
  @pixels.set_row(y, depths, errors)
  @measured[y] = measured_in(depths)
}

inline fn measured_in(depths: [u16; tile_size]) -> u64 {
  claim every x in 0..tile_size { has_bit(result, x) == (depths[x] != 0) }

  var measured = u64(0)
  for x in 0..tile_size {
    measured |= if depths[x] != 0 { u64(1) << x } else { 0 }
  }

  measured
}

// Returns the tolerance at each depth, from a table that it lengthens if it has to.
inline fn look_up_errors(
  edit table: List<u16>,
  tolerance: Tolerance,
  depths: [u16; tile_size],
) -> [u16; tile_size] {
  proved require is_table_of(table, tolerance)
  claim is_table_of(table, tolerance)
  claim every x in 0..tile_size { result[x] == tolerance.at(depths[x]) }

  var furthest = u16(0), errors = [u16(0); tile_size]
  for depth in depths { furthest = max(furthest, depth) }
  while table.size <= furthest { table.push(tolerance.at(u16(table.size))) }
  for x in 0..tile_size { errors[x] = table[depths[x]] }
  errors
}

inline fn Pixels.set_row(edit self, y: Place, depths: [u16; tile_size], errors: [u16; tile_size]) {
  claim every x in 0..tile_size { @holds(x, y, depths[x], errors[x]) }
  claim every other in 0..tile_size { other == y or @has_same_row(old self, other) }

  for x in 0..tile_size {
    (depth, error) = (i32(depths[x]), i32(errors[x]))
    (low, high) = (depth - error, depth + error)
    @depths[y][x] = depth

    // A plane that leaves the range of depths is held at its end, which may be near enough.
    is_open_above = (depth == 0) | (high >= 65_535)
    @floors[y][x] = if low <= 1 { -unbounded } else { low * millimeter }
    @ceilings[y][x] = if is_open_above { unbounded } else { (high + 1) * millimeter - 1 }
  }
}

// Returns the least-squares plane for the measured pixels of the square that are in the region.
pub fn Tile.estimate(self, square: Square, region: Mask) -> Estimate? {
  @sums.over(square, region).best_plane(square)
}

// Returns a plane that's within the tolerance at each pixel that's in both the square and the
// region. It tries the least-squares plane, and then that plane moved nearer or further.
pub fn Tile.fit_plane(self, square: Square, region: Mask) -> Plane? {
  claim if result is some(found) {
    found.is_for(@ladder, square) and @fits(found, square, region)
  }

  // It gives up only if the least-squares plane breaks the promise, or the format lacks it.
  claim if square.size > 1
      and @estimate(square, region) is some(best)
      and Plane.near(best, @ladder, square) is some(tried) {
    if @fits(tried, square, region) { result == tried }
  }

  // On the tolerance's own ladder a single pixel always fits, which is why splitting ends.
  claim if square.size == 1 and square.meets(@measured) and square.meets(region) {
    result is not none or not @ladder.is_for(@tolerance)
  }

  claim never panics
  claim terminates

  if square.size == 1 { return @fit_pixel(square, region) }
  @fit_near(try @estimate(square, region), square, region)
}

// Returns the estimate, rounded to the format and moved nearer or further if it has to be, if it's
// then within the tolerance at each pixel that's in both the square and the region.
pub fn Tile.fit_near(self, estimate: Estimate, square: Square, region: Mask) -> Plane? {
  claim if result is some(found) {
    found.is_for(@ladder, square) and @fits(found, square, region)
  }

  claim if @fits_when_rounded(estimate, square, region) {
    result == Plane.near(estimate, @ladder, square)
  }

  plane = try Plane.near(estimate, @ladder, square)
  room = @room(plane, square, region)
  if room.is_fit() { return plane }
  if Int(room.above) + room.below < 0 { return none }

  lift = F64(Int(room.above) - room.below) / F64(2 * millimeter)
  centered = Estimate { ..estimate, center: plane.center(square) + lift }
  moved = try Plane.near(centered, @ladder, square)
  if @room(moved, square, region).is_fit() { moved } else { none }
}

// Returns a plane of the patch that's within the tolerance in the whole square, if there is one.
pub fn Tile.one_plane_of(self, patch: Patch, square: Square) -> Plane? {
  proved require @is_kept_by(patch, square)
  claim if result is some(plane) { @is_kept_by(:one(plane), square) }
  claim if patch is :one(plane) { result == plane }

  match patch {
    :one(plane) => plane
    :two(_, before, _) if @room(before, square, @measured).is_fit() => before
    :two(_, _, beyond) if @room(beyond, square, @measured).is_fit() => beyond
    :two(_, _, _) => none
  }
}

// One pixel's least-squares plane is level at its own depth, so this needs no sums and no floats.
inline fn Tile.fit_pixel(self, square: Square, region: Mask) -> Plane? {
  require square.size == 1
  claim if @ladder.is_for(@tolerance) {
    (result is not none) == (square.meets(@measured) and square.meets(region))
  }

  claim if result is some(found) {
    found.is_for(@ladder, square) and @fits(found, square, region)
  }

  depth = Depth.of(@pixels.depths[square.y][square.x]) else return none
  if not square.meets(region) { return none }
  rung = @ladder.index_near(depth)
  if not @tolerance.accepts(u16(depth), @ladder.rungs[rung].depth) { return none }
  Plane.level(rung, @ladder, square)
}

// How far a plane could move each way before a pixel is out of tolerance. It's negative if one is.
data Room { above: i32, below: i32 }

fn Room.is_fit(self) -> Bool { @above >= 0 and @below >= 0 }

simd fn Tile.room(self, plane: Plane, square: Square, region: Mask) -> Room {
  proved require plane.is_for(@ladder, square)
  claim result.is_fit() == @fits(plane, square, region)

  var rooms = Rooms { above: [unbounded; lanes], below: [unbounded; lanes] }
  columns = square.columns()
  for y in square.y..square.y + square.size {
    invariant rooms.are_fits() == @fits_before(plane, square, region, square.x, y)

    for x in square.x..square.x + square.size by lanes {
      invariant rooms.are_fits() == @fits_before(plane, square, region, x, y)

      used = u32.wrap((region[y] & columns) >> x)
      proof fits_more(self, plane, square, region, x, y, used)
      @narrow(edit rooms, plane, x, y, used)
    }
  }

  rooms.least()
}

// The room so far, in each lane.
data Rooms { above: [i32; lanes], below: [i32; lanes] }

inline fn Rooms.least(self) -> Room {
  claim result.is_fit() == @are_fits()

  var above = i32(unbounded), below = i32(unbounded)
  for k in 0..lanes {
    above = min(above, @above[k])
    below = min(below, @below[k])
  }

  Room { above, below }
}

// Takes in the pixels from (x, y) on, of which `used` has a bit for each that counts.
inline fn Tile.narrow(self, edit rooms: Rooms, plane: Plane, x: Place, y: Place, used: u32) {
  proved require every k in 0..lanes {
    if has_bit32(used, k) {
      x + k < tile_size and Int(plane.height_at(x + k, y)).abs() <= 1 << 29
    }
  }

  claim rooms.are_fits() == ((old rooms).are_fits() and @fits_lanes(plane, x, y, used, lanes))

  start = plane.height_at(x, y)
  for k in 0..lanes {
    invariant rooms.are_fits() == ((old rooms).are_fits() and @fits_lanes(plane, x, y, used, k))

    // These only wrap in lanes that are beyond the square, which are ignored.
    height = start +% plane.slope_x * i32(k)
    to_ceiling = @pixels.ceilings[y][x + k] -% height
    to_floor = height -% @pixels.floors[y][x + k]
    is_used = used & (u32(1) << k) != 0
    prove is_used == has_bit32(used, k)
    prove if is_used {
      (to_ceiling >= 0 and to_floor >= 0) == @allows(x + k, y, plane.depth_at(x + k, y))
    }

    rooms.above[k] = min(rooms.above[k], if is_used { to_ceiling } else { unbounded })
    rooms.below[k] = min(rooms.below[k], if is_used { to_floor } else { unbounded })
  }
}

// Returns the depths of the square's nearest and furthest readings.
pub simd fn Tile.depth_range(self, square: Square) -> (Int, Int) {
  var nearest = i32(65_535), furthest = i32(0)
  for y in square.y..square.y + square.size {
    for depth in @pixels.depths[y][square.x..square.x + square.size] {
      nearest = min(nearest, if depth == 0 { 65_535 } else { depth })
      furthest = max(furthest, depth)
    }
  }

  (nearest, furthest)
}

// How a square's measured pixels stand to two planes. A pixel needs a plane if that one is nearer,
// and the other is out of tolerance. The strays are those for which both are.
pub data Preferences {
  nearer_second: Mask,
  needs_first: Mask,
  needs_second: Mask,
  stray_count: Int,
}

pub simd fn Tile.compare(self, square: Square, first: Estimate, second: Estimate) -> Preferences {
  first_heights = Heights.of(first, square)
  second_heights = Heights.of(second, square)
  var nearer_second = [u64(0); tile_size], needs_first = [u64(0); tile_size]
  var needs_second = [u64(0); tile_size], stray_count = 0
  for y in square.y..square.y + square.size {
    var nearer = u64(0), off_first = u64(0), off_second = u64(0)
    for x in square.x..square.x + square.size by lanes {
      first_misses = @misses(first_heights, x, y)
      second_misses = @misses(second_heights, x, y)
      var nearer_bits = u32(0), first_bits = u32(0), second_bits = u32(0)
      for k in 0..lanes {
        nearer_bits |= if second_misses[k] < first_misses[k] { u32(1) << k } else { 0 }
      }

      for k in 0..lanes {
        first_bits |= if first_misses[k] > 0.0 { u32(1) << k } else { 0 }
      }

      for k in 0..lanes {
        second_bits |= if second_misses[k] > 0.0 { u32(1) << k } else { 0 }
      }

      nearer |= u64(nearer_bits) <<% x
      off_first |= u64(first_bits) <<% x
      off_second |= u64(second_bits) <<% x
    }

    used = @measured[y] & square.columns()
    nearer_second[y] = used & nearer
    needs_first[y] = used & off_second & ~nearer
    needs_second[y] = used & off_first & nearer
    stray_count += (used & off_first & off_second).count_ones()
  }

  Preferences { nearer_second, needs_first, needs_second, stray_count }
}

// An estimate's height at the tile's (0, 0) and its slopes, in the same units as a Plane's.
data Heights { origin: F32, slope_x: F32, slope_y: F32 }

inline fn Heights.of(plane: Estimate, square: Square) -> Heights {
  Heights {
    origin: F32((plane.depth_at(square, 0, 0) + 0.5) * F64(millimeter)),
    slope_x: F32(plane.slope_x * F64(millimeter)),
    slope_y: F32(plane.slope_y * F64(millimeter)),
  }
}

// Returns how far out of tolerance a plane is at the pixels from (x, y) on, which is negative where
// it's within.
inline fn Tile.misses(self, plane: Heights, x: Place, y: Place) -> [F32; lanes] {
  start = plane.origin + plane.slope_y * F32(y)
  var misses = [F32(0); lanes]
  for k in 0..lanes {
    height = start + plane.slope_x * F32(i32(x) + i32(k))
    below = F32(@pixels.floors[y][x + k]) - height
    above = height - F32(@pixels.ceilings[y][x + k])
    misses[k] = if below > above { below } else { above }
  }

  misses
}
