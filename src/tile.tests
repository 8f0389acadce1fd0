import random
import ./ladder { Depth }
import ./scenes { Quarters, drawn, square_at }

const ten_mm = Tolerance { base: 10, per_meter: 0, per_square_meter: 0 }

fn loaded(picture: Picture, tolerance: Tolerance) -> Tile {
  var tile = Tile.new(tolerance)
  tile.load(picture, 0, 0)
  tile
}

fn fit_whole(picture: Picture, tolerance: Tolerance) -> Plane? {
  loaded(picture, tolerance).fit_plane(Square.whole_tile(), top_left(64, 64))
}

test "a sloping wall with holes is one plane, even with no tolerance" {
  wall = drawn(50, 64, (x, y) => if (x + y) % 7 == 0 { 0 } else { 3000 - 7 * x + 2 * y })
  plane = fit_whole(wall, Tolerance.exact()) else panic("it should fit")
  expect plane.depth_at(0, 1) == 3002 and plane.depth_at(49, 62) == 2781
}

test "a plane is moved to take in a bump, as far as the tolerance allows" {
  expect fit_whole(drawn(64, 64, (x, y) => if x + y == 0 { 2019 } else { 2000 }), ten_mm)
    is not none
  expect fit_whole(drawn(64, 64, (x, y) => if x + y == 0 { 1981 } else { 2000 }), ten_mm)
    is not none
  expect fit_whole(drawn(64, 64, (x, y) => if x + y == 0 { 2021 } else { 2000 }), ten_mm) is none
}

test "a plane is moved to take in a bump, in a square of any size" {
  square = square_at(List.filled(each(0..=3), 3))
  bump = each(-14, 14)
  (odd_x, odd_y) = (square.x + square.size / 2, square.y + square.size / 2)
  picture = drawn(64, 64, (x, y) => 2001 + if (x, y) == (odd_x, odd_y) { bump } else { 0 })
  tile = loaded(picture, ten_mm)
  expect tile.fit_plane(square, tile.inside) is not none
}

test "the same ripple fits far away, but not nearby" {
  standard = Tolerance.standard()
  expect fit_whole(drawn(64, 64, (x, y) => 4000 + 50 * ((x + y) % 2)), standard) is not none
  expect fit_whole(drawn(64, 64, (x, y) => 1000 + 50 * ((x + y) % 2)), standard) is none
}

test "a single pixel always fits" (tolerance: Tolerance, depth: Depth) {
  tile = loaded(drawn(1, 1, (_, _) => depth), tolerance)
  plane = tile.fit_plane(square_at([0, 0, 0, 0, 0, 0]), tile.inside) else panic("it should fit")
  expect tolerance.accepts(u16(depth), plane.depth_at(0, 0))
}

test "a single pixel gets its least-squares plane" (tolerance: Tolerance, depth: Depth) {
  tile = loaded(drawn(64, 64, (_, _) => depth), tolerance)
  square = square_at([1, 2, 3, 0, 1, 2])
  best = tile.estimate(square, tile.inside) else panic("there's a pixel")
  expect tile.fit_plane(square, tile.inside) == Plane.near(best, tile.ladder, square)
}

test "the vector test of a plane matches the rule" (seed: u32, quarters: Quarters, center: Depth) {
  tolerance = Tolerance.standard()
  square = square_at(quarters)
  var rng = random.new(seed), region = top_left(64, 64)
  estimate = Estimate { center: F64(center), slope_x: rng.normal(), slope_y: 9.0 * rng.normal() }
  plane = Plane.near(estimate, Ladder.new(tolerance), square) else panic("it isn't steep")

  // One pixel is moved to about the limit of its tolerance, and is sometimes outside the region.
  (odd_x, odd_y) = (square.x + rng.below(square.size), square.y + rng.below(square.size))
  exact = plane.depth_at(odd_x, odd_y)
  offset = (Int(tolerance.at(exact)) + rng.between(-2, 2)) * if rng.chance(0.5) { 1 } else { -1 }
  odd = (exact + offset).clamp(0, 65_535)
  region[odd_y] = rng.next() | rng.next()
  picture = drawn(64, 64, (x, y) => {
    if not square.has(x, y) { return 30_000 }
    if (x, y) == (odd_x, odd_y) { odd } else { plane.depth_at(x, y) }
  })

  is_ignored = odd == 0 or (region[odd_y] >> odd_x) % 2 == 0
  is_fit = loaded(picture, tolerance).room(plane, square, region).is_fit()
  expect is_fit == (is_ignored or tolerance.accepts(u16(odd), exact))
}

// The rungs for 10 mm are at 1, 11, 21 and so on.
fn exact_on_coarse_ladder(picture: Picture) -> Tile {
  var tile = Tile.on(Ladder.new(ten_mm), Tolerance.exact())
  tile.load(picture, 0, 0)
  tile
}

test "with no tolerance on a coarse ladder, a single pixel fits only if it's on a rung" {
  depth = each(2000, 2001, 2002)
  tile = exact_on_coarse_ladder(drawn(1, 1, (_, _) => depth))
  expect (tile.fit_plane(square_at([0, 0, 0, 0, 0, 0]), tile.inside) is none) == (depth != 2001)
}

test "with no tolerance on a coarse ladder, a whole tile fits between rungs, but has to be flat" {
  step = each(0, 1)
  tile = exact_on_coarse_ladder(drawn(64, 64, (x, y) => 2005 + step * ((x + y) % 2)))
  expect (tile.fit_plane(Square.whole_tile(), tile.inside) is none) == (step == 1)
}

test "a decoded tile has just the readings that it's told of" {
  var tile = loaded(drawn(64, 64, (_, _) => 900), ten_mm), canvas = Canvas.new()
  whole = Square.whole_tile()
  canvas.paint(whole, :one(Plane.level(200, tile.ladder, whole)))
  tile.load_decoded(canvas, top_left(3, 2), top_left(50, 40))
  expect tile.measured == top_left(3, 2) and tile.inside == top_left(50, 40)
  expect tile.depth_range(whole) == (2001, 2001)
}
