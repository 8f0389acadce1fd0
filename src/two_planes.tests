import random
import /depthplanes { Scan, Tolerance, pack }
import ./picture { Picture }
import ./scenes { drawn, square_at }

fn plane_counts(picture: Picture, allowed: Tolerance = Tolerance.standard()) -> List<Int> {
  Scan.open(pack(picture, allowed)).outlines().map(outline => outline.plane_count)
}

// A line through (x, y), whose normal is (a, b).
data Line { a: F64, b: F64, x: F64, y: F64 }

fn Line.random(edit rng: random.Rng) -> Line {
  angle = 6.283 * rng.float()
  Line { a: angle.cos(), b: angle.sin(), x: 4.0 + 55.0 * rng.float(), y: 4.0 + 55.0 * rng.float() }
}

fn Line.distance(self, x: Int, y: Int) -> F64 { @a * (F64(x) - @x) + @b * (F64(y) - @y) }

test "a sofa's edge in front of a wall is never split, at any angle" (seed: u32) {
  var rng = random.new(seed)
  line = Line.random(edit rng)
  picture = drawn(64, 64, (x, y) => {
    if rng.chance(0.02) { return 0 }
    rng.between(-4, 4) + if line.distance(x, y) > 0.0 { 1800 + 3 * x - y } else { 3500 - 5 * x }
  })

  expect plane_counts(picture) == [2]
}

// Returns two walls that meet along a line, and how many pixels deep the smaller one is.
fn corner(seed: u32) -> (Picture, F64) {
  var rng = random.new(seed)
  line = Line.random(edit rng)
  bend = if rng.chance(0.5) { 12.0 } else { -12.0 }
  picture = drawn(64, 64, (x, y) => {
    past = max(line.distance(x, y), 0.0)
    rng.between(-4, 4) + 3000 + 4 * x - 2 * y + (bend * past).to_int_clamped()
  })

  (
    picture,
    31.5 * (line.a.abs() + line.b.abs())
      - (line.distance(0, 0) + line.distance(63, 63)).abs() / 2.0,
  )
}

test "a corner where two walls meet is never split, at any angle" (seed: u32) {
  (picture, smaller_wall) = corner(seed)
  counts = plane_counts(picture)
  expect counts.size == 1

  // A wall that only clips the tile may stay within the other's tolerance.
  if smaller_wall >= 6.0 { expect counts == [2] }
}

test "a wall that only clips the tile needs no plane of its own" {
  (picture, smaller_wall) = corner(1_242_000_091)
  expect smaller_wall < 5.0 and plane_counts(picture) == [1]
}

test "a step between two steep slopes is not split, though their depths overlap" (seed: u32) {
  var rng = random.new(seed)
  line = Line.random(edit rng)
  picture = drawn(64, 64, (x, y) => 2000 + 20 * y + if line.distance(x, y) > 0.0 { 150 } else { 0 })
  expect plane_counts(picture) == [2]
}

test "a post between two parts of a wall needs a split" {
  post = drawn(64, 64, (x, _) => if 20 <= x < 41 { 1000 } else { 3000 })
  expect plane_counts(post) == [2, 2, 2, 2]
}

// Draws a surface in one square of a tile, with (0, 0) at its corner, and returns the plane counts
// of the patches that end up there. The rest is noise, so each larger square has to be split.
fn plane_counts_in(square: Square, depth_at: fn(Int, Int) -> Int) -> List<Int> {
  var rng = random.new(1)
  picture = drawn(64, 64, (x, y) => {
    if square.has(x, y) { depth_at(x - square.x, y - square.y) } else { rng.between(9000, 60_000) }
  })

  outlines = Scan.open(pack(picture)).outlines().filter(outline => square.has(outline.x, outline.y))
  expect outlines.all(outline => outline.size <= square.size)
  outlines.map(outline => outline.plane_count)
}

// Its size is 2 to the power of `order`.
fn any_square(order: Int, edit rng: random.Rng) -> Square {
  square_at(List.filled_by(6 - order, _ => rng.below(4)))
}

test "a step is never split, in a square of any size and at any place" (seed: u32) {
  var rng = random.new(seed)
  for order in 2..=6 {
    square = any_square(order, edit rng)

    // The line passes through the middle half of the square.
    (whole, last) = (Line.random(edit rng), F64(square.size - 1))
    line = Line { ..whole, x: last * (0.25 + whole.x / 128.0), y: last * (0.25 + whole.y / 128.0) }
    expect plane_counts_in(square, (x, y) => {
      if line.distance(x, y) > 0.0 { 1800 + 3 * x - y } else { 3500 - 5 * x }
    }) == [2]
  }
}

test "one odd pixel doesn't split a square of four" {
  odd = each(0..4)
  expect plane_counts_in(square_at([0, 3, 1, 2, 3]), (x, y) => {
    if 2 * y + x == odd { 1000 } else { 3000 }
  }) == [2]
}

// Mirrors a pixel of a square, so that the top left quarter stands for the one with this index.
fn mirrored(x: Int, y: Int, size: Int, quarter: Int) -> (Int, Int) {
  (if quarter % 2 == 1 { size - 1 - x } else { x }, if quarter >= 2 { size - 1 - y } else { y })
}

test "two planes are tried when only one quarter is clear, whether it's flat or blank" {
  (order, clear, is_blank) = (each(3..=6), each(0..4), each(false, true))
  square = square_at(List.filled(6 - order, 2))
  size = square.size

  // The edge runs through each of the other three quarters, so none of them is flat.
  expect plane_counts_in(square, (column, row) => {
    (x, y) = mirrored(column, row, size, clear)
    if is_blank and 2 * max(x, y) < size { return 0 }
    if 4 * (x + y) < 5 * size - 4 { 1800 } else { 3500 }
  }) == [2]
}

test "a step on a slope is found from whichever quarter is flat, in a square of any size" {
  (order, flat) = (each(3..=6), each(0..4))
  square = square_at(List.filled(6 - order, 1))
  size = square.size

  // The slope is across the step, so near and far don't tell the two surfaces apart.
  expect plane_counts_in(square, (column, row) => {
    (x, y) = mirrored(column, row, size, flat)
    2500 + 1280 / size * (x - y) + if 4 * (x + y) < 5 * size - 4 { 0 } else { 150 }
  }) == [2]
}

const ten_mm = Tolerance { base: 10, per_meter: 0, per_square_meter: 0 }

test "a square isn't split when its flat quarter's plane fits all of it" {
  // The rest is 10 mm nearer or further, and unevenly, so the least-squares plane is tilted.
  wall = drawn(64, 64, (x, y) => {
    if x < 32 and y < 32 { return 2001 }
    if (x >= 32) == ((x + y) % 8 == 0) { 1991 } else { 2011 }
  })

  expect plane_counts(wall, ten_mm) == [1]
}

test "a square isn't split when the planes at its nearest and furthest depths fit it" {
  // The near surface is never more than 10 mm beyond 1001, but its least-squares plane is tilted.
  step = drawn(64, 64, (x, y) => {
    if y >= 32 { return 3001 }
    if (x >= 32) == ((x + y) % 32 == 0) { 1001 } else { 1011 }
  })

  expect plane_counts(step, ten_mm) == [2]
}
