import random
import /depthplanes { Scan, pack }
import ./picture { Picture }
import ./scenes { drawn }

fn plane_counts(picture: Picture) -> List<Int> {
  Scan.open(pack(picture)).outlines().map(outline => outline.plane_count)
}

// A line through (x, y), whose normal is (a, b).
data Line { a: F64, b: F64, x: F64, y: F64 }

fn Line.random(edit rng: random.Rng) -> Line {
  angle = 6.283 * rng.float()
  Line { a: angle.cos(), b: angle.sin(), x: 4.0 + 55.0 * rng.float(), y: 4.0 + 55.0 * rng.float() }
}

fn Line.distance(self, x: Int, y: Int) -> F64 { @a * (F64(x) - @x) + @b * (F64(y) - @y) }

test "a sofa's edge in front of a wall is never split, at any angle" (seed: u32) {
  var rng = random.new(seed)
  line = Line.random(edit rng)
  picture = drawn(64, 64, (x, y) => {
    if rng.chance(0.02) { return 0 }
    rng.between(-4, 4) + if line.distance(x, y) > 0.0 { 1800 + 3 * x - y } else { 3500 - 5 * x }
  })

  expect plane_counts(picture) == [2]
}

// Returns two walls that meet along a line, and how many pixels deep the smaller one is.
fn corner(seed: u32) -> (Picture, F64) {
  var rng = random.new(seed)
  line = Line.random(edit rng)
  bend = if rng.chance(0.5) { 12.0 } else { -12.0 }
  picture = drawn(64, 64, (x, y) => {
    past = max(line.distance(x, y), 0.0)
    rng.between(-4, 4) + 3000 + 4 * x - 2 * y + (bend * past).to_int_clamped()
  })

  (
    picture,
    31.5 * (line.a.abs() + line.b.abs())
      - (line.distance(0, 0) + line.distance(63, 63)).abs() / 2.0,
  )
}

test "a corner where two walls meet is never split, at any angle" (seed: u32) {
  (picture, smaller_wall) = corner(seed)
  counts = plane_counts(picture)
  expect counts.size == 1

  // A wall that only clips the tile may stay within the other's tolerance.
  if smaller_wall >= 6.0 { expect counts == [2] }
}

test "a wall that only clips the tile needs no plane of its own" {
  (picture, smaller_wall) = corner(1_242_000_091)
  expect smaller_wall < 5.0 and plane_counts(picture) == [1]
}

test "a step between two steep slopes is not split, though their depths overlap" (seed: u32) {
  var rng = random.new(seed)
  line = Line.random(edit rng)
  picture = drawn(64, 64, (x, y) => 2000 + 20 * y + if line.distance(x, y) > 0.0 { 150 } else { 0 })
  expect plane_counts(picture) == [2]
}

test "a post between two parts of a wall needs a split" {
  post = drawn(64, 64, (x, _) => if 20 <= x < 41 { 1000 } else { 3000 })
  expect plane_counts(post) == [2, 2, 2, 2]
}
