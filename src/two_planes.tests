import random
import /depthplanes { Scan, pack }
import ./picture { Picture }
import ./scenes { drawn }

fn plane_counts(picture: Picture) -> List<Int> {
  Scan.open(pack(picture)).outlines().map(outline => outline.plane_count)
}

// A line through (x, y), whose normal is (a, b).
data Line { a: F64, b: F64, x: F64, y: F64 }

fn Line.random(edit rng: random.Rng) -> Line {
  angle = 6.283 * rng.float()
  Line { a: angle.cos(), b: angle.sin(), x: 4.0 + 55.0 * rng.float(), y: 4.0 + 55.0 * rng.float() }
}

fn Line.distance(self, x: Int, y: Int) -> F64 { @a * (F64(x) - @x) + @b * (F64(y) - @y) }

test "a sofa's edge in front of a wall is never split, at any angle" (seed: u32) {
  var rng = random.new(seed)
  line = Line.random(edit rng)
  picture = drawn(64, 64, (x, y) => {
    if rng.chance(0.02) { return 0 }
    rng.between(-4, 4) + if line.distance(x, y) > 0.0 { 1800 + 3 * x - y } else { 3500 - 5 * x }
  })

  expect plane_counts(picture) == [2]
}

test "a corner where two walls meet is never split, at any angle" (seed: u32) {
  var rng = random.new(seed)
  line = Line.random(edit rng)
  bend = if rng.chance(0.5) { 12.0 } else { -12.0 }
  picture = drawn(64, 64, (x, y) => {
    past = max(line.distance(x, y), 0.0)
    rng.between(-4, 4) + 3000 + 4 * x - 2 * y + (bend * past).to_int_clamped()
  })

  expect plane_counts(picture) == [2]
}

test "a step between two steep slopes is not split, though their depths overlap" (seed: u32) {
  var rng = random.new(seed)
  line = Line.random(edit rng)
  picture = drawn(64, 64, (x, y) => 2000 + 20 * y + if line.distance(x, y) > 0.0 { 150 } else { 0 })
  expect plane_counts(picture) == [2]
}

test "a post between two parts of a wall needs a split" {
  post = drawn(64, 64, (x, _) => if 20 <= x < 41 { 1000 } else { 3000 })
  expect plane_counts(post) == [2, 2, 2, 2]
}
