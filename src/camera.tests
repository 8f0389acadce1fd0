import random

// Where a reading is once its depth has moved by this share of its leeway, worked out with none of
// the package's code.
fn plain_point(camera: Camera, end: Reading, share: F64) -> [F64; 3] {
  z = F64(end.depth) + share * F64(end.leeway)
  x = (F64(end.pixel.0) - F64(camera.center_x)) * z / F64(camera.focal_x)
  [x, (F64(end.pixel.1) - F64(camera.center_y)) * z / F64(camera.focal_y), z]
}

// Returns the most that the length changes when each end moves by all, half or none of its leeway.
fn worst_error(camera: Camera, from: Reading, to: Reading) -> F64 {
  stated = length_between(camera, from, to).millimeters
  shares = [-1.0, -0.5, 0.0, 0.5, 1.0]
  var worst = 0.0
  for first in shares {
    for second in shares {
      (a, b) = (plain_point(camera, from, first), plain_point(camera, to, second))
      worst = max(worst, ((a[0] - b[0]).hypot(a[1] - b[1]).hypot(a[2] - b[2]) - stated).abs())
    }
  }

  worst
}

test "making a camera from a bad calibration fails, and names the first wrong number" {
  (nan, infinity) = (F32.from_bits(0x7fc0_0000), F32.infinity())
  expect Camera.new(0.0, 500.0, 319.5, 239.5) fails BadCalibration.focal_x
  expect Camera.new(500.0, -1.0, nan, 239.5) fails BadCalibration.focal_y
  expect Camera.new(500.0, 500.0, 319.5, infinity) fails BadCalibration.center_y
  expect Camera.new(500.0, 500.0, -3.0, 0.0)
    == Camera { focal_x: 500.0, focal_y: 500.0, center_x: -3.0, center_y: 0.0 }
}

test "a bad calibration's message names the number, and says what it has to be" {
  expect "{BadCalibration.focal_y}" == "the camera's focal_y has to be positive and finite"
  expect "{BadCalibration.center_x}" == "the camera's center_x has to be finite"
}

test "a margin, worked by hand" {
  // The rays are (2, 2, 1) and (4, -8, 1). The ends are furthest apart at depths of 1007 and 3020.
  camera = Camera { focal_x: 10.0, focal_y: 5.0, center_x: 30.0, center_y: 50.0 }
  near = Reading { pixel: (50, 60), depth: 1000, leeway: 7 }
  far = Reading { pixel: (70, 10), depth: 3000, leeway: 20 }
  stated = F64(10_000).hypot(26_000.0).hypot(2000.0)
  longest = F64(10_066).hypot(26_174.0).hypot(2013.0)
  expect (length_between(camera, near, far).margin - (longest - stated)).abs() <= 1e-9
  expect length_between(camera, far, near) == length_between(camera, near, far)
}

test "the margin is just enough when one end moves straight away from the other" {
  // Both pixels are on one ray, which is 9 times as long as its depth.
  camera = Camera { focal_x: 10.0, focal_y: 5.0, center_x: 30.0, center_y: 50.0 }
  (first, second) = each((u16(7), u16(0)), (0, 20), (7, 20))
  from = Reading { pixel: (70, 10), depth: 1000, leeway: first }
  to = Reading { pixel: (70, 10), depth: 3000, leeway: second }
  expect length_between(camera, from, to).margin.is_near(worst_error(camera, from, to), 1e-9)
}

// Half of these have no leeway, so that one end's share can't hide a slip in the other's. A steep
// tolerance gives a leeway that's more than the depth, and so do some of these.
fn any_reading(edit rng: random.Rng) -> Reading {
  depth = rng.between(1, 1 << rng.between(1, 15))
  leeway = if rng.chance(0.5) {
    0
  } else {
    rng.below(if rng.chance(0.8) { depth } else { 65_536 })
  }

  Reading { pixel: (rng.below(640), rng.below(480)), depth: u16(depth), leeway: u16(leeway) }
}

test "the margin is the worst that both ends can do, with any lens" (seed: u32) {
  var rng = random.new(seed)
  camera = Camera {
    focal_x: F32(rng.between(1, 1 << rng.between(1, 11))),
    focal_y: F32(rng.between(1, 1 << rng.between(1, 11))),
    center_x: F32(rng.between(-100, 740)),
    center_y: F32(rng.between(-100, 580)),
  }

  for _ in 0..50 {
    from = any_reading(edit rng)
    to = any_reading(edit rng)
    worst = worst_error(camera, from, to)
    expect worst - 1e-6 <= length_between(camera, from, to).margin <= worst + 0.01
  }
}

// The proof leaves these out. Their lengths are so large that floats round by more than a micron.
test "the margin also covers rays that are almost at right angles to the axis" {
  focal = each(F32(0.001), 1e-20, F32.from_bits(1))
  center = each(F32(320), -F32.max_value())
  camera = Camera { focal_x: focal, focal_y: focal, center_x: center, center_y: 240.0 }
  from = Reading { pixel: (0, 0), depth: 60_000, leeway: 5000 }
  to = Reading { pixel: (640, 480), depth: 1000, leeway: 8 }
  margin = length_between(camera, from, to).margin
  expect margin.is_finite() and worst_error(camera, from, to) <= margin * (1.0 + 1e-12)
}

test "a printed length's range holds all of the exact one's" (tenths: u16, margin_tenths: u8) {
  length = Length { millimeters: F64(tenths) / 10.0, margin: F64(margin_tenths) / 10.0 }
  [middle, margin] = "{length}".words().filter_map(word => word.to_int()) else panic("two numbers")
  expect 10 * (middle - margin) <= Int(tenths) - margin_tenths
  expect 10 * (middle + margin) >= Int(tenths) + margin_tenths
}
