// Lengths between two pixels, and their margins.

import depthplanes { Camera, Length, Outside, Picture, Scan, Tolerance, Unmeasurable, pack }
import random
import /src/scenes { any_tolerance, cluttered, drawn }
import ./sensors { stereo, surveyor }

const lens = Camera { focal_x: 100.0, focal_y: 50.0, center_x: 40.0, center_y: 10.0 }

test "lengths, worked by hand" {
  steps = drawn(90, 30, (x, _) => if x < 50 { 1000 } else { 2200 })
  opened = Scan.open(pack(steps, Tolerance.exact(), lens))

  // The first is 300 mm across and 400 down. The second is 880 across, 660 down and 1200 deep.
  expect "{opened.measure((10, 0), (40, 20))}" == "500 ± 0 mm"
  expect opened.measure((40, 10), (80, 25)).millimeters.is_near(F64(2_650_000).sqrt(), 1e-9)
  expect "{Length { millimeters: 811.4, margin: 20.8 }}" == "811 ± 22 mm"
}

test "measuring needs a camera, and a reading at each end" {
  holed = drawn(9, 9, (x, _) => 1000 * (x % 2))
  expect Scan.open(pack(holed)).measure((1, 1), (3, 3)) fails Unmeasurable.no_camera
  opened = Scan.open(pack(holed, taken_by: lens))
  expect opened.measure((1, 1), (2, 5)) fails Unmeasurable.no_reading(2, 5)
  expect opened.measure((2, 5), (2, 5)) fails Unmeasurable.no_reading(2, 5)
  expect opened.measure((9, 1), (1, 1)) fails Outside { x: 9, y: 1 }
}

fn point_at(original: Picture, x: Int, y: Int) -> [F64; 3] {
  z = F64(original.depths[y * original.width + x])
  [F64(x - 40) * z / 100.0, F64(y - 10) * z / 50.0, z]
}

test "a length is within its margin of the original's" (seed: u32) {
  var rng = random.new(seed)
  original = cluttered(80, 40, seed)
  opened = Scan.open(pack(original, taken_by: lens))
  for _ in 0..50 {
    from = (rng.below(80), rng.below(40))
    to = (rng.below(80), rng.below(40))
    (a, b) = (point_at(original, from.0, from.1), point_at(original, to.0, to.1))
    if a[2] == 0.0 or b[2] == 0.0 { continue }
    truth = (a[0] - b[0]).hypot(a[1] - b[1]).hypot(a[2] - b[2])
    length = opened.measure(from, to)
    expect (length.millimeters - truth).abs() <= length.margin + 1e-6
  }
}

// It sees nearly half of all directions, so the rays of opposite corners are almost in line, and an
// error in either depth goes straight into the length.
const fisheye = Camera { focal_x: 2.0, focal_y: 1.0, center_x: 31.5, center_y: 31.5 }

test "a length stays within its margin when packing has moved both ends as far as it may" {
  // A rippled wall is stored flat. Its far pixels are at the very end of their tolerance, which is
  // wider there than at the stored depth. The corners that are measured are both far ones.
  allowed = Tolerance { base: 0, per_meter: 100, per_square_meter: 0 }
  original = drawn(64, 64, (x, y) => if (x + y) % 2 == 0 { 2205 } else { 1807 })
  opened = Scan.open(pack(original, allowed, fisheye))
  expect opened.depth_at(0, 0) == 1985 and opened.depth_at(63, 63) == 1985

  length = opened.measure((0, 0), (63, 63))
  error = 2205.0 * F64(31.5).hypot(63.0) - length.millimeters
  expect 0.999 * length.margin < error <= length.margin
}

// The rays of (40, 10) and (115, 10) are (0, 0, 1) and (0.75, 0, 1). The length between them grows
// most when the first comes nearer and the second goes further.
fn expect_leeways(opened: Scan, length: Length, first: F64, second: F64) {
  near = F64(opened.depth_at(40, 10) else panic("it has a reading")) - first
  far = F64(opened.depth_at(115, 10) else panic("it has a reading")) + second
  expect (length.millimeters + length.margin - (0.75 * far).hypot(far - near)).abs() <= 1e-9
}

test "each end brings the leeway for its own depth and its own ray" {
  steps = drawn(120, 30, (x, _) => if x < 64 { 1000 } else { 5000 })
  opened = Scan.open(pack(steps, taken_by: lens))
  (from, to) = each(((40, 10), (115, 10)), ((115, 10), (40, 10)))
  expect_leeways(opened, opened.measure(from, to), 8.0, 65.0)
}

fn wall_at(depth: Int, allowed: Tolerance = Tolerance.standard()) -> Scan {
  Scan.open(pack(drawn(640, 480, (_, _) => depth), allowed, surveyor))
}

test "a length across a wall has a margin of much less than its ends' leeways" {
  length = wall_at(2000).measure((220, 240), (420, 240))
  expect (length.millimeters - 800.0).abs() <= 0.01 and (length.margin - 6.4).abs() <= 0.01
  expect "{length}" == "800 ± 7 mm"
  expect "{wall_at(2000, Tolerance.exact()).measure((220, 240), (420, 240))}" == "800 ± 0 mm"
}

test "a doorway of 768 mm is known to pass a sofa of 730" {
  (from, to) = each(((260, 240), (380, 240)), ((380, 240), (260, 240)))
  length = wall_at(3200).measure(from, to)
  expect (length.millimeters - 768.0).abs() <= 0.01 and (length.margin - 7.44).abs() <= 0.01
  expect "{length}" == "768 ± 8 mm"
}

test "an exact file can print a whole length with a margin of 1 mm, as README.md warns" {
  opened = wall_at(3200, Tolerance.exact())
  length = opened.measure((250, 240), (370, 240))
  expect length.margin == 0.0 and "{length}" == "768 ± 1 mm"
  expect "{opened.measure((260, 240), (380, 240))}" == "768 ± 0 mm"
}

test "a pixel is no distance from itself, but its neighbor may be at another depth" {
  opened = wall_at(2000)
  expect "{opened.measure((220, 240), (220, 240))}" == "0 ± 0 mm"

  // The two readings may have been 2016 and 1985.
  length = opened.measure((220, 240), (221, 240))
  expect (length.millimeters - 4.0).abs() <= 0.01 and 28.61 <= length.margin <= 29.64
}

test "picking a pixel that's one off costs 6 mm at 3 m, as README.md says" {
  opened = wall_at(3000, Tolerance.exact())
  expect "{opened.measure((220, 240), (420, 240))}" == "1200 ± 0 mm"
  expect "{opened.measure((220, 240), (421, 240))}" == "1206 ± 0 mm"
}

test "a length that's mostly in depth keeps most of both leeways" {
  steps = drawn(120, 30, (x, _) => if x < 64 { 1000 } else { 5000 })
  length = Scan.open(pack(steps, taken_by: lens)).measure((40, 10), (115, 10))
  expect (length.millimeters - 5482.93).abs() <= 0.01 and 85.88 <= length.margin <= 86.63
}

test "a stereo camera's tolerance gives a wall a margin of centimeters" {
  // 72 mm are allowed at two meters.
  wall = drawn(120, 30, (_, _) => 2000)
  opened = Scan.open(pack(wall, stereo, lens))
  expect_leeways(opened, opened.measure((40, 10), (115, 10)), 72.0, 72.0)
}

test "a reading through a window doesn't widen the margins of the room" {
  far = each(20_000, 55_000)
  wall = drawn(130, 30, (x, _) => if x >= 128 { far } else { 2000 })
  opened = Scan.open(pack(wall, stereo, lens))
  expect_leeways(opened, opened.measure((40, 10), (115, 10)), 77.0, 77.0)
}

// Returns the tolerance at the furthest depth that a pixel could have been measured at.
fn worst_error(opened: Scan, x: Int, y: Int, furthest: u16) -> F64 {
  stored = opened.depth_at(x, y) else panic("it has a reading")
  var measured = furthest
  while not opened.tolerance().accepts(measured, stored) { measured -= 1 }
  F64(opened.tolerance().at(measured))
}

test "with any tolerance, a margin is wide enough and in scale with each end" (seed: u32) {
  var rng = random.new(seed)
  allowed = any_tolerance(edit rng, most_bits: 12)
  furthest = rng.between(1, min(1 << rng.between(8, 20), 65_535))
  range = rng.between(1, max(furthest >> rng.below(6), 1))
  original = drawn(41, 11, (x, y) => if x + y == 0 { furthest } else { rng.between(1, range) })
  opened = Scan.open(pack(original, allowed, lens))
  start = point_at(original, 40, 10)
  for (x, y) in [(0, 0), (rng.below(41), rng.below(11))] {
    end = point_at(original, x, y)
    length = opened.measure((40, 10), (x, y))
    expect (length.millimeters - end[0].hypot(end[1]).hypot(end[2] - start[2])).abs()
      <= length.margin + 1e-6

    ray = end[0].hypot(end[1]).hypot(end[2]) / end[2]
    worst =
      worst_error(opened, 40, 10, u16(furthest)) + ray * worst_error(opened, x, y, u16(furthest))
    expect length.margin <= 2.0 * worst + 1e-6
  }
}

test "a file that was packed exactly has no margins" (seed: u32) {
  var rng = random.new(seed)
  opened = Scan.open(pack(drawn(9, 9, (_, _) => rng.between(1, 65_535)), Tolerance.exact(), lens))
  expect opened.measure((rng.below(9), rng.below(9)), (rng.below(9), rng.below(9))).margin == 0.0
}

test "one reading of 65,535 under a steep tolerance makes margins useless, as README.md warns" {
  marked = drawn(130, 30, (x, y) => if (x, y) == (129, 29) { 65_535 } else { 2000 })
  opened = Scan.open(pack(marked, Tolerance { ..stereo, per_square_meter: 15 }, surveyor))
  expect opened.measure((10, 10), (110, 10)).margin > 100_000.0
}
