import random
import ./src/forgeries { forged, with_broken_tiles }
import ./src/scenes { SmallTerm, any_tolerance, cluttered, drawn, tolerance_of }
import ./tests/sensors { stereo, surveyor }

// The first two rules, written from the specification with none of the package's code.
fn expect_kept(original: Picture, stored: Picture, allowed: Tolerance) {
  expect (stored.width, stored.height) == (original.width, original.height)
  for i, measured in original.depths {
    (mm, error) = (Int(measured), (Int(stored.depths[i]) - measured).abs())
    expect (stored.depths[i] == 0) == (measured == 0)
    expect error * 1_000_000
      <= Int(allowed.base) * 1_000_000
        + Int(allowed.per_meter) * mm * 1000
        + Int(allowed.per_square_meter) * mm * mm
  }
}

fn expect_round_trip(original: Picture, allowed: Tolerance) {
  opened = Scan.open(pack(original, allowed))
  expect opened.tolerance() == allowed
  expect_kept(original, opened.unpack(), allowed)
}

type SmallSide = Int where 0 <= it <= 140

test "a cluttered scene comes back within the tolerance" (
  width: SmallSide,
  height: SmallSide,
  seed: u32,
  terms: [SmallTerm; 3],
) {
  expect_round_trip(cluttered(width, height, seed), tolerance_of(terms))
}

test "any depths come back within any tolerance" (depths: [u16; 30], allowed: Tolerance) {
  expect_round_trip(drawn(6, 5, (x, y) => depths[6 * y + x]), allowed)
}

test "sizes at the edges of a tile" {
  expect_round_trip(cluttered(each(0, 1, 63, 64, 65), each(0, 1, 64, 129), 3), Tolerance.standard())
}

test "the nearest and the furthest readings stay readings" {
  extremes = [0, 1, 2, 65_534, 65_535]
  allowed =
    each(Tolerance.exact(), Tolerance.standard(), Tolerance { ..Tolerance.exact(), base: 65_535 })
  expect_round_trip(drawn(20, 20, (x, y) => extremes[(x * y / 7) % 5]), allowed)
}

test "with no tolerance, nothing is lost" {
  original = cluttered(90, 70, each(u32(1), 2, 3))
  expect Scan.open(pack(original, Tolerance.exact())).unpack() == original
}

test "a bare wall takes a few bytes for each tile" {
  // Each of the 16 tiles has seven bytes for its plane, and under one in the index.
  expect pack(drawn(256, 256, (x, y) => 2500 + 2 * x - y)).size <= 18 + 16 * 8
}

test "a query gives the same depth as unpacking" (seed: u32) {
  opened = Scan.open(pack(cluttered(131, 70, seed)))
  whole = opened.unpack()
  for i in Int(seed % 61)..whole.depths.size by 61 {
    depth = whole.depths[i]
    expect opened.depth_at(i % 131, i / 131) == if depth == 0 { none } else { some(depth) }
  }
}

test "a query outside the picture fails" {
  opened = Scan.open(pack(drawn(70, 3, (_, _) => 1)))
  expect opened.depth_at(0, 0) == 1 and opened.depth_at(69, 2) == 1
  (x, y) = each((-1, 0), (70, 0), (0, -1), (0, 3), (Int.max_value(), Int.min_value()))
  expect opened.depth_at(x, y) fails Outside { .. }
}

test "a query reads no tile but its own" {
  file = pack(drawn(192, 64, (_, _) => 1500), Tolerance.exact())
  opened = Scan.open(with_broken_tiles(file, i => i != 1))
  expect opened.depth_at(64, 0) == 1500 and opened.depth_at(127, 63) == 1500
  expect opened.depth_at(63, 0) fails Damaged.malformed
  expect opened.unpack() fails :malformed
}

test "the outlines show where a picture was split" {
  step = drawn(128, 32, (x, y) => if x >= 64 and y >= 16 and x < 80 { 900 } else { 2000 })
  outlines = Scan.open(pack(step)).outlines()
  expect outlines.map(outline => outline.size) == [64, 16, 16, 16, 16, 32]
  expect outlines[3] == Outline { x: 64, y: 16, size: 16, plane_count: 1 }
}

test "an outline's position is in the whole picture, and not in its tile" {
  box = drawn(128, 128, (x, y) => if 64 <= x < 80 and 80 <= y < 96 { 900 } else { 2000 })
  squares = [
    (0, 0, 64),
    (64, 0, 64),
    (0, 64, 64),
    (64, 64, 16),
    (80, 64, 16),
    (64, 80, 16),
    (80, 80, 16),
    (96, 64, 32),
    (64, 96, 32),
    (96, 96, 32),
  ]

  expect Scan.open(pack(box)).outlines()
    == squares.map(((x, y, size)) => Outline { x, y, size, plane_count: 1 })
}

test "each reading is in just one outline, and each outline has a reading" (
  width: SmallSide,
  height: SmallSide,
  seed: u32,
) {
  original = cluttered(width, height, seed)
  var uncovered = original.depths.map(depth => if depth == 0 { 0 } else { 1 })
  for outline in Scan.open(pack(original)).outlines() {
    var has_reading = false
    for y in outline.y..min(outline.y + outline.size, height) {
      for x in outline.x..min(outline.x + outline.size, width) {
        if original.depths[y * width + x] == 0 { continue }
        has_reading = true
        uncovered[y * width + x] -= 1
      }
    }

    expect has_reading
  }

  expect uncovered.all(count => count == 0)
}

test "a wall's 80 squares are listed with a limit that admits them, and with no lower one" {
  opened = Scan.open(pack(drawn(640, 480, (_, _) => 2000), Tolerance.exact()))
  expect opened.outlines().size == 80 and opened.outlines(80) == opened.outlines()
  for limit in [79, -1] {
    expect opened.outlines(limit) fails TooManySquares { limit: limit }
  }

  expect "{TooManySquares { limit: 79 }}"
    == "the file is over the limit of 79 squares for listing outlines"
}

test "a picture with no readings lists no squares, unless the limit is negative" {
  opened = Scan.open(each(blank_file(640, 480), blank_file(0, 0)))
  expect opened.outlines(0).is_empty()
  expect opened.outlines(-1) fails TooManySquares { limit: -1 }
}

test "any file's squares are refused just when they're over the limit" (
  width: SmallSide,
  height: SmallSide,
  seed: u32,
) {
  opened = Scan.open(pack(cluttered(width, height, seed)))
  all = opened.outlines(Int.max_value())
  expect opened.outlines(all.size) == all
  expect opened.outlines(all.size - 1) fails TooManySquares { .. }
}

test "listing outlines stops at a broken tile or at the limit, whichever comes first" {
  opened = Scan.open(with_broken_tiles(pack(drawn(192, 1, (_, _) => 2000)), i => i == 2))
  expect opened.outlines(2) fails Damaged.malformed
  expect opened.outlines(1) fails TooManySquares { limit: 1 }
}

// The file of a picture with no readings, made without the memory for that picture.
fn blank_file(width: Side, height: Side) -> List<u8> {
  one_tile = Container.read(pack(drawn(1, 1, (_, _) => 0)))
  tiles = List.filled(tiles_along(width) * tiles_along(height), one_tile.tiles[0])
  Container { header: Header { ..one_tile.header, width, height }, tiles }.write()
}

test "a small file of over 50,000,000 pixels opens, but isn't unpacked" {
  opened = Scan.open(blank_file(10_000, 5001))
  expect opened.depth_at(9999, 5000) is none
  expect opened.unpack() fails TooLarge { width: 10_000, height: 5001, limit: 50_000_000 }
}

test "a picture unpacks with a limit that admits it, and with no lower one" {
  original = drawn(4, 4, (x, y) => 1000 + x + y)
  opened = Scan.open(pack(original, Tolerance.exact()))
  expect opened.unpack(each(16, 17, Int.max_value())) == original
  limit = each(15, 0, -1, Int.min_value())
  expect opened.unpack(limit) fails TooLarge { width: 4, height: 4, limit: limit }
}

test "a refusal says how large the picture is, and what the limit was" {
  expect "{TooLarge { width: 4, height: 5, limit: 15 }}"
    == "a picture of 4 by 5 is over the limit of 15 pixels for unpacking"
}

test "the largest blank file can be read, apart from unpacking it" {
  file = blank_file(65_535, 65_535)
  expect file.size == 1_441_811
  opened = Scan.open(file)
  expect opened.outlines().is_empty() and opened.depth_at(65_534, 65_534) is none
  expect opened.unpack() fails TooLarge { width: 65_535, height: 65_535, limit: 50_000_000 }
}

test "a forged file is read or refused, and never causes a panic" (seed: u32) {
  var rng = random.new(seed)
  good = pack(cluttered(70, 20, seed))
  for _ in 0..10 {
    opened = Scan.open(forged(edit rng, good, 4, good.size - 1)) catch _ { continue }
    whole = opened.unpack() catch _ { continue }
    if whole.depths.is_empty() { continue }
    i = rng.below(whole.depths.size)
    expect (opened.depth_at(i % whole.width, i / whole.width) else 0) == whole.depths[i]
  }
}

const lens = Camera { focal_x: 100.0, focal_y: 50.0, center_x: 40.0, center_y: 10.0 }

test "making a camera from a bad calibration fails, and names the first wrong number" {
  (nan, infinity) = (F32.from_bits(0x7fc0_0000), F32.infinity())
  expect Camera.new(0.0, 500.0, 319.5, 239.5) fails BadCalibration.focal_x
  expect Camera.new(500.0, -1.0, nan, 239.5) fails BadCalibration.focal_y
  expect Camera.new(500.0, 500.0, 319.5, infinity) fails BadCalibration.center_y
  expect Camera.new(500.0, 500.0, -3.0, 0.0)
    == Camera { focal_x: 500.0, focal_y: 500.0, center_x: -3.0, center_y: 0.0 }
}

test "lengths, worked by hand" {
  steps = drawn(90, 30, (x, _) => if x < 50 { 1000 } else { 2200 })
  opened = Scan.open(pack(steps, Tolerance.exact(), lens))

  // The first is 300 mm across and 400 down. The second is 880 across, 660 down and 1200 deep.
  expect "{opened.measure((10, 0), (40, 20))}" == "500 ± 0 mm"
  expect opened.measure((40, 10), (80, 25)).millimeters.is_near(F64(2_650_000).sqrt(), 1e-9)
  expect "{Length { millimeters: 811.4, margin: 20.8 }}" == "811 ± 22 mm"
}

test "measuring needs a camera, and a reading at each end" {
  holed = drawn(9, 9, (x, _) => 1000 * (x % 2))
  expect Scan.open(pack(holed)).measure((1, 1), (3, 3)) fails Unmeasurable.no_camera
  opened = Scan.open(pack(holed, taken_by: lens))
  expect opened.measure((1, 1), (2, 5)) fails Unmeasurable.no_reading(2, 5)
  expect opened.measure((2, 5), (2, 5)) fails Unmeasurable.no_reading(2, 5)
  expect opened.measure((9, 1), (1, 1)) fails Outside { x: 9, y: 1 }
}

fn point_at(original: Picture, x: Int, y: Int) -> [F64; 3] {
  z = F64(original.depths[y * original.width + x])
  [F64(x - 40) * z / 100.0, F64(y - 10) * z / 50.0, z]
}

test "a length is within its margin of the original's" (seed: u32) {
  var rng = random.new(seed)
  original = cluttered(80, 40, seed)
  opened = Scan.open(pack(original, taken_by: lens))
  for _ in 0..50 {
    from = (rng.below(80), rng.below(40))
    to = (rng.below(80), rng.below(40))
    (a, b) = (point_at(original, from.0, from.1), point_at(original, to.0, to.1))
    if a[2] == 0.0 or b[2] == 0.0 { continue }
    truth = (a[0] - b[0]).hypot(a[1] - b[1]).hypot(a[2] - b[2])
    length = opened.measure(from, to)
    expect (length.millimeters - truth).abs() <= length.margin + 1e-6
  }
}

// It sees nearly half of all directions, so the rays of opposite corners are almost in line, and an
// error in either depth goes straight into the length.
const fisheye = Camera { focal_x: 2.0, focal_y: 1.0, center_x: 31.5, center_y: 31.5 }

test "a length stays within its margin when packing has moved both ends as far as it may" {
  // A rippled wall is stored flat. Its far pixels are at the very end of their tolerance, which is
  // wider there than at the stored depth. The corners that are measured are both far ones.
  allowed = Tolerance { base: 0, per_meter: 100, per_square_meter: 0 }
  original = drawn(64, 64, (x, y) => if (x + y) % 2 == 0 { 2205 } else { 1807 })
  opened = Scan.open(pack(original, allowed, fisheye))
  expect opened.depth_at(0, 0) == 1985 and opened.depth_at(63, 63) == 1985

  length = opened.measure((0, 0), (63, 63))
  error = 2205.0 * F64(31.5).hypot(63.0) - length.millimeters
  expect 0.999 * length.margin < error <= length.margin
}

// The rays of (40, 10) and (115, 10) are (0, 0, 1) and (0.75, 0, 1). The length between them grows
// most when the first comes nearer and the second goes further.
fn expect_leeways(opened: Scan, length: Length, first: F64, second: F64) {
  near = F64(opened.depth_at(40, 10) else panic("it has a reading")) - first
  far = F64(opened.depth_at(115, 10) else panic("it has a reading")) + second
  expect (length.millimeters + length.margin - (0.75 * far).hypot(far - near)).abs() <= 1e-9
}

test "each end brings the leeway for its own depth and its own ray" {
  steps = drawn(120, 30, (x, _) => if x < 64 { 1000 } else { 5000 })
  opened = Scan.open(pack(steps, taken_by: lens))
  (from, to) = each(((40, 10), (115, 10)), ((115, 10), (40, 10)))
  expect_leeways(opened, opened.measure(from, to), 8.0, 65.0)
}

fn wall_at(depth: Int, allowed: Tolerance = Tolerance.standard()) -> Scan {
  Scan.open(pack(drawn(640, 480, (_, _) => depth), allowed, surveyor))
}

test "a length across a wall has a margin of much less than its ends' leeways" {
  length = wall_at(2000).measure((220, 240), (420, 240))
  expect (length.millimeters - 800.0).abs() <= 0.01 and (length.margin - 6.4).abs() <= 0.01
  expect "{length}" == "800 ± 7 mm"
  expect "{wall_at(2000, Tolerance.exact()).measure((220, 240), (420, 240))}" == "800 ± 0 mm"
}

test "a doorway of 768 mm is known to pass a sofa of 730" {
  (from, to) = each(((260, 240), (380, 240)), ((380, 240), (260, 240)))
  length = wall_at(3200).measure(from, to)
  expect (length.millimeters - 768.0).abs() <= 0.01 and (length.margin - 7.44).abs() <= 0.01
  expect "{length}" == "768 ± 8 mm"
}

test "an exact file can print a whole length with a margin of 1 mm, as README.md warns" {
  opened = wall_at(3200, Tolerance.exact())
  length = opened.measure((250, 240), (370, 240))
  expect length.margin == 0.0 and "{length}" == "768 ± 1 mm"
  expect "{opened.measure((260, 240), (380, 240))}" == "768 ± 0 mm"
}

test "a pixel is no distance from itself, but its neighbor may be at another depth" {
  opened = wall_at(2000)
  expect "{opened.measure((220, 240), (220, 240))}" == "0 ± 0 mm"

  // The two readings may have been 2016 and 1985.
  length = opened.measure((220, 240), (221, 240))
  expect (length.millimeters - 4.0).abs() <= 0.01 and 28.61 <= length.margin <= 29.64
}

test "picking a pixel that's one off costs 6 mm at 3 m, as README.md says" {
  opened = wall_at(3000, Tolerance.exact())
  expect "{opened.measure((220, 240), (420, 240))}" == "1200 ± 0 mm"
  expect "{opened.measure((220, 240), (421, 240))}" == "1206 ± 0 mm"
}

test "a length that's mostly in depth keeps most of both leeways" {
  steps = drawn(120, 30, (x, _) => if x < 64 { 1000 } else { 5000 })
  length = Scan.open(pack(steps, taken_by: lens)).measure((40, 10), (115, 10))
  expect (length.millimeters - 5482.93).abs() <= 0.01 and 85.88 <= length.margin <= 86.63
}

test "a stereo camera's tolerance gives a wall a margin of centimeters" {
  // 72 mm are allowed at two meters.
  wall = drawn(120, 30, (_, _) => 2000)
  opened = Scan.open(pack(wall, stereo, lens))
  expect_leeways(opened, opened.measure((40, 10), (115, 10)), 72.0, 72.0)
}

test "a reading through a window doesn't widen the margins of the room" {
  far = each(20_000, 55_000)
  wall = drawn(130, 30, (x, _) => if x >= 128 { far } else { 2000 })
  opened = Scan.open(pack(wall, stereo, lens))
  expect_leeways(opened, opened.measure((40, 10), (115, 10)), 77.0, 77.0)
}

// Returns the tolerance at the furthest depth that a pixel could have been measured at.
fn worst_error(opened: Scan, x: Int, y: Int, furthest: u16) -> F64 {
  stored = opened.depth_at(x, y) else panic("it has a reading")
  var measured = furthest
  while not opened.tolerance().accepts(measured, stored) { measured -= 1 }
  F64(opened.tolerance().at(measured))
}

test "with any tolerance, a margin is wide enough and in scale with each end" (seed: u32) {
  var rng = random.new(seed)
  allowed = any_tolerance(edit rng, most_bits: 12)
  furthest = rng.between(1, min(1 << rng.between(8, 20), 65_535))
  range = rng.between(1, max(furthest >> rng.below(6), 1))
  original = drawn(41, 11, (x, y) => if x + y == 0 { furthest } else { rng.between(1, range) })
  opened = Scan.open(pack(original, allowed, lens))
  start = point_at(original, 40, 10)
  for (x, y) in [(0, 0), (rng.below(41), rng.below(11))] {
    end = point_at(original, x, y)
    length = opened.measure((40, 10), (x, y))
    expect (length.millimeters - end[0].hypot(end[1]).hypot(end[2] - start[2])).abs()
      <= length.margin + 1e-6

    ray = end[0].hypot(end[1]).hypot(end[2]) / end[2]
    worst =
      worst_error(opened, 40, 10, u16(furthest)) + ray * worst_error(opened, x, y, u16(furthest))
    expect length.margin <= 2.0 * worst + 1e-6
  }
}

test "a file that was packed exactly has no margins" (seed: u32) {
  var rng = random.new(seed)
  opened = Scan.open(pack(drawn(9, 9, (_, _) => rng.between(1, 65_535)), Tolerance.exact(), lens))
  expect opened.measure((rng.below(9), rng.below(9)), (rng.below(9), rng.below(9))).margin == 0.0
}

test "one reading of 65,535 under a steep tolerance makes margins useless, as README.md warns" {
  marked = drawn(130, 30, (x, y) => if (x, y) == (129, 29) { 65_535 } else { 2000 })
  opened = Scan.open(pack(marked, Tolerance { ..stereo, per_square_meter: 15 }, surveyor))
  expect opened.measure((10, 10), (110, 10)).margin > 100_000.0
}

test "with the standard tolerance or none, the first version can read any file" {
  allowed = each(Tolerance.standard(), Tolerance.exact())
  for furthest in 0..=65_535 {
    expect furthest_to_record(drawn(1, 1, (_, _) => furthest), allowed) is none
  }

  expect pack(cluttered(70, 20, 1), allowed).starts_with("DPL1")
}
