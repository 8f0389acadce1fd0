// Compares openings and things with the slow ones in plain_tape.tests, on drawn rooms.

import depthplanes { Camera, Picture, Range, Scan, Tolerance, pack }
import random
import /src/forgeries { forged }
import /src/scenes { any_tolerance, cluttered, drawn }
import ./plain_tape { Answer, Pixel, Question, plain_opening, plain_thing }
import ./rooms { expect_contains, most_of }

const width = 48
const height = 32

// A slanted wall, with boxes and recesses that are often about a reach from it, and holes.
fn any_room(edit rng: random.Rng) -> Picture {
  if rng.chance(0.2) { return cluttered(width, height, u32(rng.below(1 << 32))) }
  (wall, across, down) = (rng.between(600, 6000), rng.between(-9, 9), rng.between(-9, 9))
  var depths = List.filled_by(width * height, i => wall + across * (i % width) + down * (i / width))
  for _ in 0..rng.below(6) {
    (left, top, size) = (rng.between(-9, width), rng.between(-20, height), rng.between(1, 30))
    shift = if rng.chance(0.6) { rng.between(-300, 300) } else { rng.between(-2000, 2000) }
    is_hole = rng.chance(0.15)
    for i, edit depth in depths {
      if left <= i % width < left + size and top <= i / width < top + 2 * size {
        depth = if is_hole { -9999 } else { depth + shift }
      }
    }
  }

  noise = rng.below(20)
  drawn(width, height, (x, y) => max(depths[y * width + x] + rng.between(-noise, noise), 0))
}

// A few of these see 89.9 degrees from their axis.
fn any_camera(edit rng: random.Rng) -> Camera {
  focal = if rng.chance(0.1) { 0.1 + rng.float() } else { 30.0 + 900.0 * rng.float() }
  Camera {
    focal_x: F32(focal),
    focal_y: F32(focal * (0.7 + rng.float())),
    center_x: F32(50.0 * rng.float()),
    center_y: F32(30.0 * rng.float()),
  }
}

fn any_question(edit rng: random.Rng, camera: Camera, room: Picture) -> Question? {
  from = (rng.below(width), rng.below(height))
  apart = if rng.chance(0.2) { 2 } else { 30 }
  to = (
    from.0 + rng.between(-apart, apart),
    from.1 + rng.between(-apart, apart) / rng.between(1, 9),
  )
  if from == to or not has_reading(room, from) or not has_reading(room, to) { return none }
  Question {
    camera,
    from,
    to,
    reach: if rng.chance(0.6) { 150 } else { rng.between(1, 1 << rng.below(12)) },
  }
}

fn has_reading(room: Picture, pixel: Pixel) -> Bool {
  (x, y) = pixel
  0 <= x < width and 0 <= y < height and room.depths[y * width + x] != 0
}

fn opening_in(scan: Scan, question: Question) -> Range {
  scan.measure_opening(question.from, question.to, question.reach)
}

fn thing_in(scan: Scan, question: Question) -> Range {
  scan.measure_thing(question.from, question.to, question.reach)
}

fn expect_same(range: Range, plain: Answer) {
  expect (range.least - plain.least).abs() <= 0.001
  expect most_of(range) == plain.most or (most_of(range) - plain.most).abs() <= 0.001
}

test "an exact file gives just the ranges of the original, with the taps in either order" (
  seed: u32,
) {
  var rng = random.new(seed)
  room = any_room(edit rng)
  camera = any_camera(edit rng)
  scan = Scan.open(pack(room, Tolerance.exact(), camera))
  for _ in 0..20 {
    question = any_question(edit rng, camera, room) else continue
    expect_same(opening_in(scan, question), plain_opening(question, room))
    expect_same(thing_in(scan, question), plain_thing(question, room))
  }
}

// Returns a picture that the file could have been packed from. Packing seldom moves a depth as far
// as it may, and most of these are moved that far.
fn any_original(edit rng: random.Rng, scan: Scan, furthest: u16) -> Picture {
  stored = scan.unpack()
  drawn(width, height, (x, y) => {
    depth = stored.depths[y * width + x]
    leeway = Int(scan.tolerance().margin(depth, furthest))
    var shift = if rng.chance(0.2) {
      rng.between(-leeway, leeway)
    } else {
      leeway * (2 * rng.below(2) - 1)
    }

    while shift != 0 and not could_be(scan, depth, depth + shift, furthest) {
      shift = shift * 9 / 10
    }

    depth + shift
  })
}

fn could_be(scan: Scan, stored: u16, measured: Int, furthest: u16) -> Bool {
  0 <= measured <= furthest and scan.tolerance().accepts(u16(measured), stored)
}

test "a file's ranges contain those of any picture that it could have been packed from" (
  seed: u32,
) {
  var rng = random.new(seed)
  room = any_room(edit rng)
  camera = any_camera(edit rng)
  allowed = if rng.chance(0.5) {
    Tolerance.standard()
  } else {
    any_tolerance(edit rng, most_bits: 8)
  }

  scan = Scan.open(pack(room, allowed, camera))
  furthest = room.depths.max() else panic("it has pixels")
  originals = [room, any_original(edit rng, scan, furthest), any_original(edit rng, scan, furthest)]
  exact_scans = originals.map(original => Scan.open(pack(original, Tolerance.exact(), camera)))
  for _ in 0..4 {
    question = any_question(edit rng, camera, room) else continue
    (opening, thing) = (opening_in(scan, question), thing_in(scan, question))
    for exact in exact_scans {
      expect_contains(opening, opening_in(exact, question))
      expect_contains(thing, thing_in(exact, question))
    }
  }
}

fn expect_numbers(range: Range) {
  expect range.least.is_finite() and 0.0 <= range.least <= most_of(range)
  if range.most is some(most) { expect most.is_finite() }
}

test "a range is in order even if floats can't tell that a tap is on the tape" {
  camera = Camera { focal_x: 1e-20, focal_y: 500.0, center_x: 500.0, center_y: -1e20 }
  picture = Picture.new(4, 2, [1, 1, 5, 5, 5, 1, 1, 1])
  expect_numbers(
    Scan.open(pack(picture, Tolerance.exact(), camera)).measure_opening((0, 1), (3, 0))
  )
}

test "any camera, tolerance and reach give ranges of plain numbers" (
  depths: [u16; 12],
  allowed: Tolerance,
  seed: u32,
) {
  var rng = random.new(seed)
  sizes = [F32.from_bits(1), 1e-20, 0.001, 500.0, 1e20, F32.max_value()]
  [focal_x, focal_y, x, y] = List.filled_by(4, _ => sizes[rng.below(6)]) else panic("four")
  camera = Camera { focal_x, focal_y, center_x: x, center_y: -y }
  picture = drawn(4, 3, (column, row) => max(depths[4 * row + column], 1))
  scan = Scan.open(pack(picture, if rng.chance(0.5) { allowed } else { Tolerance.exact() }, camera))
  from = (rng.below(2), rng.below(3))
  to = (rng.between(2, 3), rng.below(3))
  for reach in [1, 150, Int.max_value()] {
    expect_numbers(scan.measure_opening(from, to, reach))
    expect_numbers(scan.measure_thing(from, to, reach))
  }
}

test "a forged file is measured or refused, whatever the taps and the reach" (
  seed: u32,
  wild: Pixel,
  reach: Int,
) {
  var rng = random.new(seed)
  room = any_room(edit rng)
  good = pack(room, taken_by: any_camera(edit rng))
  scan = Scan.open(forged(edit rng, good, 8, min(good.size - 1, 60))) catch _ { return }
  from = (rng.below(width), rng.below(height))
  for to in [wild, (rng.below(width), rng.below(height))] {
    if scan.measure_opening(from, to, reach) returns range { expect_numbers(range) }
    if scan.measure_thing(from, to, reach) returns range { expect_numbers(range) }
  }
}
