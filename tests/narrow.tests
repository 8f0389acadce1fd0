// Checks that a packed file's range is little wider than the leeways force. It searches for the
// originals that give the shortest and the longest answers, in pictures of one row.

import depthplanes { Camera, Picture, Range, Scan, Tolerance, pack }
import random
import /src/scenes { drawn }
import ./plain_tape { Answer, Question, plain_opening, plain_thing }
import ./rooms { most_of }

const width = 48
const camera = Camera { focal_x: 150.0, focal_y: 150.0, center_x: 10.5, center_y: 6.5 }

fn packed(depth_at: fn(Int) -> Int) -> Scan {
  Scan.open(pack(drawn(width, 1, (x, _) => depth_at(x)), Tolerance.standard(), camera))
}

// Moves a few neighboring readings at a time within their leeways, and keeps what scores no lower.
fn best_score(scan: Scan, score_of: fn(Picture) -> F64) -> F64 {
  stored = scan.unpack().depths
  var rng = random.new(1), best = -F64.infinity()
  for _ in 0..4 {
    var depths = copy stored, score = -F64.infinity()
    for _ in 0..1500 {
      var moved = copy depths
      (at, side) = (rng.below(width), 2 * rng.below(2) - 1)
      percent = side * if rng.chance(0.6) { 100 } else { rng.below(100) }
      for x in at..min(at + (1 << rng.below(4)), width) {
        if stored[x] == 0 { continue }
        moved[x] = u16(stored[x] + percent * scan.tolerance().margin(stored[x]) / 100)
      }

      new_score = score_of(Picture.new(width, 1, moved))
      if new_score >= score { (depths, score) = (moved, new_score) }
    }

    best = max(best, score)
  }

  best
}

// Each end may be this much beyond the furthest that the search could move it.
fn expect_narrow(range: Range, scan: Scan, slack: F64, plain: fn(Picture) -> Answer) {
  expect -0.001 <= -best_score(scan, picture => -plain(picture).least) - range.least <= slack
  expect -0.001 <= most_of(range) - best_score(scan, picture => plain(picture).most) <= slack
}

// A pixel is 21 mm wide at 3,200 mm, and the leeway there is 31 mm.
test "a doorway's range is narrow, however its wall slants" {
  slope = each(0, 7, -12, 21)
  scan = packed(x => 3200 + slope * (x - 24) + if 12 <= x < 38 { 1500 } else { 0 })
  question = Question { camera, from: (6, 0), to: (41, 0), reach: 150 }
  range = scan.measure_opening(question.from, question.to)
  expect_narrow(range, scan, 8.0, picture => plain_opening(question, picture))
}

test "a sofa's range is narrow, however it slants" {
  slope = each(0, 7, -12, 21)
  scan = packed(x => 3200 + slope * (x - 24) + if 8 <= x < 40 { 0 } else { 1500 })
  question = Question { camera, from: (11, 0), to: (35, 0), reach: 150 }
  range = scan.measure_thing(question.from, question.to)
  expect_narrow(range, scan, 8.0, picture => plain_thing(question, picture))
}

test "a range is narrow when readings are carried past missing pixels, on a wall at 45 degrees" {
  question = Question { camera, from: (6, 0), to: (41, 0), reach: 150 }
  wall = List.filled_by(width, x => 400_000 / (160 - x))
  doorway = packed(x => if 32 <= x < 38 { 0 } else if 12 <= x < 32 { 6000 } else { wall[x] })
  opening = doorway.measure_opening(question.from, question.to)
  expect_narrow(opening, doorway, 8.0, picture => plain_opening(question, picture))

  sofa = packed(x => if 43 <= x < 47 { 0 } else if 4 <= x < 43 { wall[x] } else { 6000 })
  thing = sofa.measure_thing(question.from, question.to)
  expect_narrow(thing, sofa, 8.0, picture => plain_thing(question, picture))
}

// Here a reading can be in front, and can be over the reach from the last one, but not both at
// once.
test "a slanted thing that's far away keeps its most" {
  (middle, slope, tap) = each((5000, 30, 30), (5200, -20, 33))
  scan = packed(x => middle + slope * (x - 24) + if 8 <= x < 40 { 0 } else { 1500 })
  question = Question { camera, from: (9, 0), to: (tap, 0), reach: 150 }
  most = most_of(scan.measure_thing(question.from, question.to))
  expect -0.001 <= most - best_score(scan, picture => plain_thing(question, picture).most) <= 20.0
}

// Here the leeways can make the reading next to each tap a stop, so the taps alone give the least.
test "a tap's own mark moves with the tape" {
  scan = packed(x => 6500 + 20 * (x - 24) + if 8 <= x < 40 { 0 } else { 1500 })
  question = Question { camera, from: (14, 0), to: (30, 0), reach: 150 }
  least = scan.measure_thing(question.from, question.to).least
  expect -0.001
    <= -best_score(scan, picture => -plain_thing(question, picture).least) - least
    <= 20.0
}
