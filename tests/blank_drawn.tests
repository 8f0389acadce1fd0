// Blanks drawn rectangles in drawn scenes, and checks that each file loses just the rectangle's
// readings. The later tests are of what a file with a tolerance still shows.

import depthplanes { Damaged, Picture, Scan, Tolerance, pack }
import random
import /src/container { Container }
import /src/forgeries { forged }
import /src/pixel { Pixel }
import /src/scenes { SmallTerm, cluttered, drawn, tolerance_of }
import ./sensors { stereo, surveyor }

type Corners = (Pixel, Pixel)

fn any_corners(width: Int, height: Int, edit rng: random.Rng) -> Corners {
  ((rng.below(width), rng.below(height)), (rng.below(width), rng.below(height)))
}

fn without(picture: Picture, corners: Corners) -> Picture {
  ((x0, y0), (x1, y1)) = corners
  drawn(picture.width, picture.height, (x, y) => {
    is_between = (x - x0) * (x - x1) <= 0 and (y - y0) * (y - y1) <= 0
    if is_between { 0 } else { picture.depths[y * picture.width + x] }
  })
}

type SmallSide = Int where 1 <= it <= 80

test "blanking again and again moves no depth, so each stays within the tolerance" (
  width: SmallSide,
  height: SmallSide,
  seed: u32,
  terms: [SmallTerm; 3],
) {
  allowed = tolerance_of(terms)
  var rng = random.new(seed), original = cluttered(width, height, seed)
  var scan = Scan.open(pack(original, allowed))
  for _ in 0..2 {
    corners = any_corners(width, height, edit rng)
    expected = without(scan.unpack(), corners)
    original = without(original, corners)
    scan = Scan.open(scan.blank(corners.0, corners.1))
    expect scan.unpack() == expected and original.is_kept_by(expected, allowed)
  }
}

test "an exact file becomes the one that the picture would have given without the rectangle" (
  width: SmallSide,
  height: SmallSide,
  seed: u32,
) {
  var rng = random.new(seed)
  original = cluttered(width, height, seed)
  corners = any_corners(width, height, edit rng)
  expect Scan.open(pack(original, Tolerance.exact())).blank(corners.0, corners.1)
    == pack(without(original, corners), Tolerance.exact())
}

test "a forged file is blanked or refused, and never causes a panic" (seed: u32) {
  var rng = random.new(seed)
  good = pack(cluttered(70, 12, seed))
  for _ in 0..5 {
    scan = Scan.open(forged(edit rng, good, 8, good.size - 1)) catch _ { continue }
    corners = any_corners(70, 12, edit rng)
    whole = scan.unpack() catch _ {
      expect scan.blank((0, 0), (69, 11)) fails Damaged.malformed
      continue
    }

    expect Scan.open(scan.blank(corners.0, corners.1)).unpack() == without(whole, corners)
  }
}

fn squares_of(scan: Scan) -> List<(Int, Int)> {
  scan.outlines().map(outline => (outline.size, outline.plane_count))
}

// Returns a tile of wall with a box in front of it, before and after the box is blanked.
fn unboxed(wall: fn(Int, Int) -> Int) -> (Scan, Scan) {
  boxed = drawn(64, 64, (x, y) => if 20 <= x < 28 and 20 <= y < 28 { 500 } else { wall(x, y) })
  scan = Scan.open(pack(boxed, Tolerance { ..Tolerance.exact(), base: 16 }))
  (scan, Scan.open(scan.blank((20, 20), (27, 27))))
}

test "with a tolerance, a wall whose pieces are in one plane goes back to a whole square" {
  (before, after) = unboxed((_, _) => 2001)
  expect squares_of(before).size > 10 and squares_of(after) == [(64, 1)]
}

test "a wall keeps its pieces if one plane could be out of tolerance for what was measured" {
  // Each piece is flat, but the large ones are stored at 2005, and the small ones at 2001.
  (before, after) = unboxed((_, _) => 2005)
  expect after.depth_at(63, 63) == 2005 and after.depth_at(16, 16) == 2001
  expect after.unpack() == without(before.unpack(), ((20, 20), (27, 27)))
}

test "with a tolerance, the bytes don't tell how far away the blanked thing was" {
  left = each(1, 40)
  files = [500, 900].map(depth => {
    step = drawn(64, 64, (x, y) => if x < 40 { 2000 + 7 * x / 3 + y / 5 } else { depth })
    Scan.open(pack(step)).blank((left, 0), (63, 63))
  })

  expect files[0] == files[1]
}

// The search finds no new plane for the strip that's left, so the earlier one has to be tried.
test "of a square's two planes, only the one beyond the edge stays if the other side is blanked" {
  [near, far] = [500, 900].map(depth => {
    Scan.open(pack(drawn(64, 64, (x, y) => if x < 60 { depth } else { 1900 + x / 2 + y / 3 })))
  }) else panic("two")

  file = near.blank((0, 0), (59, 63))
  expect squares_of(near) == [(64, 2)] and squares_of(Scan.open(file)) == [(64, 1)]
  expect far.blank((0, 0), (59, 63)) == file
}

test "a file that records its furthest reading keeps its margins" {
  before = Scan.open(pack(drawn(120, 30, (x, _) => 2000 + x), stereo, surveyor))
  file = before.blank((50, 0), (119, 29))
  expect Container.read(file).header.furthest == 2119
  expect Scan.open(file).measure((0, 10), (49, 10)) == before.measure((0, 10), (49, 10))
}
