import depthplanes { Damaged, Outline, Scan, Tolerance, TooManySquares, pack }
import /src/forgeries { empty_file, with_broken_tiles }
import /src/scenes { SmallSide, cluttered, drawn }

test "the outlines show where a picture was split" {
  step = drawn(128, 32, (x, y) => if x >= 64 and y >= 16 and x < 80 { 900 } else { 2000 })
  outlines = Scan.open(pack(step)).outlines()
  expect outlines.map(outline => outline.size) == [64, 16, 16, 16, 16, 32]
  expect outlines[3] == Outline { x: 64, y: 16, size: 16, plane_count: 1 }
}

test "an outline's position is in the whole picture, and not in its tile" {
  box = drawn(128, 128, (x, y) => if 64 <= x < 80 and 80 <= y < 96 { 900 } else { 2000 })
  squares = [
    (0, 0, 64),
    (64, 0, 64),
    (0, 64, 64),
    (64, 64, 16),
    (80, 64, 16),
    (64, 80, 16),
    (80, 80, 16),
    (96, 64, 32),
    (64, 96, 32),
    (96, 96, 32),
  ]

  expect Scan.open(pack(box)).outlines()
    == squares.map(((x, y, size)) => Outline { x, y, size, plane_count: 1 })
}

test "each reading is in just one outline, and each outline has a reading" (
  width: SmallSide,
  height: SmallSide,
  seed: u32,
) {
  original = cluttered(width, height, seed)
  var uncovered = original.depths.map(depth => if depth == 0 { 0 } else { 1 })
  for outline in Scan.open(pack(original)).outlines() {
    var has_reading = false
    for y in outline.y..min(outline.y + outline.size, height) {
      for x in outline.x..min(outline.x + outline.size, width) {
        if original.depths[y * width + x] == 0 { continue }
        has_reading = true
        uncovered[y * width + x] -= 1
      }
    }

    expect has_reading
  }

  expect uncovered.all(count => count == 0)
}

test "a wall's 80 squares are listed with a limit that admits them, and with no lower one" {
  opened = Scan.open(pack(drawn(640, 480, (_, _) => 2000), Tolerance.exact()))
  expect opened.outlines().size == 80 and opened.outlines(80) == opened.outlines()
  for limit in [79, -1] {
    expect opened.outlines(limit) fails TooManySquares { limit: limit }
  }

  expect "{TooManySquares { limit: 79 }}"
    == "the file is over the limit of 79 squares for listing outlines"
}

test "a picture with no readings lists no squares, unless the limit is negative" {
  opened = Scan.open(each(empty_file(640, 480), empty_file(0, 0)))
  expect opened.outlines(0).is_empty()
  expect opened.outlines(-1) fails TooManySquares { limit: -1 }
}

test "any file's squares are refused just when they're over the limit" (
  width: SmallSide,
  height: SmallSide,
  seed: u32,
) {
  opened = Scan.open(pack(cluttered(width, height, seed)))
  all = opened.outlines(Int.max_value())
  expect opened.outlines(all.size) == all
  expect opened.outlines(all.size - 1) fails TooManySquares { .. }
}

test "listing outlines stops at a broken tile or at the limit, whichever comes first" {
  opened = Scan.open(with_broken_tiles(pack(drawn(192, 1, (_, _) => 2000)), i => i == 2))
  expect opened.outlines(2) fails Damaged.malformed
  expect opened.outlines(1) fails TooManySquares { limit: 1 }
}
