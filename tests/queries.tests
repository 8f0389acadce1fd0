import depthplanes { Damaged, Outside, Scan, Tolerance, pack }
import random
import /src/forgeries { forged, with_broken_tiles }
import /src/scenes { cluttered, drawn }

test "a query gives the same depth as unpacking" (seed: u32) {
  opened = Scan.open(pack(cluttered(131, 70, seed)))
  whole = opened.unpack()
  for i in Int(seed % 61)..whole.depths.size by 61 {
    depth = whole.depths[i]
    expect opened.depth_at(i % 131, i / 131) == if depth == 0 { none } else { some(depth) }
  }
}

test "a query outside the picture fails" {
  opened = Scan.open(pack(drawn(70, 3, (_, _) => 1)))
  expect opened.depth_at(0, 0) == 1 and opened.depth_at(69, 2) == 1
  (x, y) = each((-1, 0), (70, 0), (0, -1), (0, 3), (Int.max_value(), Int.min_value()))
  expect opened.depth_at(x, y) fails Outside { .. }
}

test "a query reads no tile but its own" {
  file = pack(drawn(192, 64, (_, _) => 1500), Tolerance.exact())
  opened = Scan.open(with_broken_tiles(file, i => i != 1))
  expect opened.depth_at(64, 0) == 1500 and opened.depth_at(127, 63) == 1500
  expect opened.depth_at(63, 0) fails Damaged.malformed
  expect opened.unpack() fails :malformed
}

test "a forged file is read or refused, and never causes a panic" (seed: u32) {
  var rng = random.new(seed)
  good = pack(cluttered(70, 20, seed))
  for _ in 0..10 {
    opened = Scan.open(forged(edit rng, good, 4, good.size - 1)) catch _ { continue }
    whole = opened.unpack() catch _ { continue }
    if whole.depths.is_empty() { continue }
    i = rng.below(whole.depths.size)
    expect (opened.depth_at(i % whole.width, i / whole.width) else 0) == whole.depths[i]
  }
}
