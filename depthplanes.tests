// Round trips through `pack`. Each of the other calls has its tests in tests/.

import ./src/scenes { SmallSide, SmallTerm, cluttered, drawn, tolerance_of }

// The first two rules, written from the specification with none of the package's code.
fn expect_kept(original: Picture, stored: Picture, allowed: Tolerance) {
  expect (stored.width, stored.height) == (original.width, original.height)
  for i, measured in original.depths {
    (mm, error) = (Int(measured), (Int(stored.depths[i]) - measured).abs())
    expect (stored.depths[i] == 0) == (measured == 0)
    expect error * 1_000_000
      <= Int(allowed.base) * 1_000_000
        + Int(allowed.per_meter) * mm * 1000
        + Int(allowed.per_square_meter) * mm * mm
  }
}

fn expect_round_trip(original: Picture, allowed: Tolerance) {
  opened = Scan.open(pack(original, allowed))
  expect opened.tolerance() == allowed
  expect_kept(original, opened.unpack(), allowed)
}

test "a cluttered scene comes back within the tolerance" (
  width: SmallSide,
  height: SmallSide,
  seed: u32,
  terms: [SmallTerm; 3],
) {
  expect_round_trip(cluttered(width, height, seed), tolerance_of(terms))
}

test "any depths come back within any tolerance" (depths: [u16; 30], allowed: Tolerance) {
  expect_round_trip(drawn(6, 5, (x, y) => depths[6 * y + x]), allowed)
}

test "sizes at the edges of a tile" {
  expect_round_trip(cluttered(each(0, 1, 63, 64, 65), each(0, 1, 64, 129), 3), Tolerance.standard())
}

test "the nearest and the furthest readings stay readings" {
  extremes = [0, 1, 2, 65_534, 65_535]
  allowed =
    each(Tolerance.exact(), Tolerance.standard(), Tolerance { ..Tolerance.exact(), base: 65_535 })
  expect_round_trip(drawn(20, 20, (x, y) => extremes[(x * y / 7) % 5]), allowed)
}

test "with no tolerance, nothing is lost" {
  original = cluttered(90, 70, each(u32(1), 2, 3))
  expect Scan.open(pack(original, Tolerance.exact())).unpack() == original
}

test "a bare wall takes a few bytes for each tile" {
  // Each of the 16 tiles has seven bytes for its plane, and under one in the index.
  expect pack(drawn(256, 256, (x, y) => 2500 + 2 * x - y)).size <= 18 + 16 * 8
}

test "with the standard tolerance or none, the first version can read any file" {
  allowed = each(Tolerance.standard(), Tolerance.exact())
  for furthest in 0..=65_535 {
    expect furthest_to_record(drawn(1, 1, (_, _) => furthest), allowed) is none
  }

  expect pack(cluttered(70, 20, 1), allowed).starts_with("DPL1")
}
