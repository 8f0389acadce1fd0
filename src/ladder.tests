test "the rungs are one tolerance apart" {
  ladder = Ladder.new(Tolerance { base: 10_000, per_meter: 500, per_square_meter: 0 })
  expect ladder.rungs.map(rung => Int(rung.depth)) == [1, 10_001, 25_001, 47_501]
  expect Ladder.new(Tolerance.exact()).rungs.size == 65_535
}

// This is why splitting always ends, at a single pixel if not before.
test "the rung below a depth is within its tolerance" (tolerance: Tolerance, depth: Depth) {
  ladder = Ladder.new(tolerance)
  rung = ladder.rungs[ladder.index_below(depth)]
  expect rung.depth <= depth < Int(rung.depth) + rung.step
  expect tolerance.accepts(u16(depth), rung.depth)
}
