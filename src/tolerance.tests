test "the standard tolerance at a few distances" {
  depths: List<u16> = [1, 500, 1000, 3000, 5000, 65_535]
  expect depths.map(depth => Tolerance.standard().at(depth)) == [4, 5, 8, 28, 64, 8724]
}

test "each term counts by itself" {
  expect Tolerance { base: 7, per_meter: 0, per_square_meter: 0 }.at(2500) == 7
  expect Tolerance { base: 0, per_meter: 7, per_square_meter: 0 }.at(2500) == 17
  expect Tolerance { base: 0, per_meter: 0, per_square_meter: 7 }.at(2500) == 43
  expect Tolerance { base: 65_535, per_meter: 65_535, per_square_meter: 65_535 }.at(65_535)
    == 65_535
}

test "the tolerance is that of the measured depth, and includes its ends" {
  tolerance = Tolerance.standard()
  expect tolerance.accepts(3000, 2972) and tolerance.accepts(3000, 3028)
  expect not tolerance.accepts(3000, 2971) and not tolerance.accepts(3000, 3029)
  expect not tolerance.accepts(2972, 3000)
}

test "no tolerance lets a reading appear or vanish" {
  tolerance = Tolerance.standard()
  expect tolerance.accepts(0, 0) and not tolerance.accepts(0, 1) and not tolerance.accepts(1, 0)
}

test "the margin allows for a measured depth that was further than the stored one" {
  tolerance = Tolerance.standard()
  expect tolerance.at(4990) == 63 and tolerance.accepts(5055, 4990)
  expect tolerance.margin(4990) == 65
  expect Tolerance.exact().margin(4990) == 0
}

test "a steep tolerance's margin allows for a far reading only if there may have been one" {
  steep = Tolerance { base: 4, per_meter: 2, per_square_meter: 16 }
  expect steep.accepts(65_535, 2000) and steep.margin(2000) >= 63_535
  expect steep.accepts(2077, 2000) and steep.margin(2000, limit: 10_000) == 77
}
