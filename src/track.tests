test "a track has the nearest pixel in each column, and ties go to the lower row" {
  falling = Track { from: (0, 0), to: (4, 2) }
  expect falling.between() == [(0, 0), (1, 0), (2, 1), (3, 1), (4, 2)]
  rising = Track { from: (0, 2), to: (4, 0) }
  expect rising.between() == [(0, 2), (1, 1), (2, 1), (3, 0), (4, 0)]
}

test "a steep track has a pixel in each row, and ties go to the lower column" {
  expect Track { from: (3, 5), to: (2, 7) }.between() == [(3, 5), (2, 6), (2, 7)]
  expect Track { from: (3, 5), to: (4, 7) }.between() == [(3, 5), (3, 6), (4, 7)]
}

type Small = Int where 0 <= it < 30

test "a track has the same pixels from either tap" (from: (Small, Small), to: (Small, Small)) {
  if from == to { return }
  track = Track { from, to }
  expect track.reversed().between() == track.between().reversed()
}

test "a track goes on beyond a tap until it leaves the picture, by any border" {
  track = Track { from: (4, 3), to: (6, 4) }
  expect track.onward(9, 99) == [(6, 4), (7, 4), (8, 5)]
  expect track.onward(99, 5) == [(6, 4), (7, 4)]
  expect track.reversed().onward(9, 9) == [(4, 3), (3, 2), (2, 2), (1, 1), (0, 1)]
  expect Track { from: (5, 2), to: (5, 1) }.onward(9, 9) == [(5, 1), (5, 0)]
}

test "a track can cross the largest picture" {
  expect Track { from: (0, 0), to: (65_534, 65_533) }.onward(65_535, 65_535) == [(65_534, 65_533)]
  expect Track { from: (0, 0), to: (1, 1) }.onward(65_535, 65_535).size == 65_534
}
