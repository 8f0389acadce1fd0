test "a picture needs one depth for each pixel" {
  expect Picture.new(2, 1, [5, 0]).depths == [5, 0]
  expect Picture.new(0, 9, []).height == 9
  expect Picture.new(2, 2, [5, 0]) fails WrongSize { width: 2, height: 2, depth_count: 2 }
  expect Picture.new(-1, -1, [5]) fails WrongSize { .. }
  expect Picture.new(65_536, 0, []) fails WrongSize { .. }
}

test "a copy is refused for one wrong pixel, or another shape" {
  original = Picture.new(3, 1, [1000, 0, 2])
  tolerance = Tolerance.standard()
  expect original.is_kept_by(Picture.new(3, 1, [1008, 0, 1]), tolerance)
  expect not original.is_kept_by(Picture.new(3, 1, [1009, 0, 2]), tolerance)
  expect not original.is_kept_by(Picture.new(3, 1, [1000, 1, 2]), tolerance)
  expect not original.is_kept_by(Picture.new(3, 1, [1000, 0, 0]), tolerance)
  expect not original.is_kept_by(Picture.new(1, 3, [1000, 0, 2]), tolerance)
}
