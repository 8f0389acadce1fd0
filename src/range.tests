test "a range prints rounded outward" {
  expect "{Range.new(748.8, 761.6)}" == "748 to 762 mm"
  expect "{Range.new(748.0, 748.0)}" == "748 to 748 mm"
  expect "{Range.new(-0.0, -0.0)}" == "0 to 0 mm"
  expect "{measured_range(1881.6, F64.infinity())}" == "at least 1881 mm"
}

test "the rounding of floats doesn't cost a measured range a millimeter" {
  expect "{measured_range(768.0 - 1e-10, 768.0 + 1e-10)}" == "768 to 768 mm"
  expect "{measured_range(767.999, 768.001)}" == "767 to 769 mm"
}

test "a known range has to be finite, in order and not negative" {
  (nan, infinity) = (F64.nan(), F64.infinity())
  (least, most) =
    each((5.0, 4.0), (-1.0, 4.0), (0.0, nan), (nan, 4.0), (0.0, infinity), (infinity, infinity))
  expect Range.new(least, most) fails BadRange { .. }
}

test "a bad range's message has its numbers" {
  expect "{BadRange { least: 5.0, most: 4.5 }}"
    == "5 to 4.5 isn't a range, whose ends are finite, in order and not negative"
}
