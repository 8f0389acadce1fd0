import depthplanes {
  BadTaps, Camera, Damaged, Outside, Picture, Range, Scan, Tolerance, Unmeasurable, judge, pack,
}
import /src/forgeries { with_broken_tiles }
import /src/scenes { drawn }
import ./rooms {
  Band, angled_wall_with, exact, expect_between, expect_range, just, standard, wall_with,
}
import ./sensors { surveyor }

fn sofa_with(bands: [Band]) -> Picture { wall_with([(122, 518, 2400), (170, 469, 2900)] + bands) }

fn along(scan: Scan, reach: Int = 150) -> Range {
  scan.measure_thing((130, 350), (505, 350), reach)
}

test "a sofa is measured from a tap on each arm, in either order" {
  scan = exact(sofa_with([]))
  expect_range(along(scan), 1900.8, 1910.4)
  expect "{along(scan)}" == "1900 to 1911 mm"
  expect scan.measure_thing((505, 350), (130, 350)) == along(scan)
  expect_between(along(scan), along(standard(sofa_with([]))), 1868.0, 1943.0)
}

test "missing pixels end the least, and raise the most if they're at the end" {
  expect_range(along(exact(sofa_with([(510, 510, 0), (519, 521, 0)]))), 1857.6, 1924.8)
}

test "an end with no readings may be anywhere along a thing at an angle" {
  around: List<Band> = [(0, 271, 9000), (361, 639, 9000)]
  (whole, holed) = (angled_wall_with(around), angled_wall_with(around + [(346, 360, 0)]))
  expect_range(exact(holed).measure_thing((280, 240), (340, 240)), 636.09, 809.68)
  expect_range(exact(whole).measure_thing((280, 240), (340, 240)), 791.7, 809.68)
}

test "a box in front of a sofa's end doesn't shorten it" {
  picture = sofa_with([(500, 518, 2310)])
  range = exact(picture).measure_thing((130, 350), (490, 350))
  wider = standard(picture).measure_thing((130, 350), (490, 350))
  for length in [range, wider] {
    expect judge([length, just(700.0), just(2200.0)], just(750.0), just(1895.0)) == :unsure
  }

  expect_range(range, 1865.07, 1910.4)
  expect_between(range, wider, 1820.0, 1955.0)
}

test "blanking a person between a sofa and a cabinet doesn't join the two" {
  picture = sofa_with([(519, 539, 1500), (540, 620, 2400)])
  range = along(Scan.open(exact(picture).blank((519, 0), (539, 479))))
  expect judge([range, just(700.0), just(2200.0)], just(750.0), just(2000.0)) == :unsure
  expect_range(range, 1900.8, 2400.0)
  expect_between(
    range,
    along(Scan.open(standard(picture).blank((519, 0), (539, 479)))),
    1855.0,
    2455.0,
  )
}

test "there's no most if a lamp hides the end" {
  range = along(exact(sofa_with([(515, 530, 1500)])))
  expect (range.least - 1881.6).abs() <= 0.01 and "{range}" == "at least 1881 mm"
}

test "there's no most if the thing runs out of the picture, or only missing pixels follow it" {
  expect "{along(exact(sofa_with([(519, 639, 2400)])))}" == "at least 2481 mm"
  expect "{along(exact(sofa_with([(0, 121, 0)])))}" == "at least 1900 mm"
}

test "the floor in front of a fridge doesn't hide its foot" {
  fridge = drawn(640, 480, (_, y) => match y {
    0..=199 => 3200
    200..=439 => 2400
    else => (480_000.0 / (F64(y) - 239.5)).round().to_int_clamped()
  })

  range = exact(fridge).measure_thing((320, 210), (320, 430))
  expect_range(range, 1149.81, 1158.99)
  expect_between(range, standard(fridge).measure_thing((320, 210), (320, 430)), 1115.0, 1200.0)
}

test "a stop in front hides the end only if it's further than the reach from the last reading" {
  // The last reading is at (120, 0, 2400), and the stop at (210, 0, 2280), which is 150 away.
  camera = Camera { focal_x: 380.0, focal_y: 380.0, center_x: 0.0, center_y: 0.0 }
  depths = [9000, 2500, 2500] + List.filled(16, 0) + [2400] + List.filled(15, 0) + [2280]
  scan = Scan.open(pack(drawn(36, 1, (x, _) => depths[x]), Tolerance.exact(), camera))
  expect scan.measure_thing((1, 0), (2, 0)).most is not none
  expect scan.measure_thing((1, 0), (2, 0), 149).most is none
}

test "a box that comes forward in small steps can hide an end, as README.md warns" {
  scan = exact(sofa_with([(500, 504, 2310), (505, 530, 2220)]))
  expect_range(scan.measure_thing((130, 350), (490, 350)), 1809.6, 1814.4)
}

test "one stray reading can end a thing, as README.md warns" {
  sofa = sofa_with([])
  stray = drawn(640, 480, (x, y) => if (x, y) == (507, 350) { 2600 } else { sofa.depths[x] })
  expect_range(along(exact(stray)), 1843.2, 1852.8)
}

test "a box that fills the gap joins a sofa to a cabinet, as README.md warns" {
  cabinet: Band = (540, 620, 2400)
  expect_range(along(exact(sofa_with([cabinet]))), 1900.8, 1910.4)
  expect_range(along(exact(sofa_with([cabinet, (519, 539, 2450)]))), 2390.4, 2400.0)
}

// The drum is 900 across, and its center is on the camera's axis at a depth of 2450.
fn drum_depth(column: Int) -> Int {
  angle = (F64(column) - F64(surveyor.center_x)).atan2(F64(surveyor.focal_x))
  (ahead, aside) = (2450.0 * angle.cos(), 2450.0 * angle.sin())
  if aside.abs() > 450.0 { return 4000 }
  distance = ahead - (450.0 * 450.0 - aside * aside).sqrt()
  (distance * angle.cos()).round().to_int_clamped()
}

test "a round thing can measure too small, as README.md warns" {
  scan = exact(drawn(640, 480, (x, _) => drum_depth(x)))
  expect_range(scan.measure_thing((235, 240), (404, 240)), 853.96, 863.19)
}

test "a thing needs a camera, two pixels with readings and a reach" {
  picture = sofa_with([(300, 300, 0)])
  scan = exact(picture)
  expect along(Scan.open(pack(picture))) fails Unmeasurable.no_camera
  expect scan.measure_thing((640, 0), (130, 350)) fails Outside { x: 640, y: 0 }
  expect scan.measure_thing((130, 350), (300, 350)) fails Unmeasurable.no_reading(300, 350)
  expect scan.measure_thing((130, 350), (130, 350)) fails BadTaps.one_pixel
  expect along(scan, 0) fails BadTaps.short_reach(0)
}

test "a thing reads only the tiles that its track crosses outside the taps" {
  good = pack(sofa_with([]), Tolerance.exact(), surveyor)
  file = with_broken_tiles(good, i => i is not (50 | 51 | 52 | 57 | 58 | 59))
  expect_range(along(Scan.open(file)), 1900.8, 1910.4)
  expect along(Scan.open(with_broken_tiles(file, i => i == 58))) fails Damaged.malformed
}
