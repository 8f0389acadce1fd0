import depthplanes {
  BadTaps, Camera, Damaged, Outside, Picture, Range, Scan, Tolerance, Unmeasurable, Verdict, judge,
  pack,
}
import /src/forgeries { with_broken_tiles }
import ./rooms {
  Band, angled_wall_with, doorway, exact, expect_between, expect_range, just, last_tile, standard,
  wall_with,
}
import ./sensors { surveyor }

fn across(scan: Scan, reach: Int = 150) -> Range {
  scan.measure_opening((240, 240), (400, 240), reach)
}

test "a doorway is measured from rough taps, in either order" {
  scan = exact(wall_with([doorway]))
  expect_range(across(scan), 748.8, 761.6)
  expect "{across(scan)}" == "748 to 762 mm"
  expect_range(scan.measure_opening((431, 300), (205, 300)), 748.8, 761.6)
  expect_between(across(scan), across(standard(wall_with([doorway]))), 728.0, 782.0)
}

test "slanted taps overstate a width" {
  expect_range(exact(wall_with([doorway])).measure_opening((240, 220), (400, 260)), 771.46, 785.43)
}

test "the inside of a jamb doesn't narrow a doorway" {
  jamb = [3315, 3300, 3285, 3271, 3256, 3242, 3227, 3213]
  picture = wall_with(List.filled_by(8, i => (540 + i, 540 + i, jamb[i])) + [(429, 539, 4700)])
  range = exact(picture).measure_opening((410, 240), (570, 240))
  expect_range(range, 754.46, 767.43)
  expect_between(range, standard(picture).measure_opening((410, 240), (570, 240)), 695.0, 805.0)
}

fn doorway_with(bands: [Band]) -> Scan { exact(wall_with([doorway] + bands)) }

test "missing pixels at an edge lower the least, and things in the middle don't" {
  scan = doorway_with([(261, 265, 0), (300, 300, 0), (320, 330, 1500)])
  expect_range(across(scan), 716.8, 761.6)
}

test "an opening with no readings may not be one" {
  expect_range(across(doorway_with([(261, 378, 0)])), 0.0, 761.6)
}

test "a hidden jamb may be anywhere behind what hides it" {
  expect_range(across(doorway_with([(251, 280, 1500)])), 620.8, 825.6)
}

fn wardrobe_through(width: Range) -> Verdict {
  judge([just(790.0), just(1900.0), just(1900.0)], width, just(2000.0))
}

fn angled_doorway_with(bands: [Band]) -> Picture { angled_wall_with([(275, 357, 9000)] + bands) }

fn across_the_angle(scan: Scan) -> Range { scan.measure_opening((245, 240), (390, 240)) }

test "a doorway is measured in a wall at an angle" {
  range = across_the_angle(exact(angled_doorway_with([])))
  expect_range(range, 736.86, 755.09)
  expect wardrobe_through(range) == :too_large
}

test "a hidden jamb may be anywhere along a wall at an angle" {
  picture = angled_doorway_with([(356, 377, 1500)])
  range = across_the_angle(exact(picture))
  expect wardrobe_through(range) == :unsure
  expect_range(range, 715.78, 977.16)
  expect_between(range, across_the_angle(standard(picture)), 640.0, 1055.0)
}

test "a jamb that's missing or blanked may be anywhere along a wall at an angle" {
  expect_range(across_the_angle(exact(angled_doorway_with([(358, 377, 0)]))), 736.84, 977.16)
  blanked = Scan.open(exact(angled_doorway_with([])).blank((358, 0), (377, 479)))
  expect_range(across_the_angle(blanked), 736.84, 977.16)
}

test "a radiator that hides the wall beside a doorway doesn't widen it" {
  door: Band = (508, 624, 4700)
  radiator: Band = (470, 507, 3060)
  expect_range(exact(wall_with([door])).measure_opening((455, 240), (632, 240)), 742.4, 755.2)
  range = exact(wall_with([door, radiator])).measure_opening((455, 240), (632, 240))
  expect wardrobe_through(range) == :unsure
  expect_range(range, 742.4, 807.7)
}

// With so wide a lens, (2, 1) looks far to one side of the tape, and away from the dividing plane.
test "the least is 0 if a reading can't be carried to the next pixel" {
  camera = Camera { focal_x: 1.0, focal_y: 1.0, center_x: -20.0, center_y: -5.0 }
  picture = Picture.new(4, 2, [1000, 9000, 0, 0, 0, 0, 1, 3000])
  scan = Scan.open(pack(picture, Tolerance.exact(), camera))
  expect "{scan.measure_opening((0, 0), (3, 1), 400)}" == "0 to 50735 mm"
}

test "a post leaves the wider of its two gaps" {
  expect_range(across(doorway_with([(300, 303, 3200)])), 473.6, 486.4)
}

test "a door that's within the reach closes the opening" {
  scan = doorway_with([(261, 378, 3340)])
  expect_range(scan.measure_opening((240, 240), (400, 240)), 0.0, 6.68)
  expect_range(across(scan, 100), 748.8, 761.6)
}

test "a gap of a whole number of millimeters prints as that" {
  expect "{across(exact(wall_with([(261, 379, 4700)])))}" == "755 to 768 mm"
  expect "{across(exact(wall_with([(261, 381, 4700)])))}" == "768 to 781 mm"
}

test "an opening needs a camera, two pixels with readings and a reach" {
  picture = wall_with([doorway, (300, 300, 0)])
  scan = exact(picture)
  expect across(Scan.open(pack(picture))) fails Unmeasurable.no_camera
  expect scan.measure_opening((240, 240), (640, 0)) fails Outside { x: 640, y: 0 }
  expect scan.measure_opening((300, 240), (400, 240)) fails Unmeasurable.no_reading(300, 240)
  expect scan.measure_opening((240, 240), (240, 240)) fails BadTaps.one_pixel
  expect across(scan, 0) fails BadTaps.short_reach(0)
}

fn measure_from_one_pixel(scan: Scan, is_opening: Bool, x: Int) -> Range {
  tap = (x, 240)
  if is_opening { scan.measure_opening(tap, tap, 0) } else { scan.measure_thing(tap, tap, 0) }
}

test "an opening or a thing fails as a length would, then for one pixel, and then for the reach" {
  picture = wall_with([(300, 300, 0)])
  (scan, is_opening) = (exact(picture), each(true, false))
  expect measure_from_one_pixel(scan, is_opening, 240) fails BadTaps.one_pixel
  expect measure_from_one_pixel(scan, is_opening, 300) fails Unmeasurable.no_reading(300, 240)
  expect measure_from_one_pixel(scan, is_opening, 640) fails Outside { x: 640, y: 240 }

  without_camera = Scan.open(pack(picture, Tolerance.exact()))
  for x in [240, 300, 640] {
    expect measure_from_one_pixel(without_camera, is_opening, x) fails Unmeasurable.no_camera
  }
}

test "bad taps are explained" {
  expect "{BadTaps.one_pixel}" == "the two taps are on one pixel"
  expect "{BadTaps.short_reach(-2)}" == "the reach has to be at least 1 mm, and is -2"
}

test "an opening reads only the tiles that its track crosses" {
  file = pack(wall_with([doorway]), Tolerance.exact(), surveyor)
  scan = Scan.open(with_broken_tiles(file, i => i == last_tile))
  expect_range(across(scan), 748.8, 761.6)
  expect scan.measure_opening((240, 470), (630, 470)) fails Damaged.malformed
}
