import depthplanes { Damaged, Outside, Picture, Scan, Tolerance, Unmeasurable, pack }
import /src/forgeries { with_broken_tiles }
import /src/scenes { drawn }
import ./rooms { doorway, exact, expect_range, last_tile, standard, wall_with }
import ./sensors { surveyor }

fn person_at_a_wall() -> Picture {
  drawn(640, 480, (x, y) => if 300 <= x <= 339 and 100 <= y <= 399 { 900 } else { 2000 })
}

fn without_the_person(scan: Scan) -> List<u8> { scan.blank((290, 90), (349, 409)) }

fn missing_count(scan: Scan) -> Int { scan.unpack().depths.count(depth => depth == 0) }

test "a person is blanked, and the wall goes back to whole squares" {
  before = exact(person_at_a_wall())
  after = Scan.open(without_the_person(before))
  for (x, y) in [(290, 90), (320, 240), (349, 409)] { expect after.depth_at(x, y) is none }
  for (x, y) in [(289, 90), (350, 409), (320, 89), (320, 410)] {
    expect after.depth_at(x, y) == 2000
  }

  expect missing_count(after) == 19_200
  expect after.outlines().map(outline => (outline.size, outline.plane_count))
    == List.filled(80, (64, 1))
  expect before.depth_at(320, 240) == 900
}

test "the bytes don't depend on the corners' order, or on what was in the rectangle" {
  scan = exact(person_at_a_wall())
  file = without_the_person(scan)
  expect scan.blank((349, 90), (290, 409)) == file
  expect scan.blank((290, 409), (349, 90)) == file
  expect scan.blank((349, 409), (290, 90)) == file
  expect without_the_person(exact(drawn(640, 480, (_, _) => 2000))) == file
  expect without_the_person(Scan.open(file)) == file
}

test "a length can be measured across a blanked rectangle, but not to it" {
  scan = Scan.open(without_the_person(exact(person_at_a_wall())))
  expect "{scan.measure((220, 240), (420, 240))}" == "800 ± 0 mm"
  expect scan.measure((220, 240), (320, 240)) fails Unmeasurable.no_reading(320, 240)
}

test "one pixel can be blanked, and so can the whole picture" {
  scan = exact(person_at_a_wall())
  dotted = Scan.open(scan.blank((5, 5), (5, 5)))
  expect dotted.depth_at(5, 5) is none and missing_count(dotted) == 1

  empty = Scan.open(scan.blank((0, 0), (639, 479)))
  expect missing_count(empty) == 640 * 480 and empty.outlines().is_empty()
  expect (empty.width(), empty.height(), empty.tolerance()) == (640, 480, Tolerance.exact())
  expect empty.camera() == surveyor
}

test "a file without a camera can be blanked, and still has none" {
  scan = Scan.open(without_the_person(Scan.open(pack(person_at_a_wall(), Tolerance.exact()))))
  expect scan.camera() is none and missing_count(scan) == 19_200
}

test "an opening treats blanked pixels as missing ones" {
  scan = exact(wall_with([doorway, (320, 330, 1500)]))
  middle = Scan.open(scan.blank((315, 0), (335, 479)))
  expect_range(middle.measure_opening((240, 240), (400, 240)), 748.8, 761.6)
  jamb = Scan.open(scan.blank((251, 0), (280, 479)))
  expect_range(jamb.measure_opening((240, 240), (400, 240)), 620.8, 825.6)
}

test "whole tiles are blanked in a file with the standard tolerance" {
  scan = Scan.open(standard(person_at_a_wall()).blank((256, 64), (383, 447)))
  for i, depth in scan.unpack().depths {
    expect (depth == 0) == (256 <= i % 640 <= 383 and 64 <= i / 640 <= 447)
  }

  expect missing_count(scan) == 49_152 and scan.outlines().size == 68
  expect scan.tolerance() == Tolerance.standard()
}

test "a corner that's outside the picture fails, and the first such is named" {
  scan = exact(person_at_a_wall())
  (x, y) = each((640, 0), (-1, 5), (0, 480), (Int.max_value(), Int.min_value()))
  expect scan.blank((x, y), (5, 5)) fails Outside { x: x, y: y }
  expect scan.blank((5, 5), (x, y)) fails Outside { x: x, y: y }
  expect scan.blank((x, y), (700, 700)) fails Outside { x: x, y: y }
}

test "a broken tile is carried over, unless the rectangle touches it" {
  file = pack(person_at_a_wall(), Tolerance.exact(), surveyor)
  scan = Scan.open(with_broken_tiles(file, i => i == last_tile))
  after = Scan.open(without_the_person(scan))
  expect after.depth_at(320, 240) is none
  expect after.depth_at(639, 479) fails Damaged.malformed
  expect Scan.open(scan.blank((0, 0), (575, 479))).depth_at(575, 479) is none
  expect Scan.open(scan.blank((0, 0), (639, 447))).depth_at(639, 447) is none

  (from, to) = each(((600, 470), (610, 475)), ((575, 447), (576, 448)), ((0, 0), (639, 479)))
  expect scan.blank(from, to) fails Damaged.malformed
}

test "a blanked post is no longer seen, so its opening measures wider, as README.md warns" {
  scan = exact(wall_with([doorway, (300, 303, 3200)]))
  expect_range(scan.measure_opening((240, 240), (400, 240)), 473.6, 486.4)
  blanked = Scan.open(scan.blank((295, 0), (310, 479)))
  expect_range(blanked.measure_opening((240, 240), (400, 240)), 748.8, 761.6)
}

test "with the standard tolerance, the wall keeps a few pieces, as README.md warns" {
  scan = standard(person_at_a_wall())
  expect scan.outlines().size == 116 and Scan.open(without_the_person(scan)).outlines().size == 86
}
