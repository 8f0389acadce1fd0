test "the room packs to under 1% of its size, and still gives the furniture's real lengths" {
  picture = sensor.capture()
  file = depthplanes.pack(picture, Tolerance.standard(), sensor.camera())
  expect 100 * file.size < 2 * picture.depths.size

  scan = Scan.open(file)
  expect picture.is_kept_by(scan.unpack(), Tolerance.standard())
  for thing in things {
    length = scan.measure(sensor.pixel_of(thing.from), sensor.pixel_of(thing.to))

    // A pixel is 7 mm wide at the doorway, and each end is picked one pixel in from the edge.
    expect (length.millimeters - thing.real_length).abs() <= 25.0
  }
}

// A search that gives up sooner still keeps every pixel, and shows only in the size of the file.
test "the room packs as small as README.md says" {
  picture = sensor.capture()
  expect depthplanes.pack(picture).size <= 4181
  expect depthplanes.pack(picture, Tolerance { base: 2, per_meter: 1, per_square_meter: 1 }).size
    <= 25_050
}

fn expect_holds(range: Range, real_length: F64) {
  most = range.most else panic("the end is in sight")
  expect range.least <= real_length <= most and most - range.least <= 110.0
}

test "rough taps give ranges that hold the real sizes, and each plan gets another verdict" {
  scan = Scan.open(depthplanes.pack(sensor.capture(), Tolerance.standard(), sensor.camera()))
  width = opening_between(scan, beside_the_doorway)
  height = opening_between(scan, above_and_below_it)
  length = thing_under(scan, along_the_sofa)
  expect_holds(width, 820.0)
  expect_holds(height, 2030.0)
  expect_holds(length, 2000.0)
  expect plans.map(plan => verdict_on(plan, length, width, height))
    == [:unsure, :passes, :too_large]
}

test "blanking hides all of the safe, and leaves the doorway as it was" {
  scan = Scan.open(depthplanes.pack(sensor.capture(), Tolerance.standard(), sensor.camera()))
  blanked = Scan.open(without_the_safe(scan))
  expect reading_at(scan, sensor.pixel_of(on_the_safe)) != "has no reading"
  for i in 0..8 {
    corner = [[-900.0, -600.0][i % 2], [450.0, 700.0][i / 2 % 2], [3600.0, 3800.0][i / 4]]
    expect reading_at(blanked, sensor.pixel_of(corner)) == "has no reading"
  }

  expect opening_between(blanked, beside_the_doorway) == opening_between(scan, beside_the_doorway)
}
