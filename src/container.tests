import ./forgeries { resealed }

fn sample() -> Container {
  header = Header { width: 65, height: 2, tolerance: Tolerance.standard(), camera: none }
  Container { header, tiles: [[7], [8, 9]] }
}

test "the layout, worked by hand" {
  bytes = sample().write()
  expect bytes[..bytes.size - 4]
    == concat(["DPL1", [65, 0, 2, 0, 4, 0, 2, 0, 2, 0, 0b110_010_0, 7, 8, 9]])
  expect Container.read(bytes) == sample()
}

test "the furthest reading follows the camera's flag, in a file of the second version" {
  var file = sample()
  file.header.furthest = 0x1234
  bytes = file.write()
  expect bytes[..bytes.size - 4]
    == concat(["DPL2", [65, 0, 2, 0, 4, 0, 2, 0, 2, 0, 0x68, 0x24, 0b110_010_0, 7, 8, 9]])
  expect Container.read(bytes) == file
}

test "a file of a later version is refused" {
  var bytes = sample().write()
  bytes[3] = '3'
  expect Container.read(resealed(bytes)) fails :not_a_scan
}

test "any flipped bit is noticed" {
  good = sample().write()
  for bit in 0..8 * good.size {
    var bytes = copy good
    bytes[bit / 8] ^= u8(1) << (bit % 8)
    if bit < 32 {
      expect Container.read(bytes) fails :not_a_scan
    } else {
      expect Container.read(bytes) fails :bad_checksum
    }
  }
}

test "a file that's cut short is refused, even with a new checksum" {
  good = sample().write()
  for size in 0..4 { expect Container.read(good[..size]) fails :not_a_scan }
  for size in 4..good.size { expect Container.read(good[..size]) fails :bad_checksum }
  for size in 8..good.size {
    expect Container.read(resealed(good[..size])) fails :malformed
  }
}

test "bytes after the last tile are refused" {
  expect Container.read(resealed(concat([sample().write(), [0]]))) fails :malformed
}

test "a camera is kept, unless it's impossible" {
  var file = sample()
  file.header.camera = Camera { focal_x: 525.0, focal_y: 524.5, center_x: 319.5, center_y: -3.0 }
  var bytes = file.write()
  expect Container.read(bytes) == file

  bytes[18] |= 1  // This is the sign of focal_x.
  expect Container.read(resealed(bytes)) fails :malformed
}
