// A slow reader that follows the format's description, and shares no code with the package. A round
// trip alone would pass if the real writer and reader shared a mistake.

import depthplanes { Scan, Tolerance }
import /demo/room { Sensor }
import /src/scenes { SmallTerm, cluttered, tolerance_of }

type Input { bytes: List<u8>, at: Int }

fn Input.field(edit self, width: Int) -> Int {
  var value = 0
  for i in 0..width {
    value += ((Int(@bytes[@at / 8]) >> (@at % 8)) % 2) << i
    @at += 1
  }

  value
}

fn Input.natural(edit self) -> Int {
  var zeros = 0
  while @field(1) == 0 { zeros += 1 }
  (1 << zeros) - 1 + @field(zeros)
}

fn Input.signed(edit self) -> Int {
  code = @natural()
  if code % 2 == 0 { code / 2 } else { -(code + 1) / 2 }
}

// Here a square's position is in the whole picture.
data Area { x: Int, y: Int, size: Int }

fn Area.quarters(self) -> List<Area> {
  size = @size / 2
  [0, 1, 2, 3].map(i => Area { x: @x + i % 2 * size, y: @y + i / 2 * size, size })
}

data Plane { depth: Int, step: Int, parts: Int, fine: Int, rise_x: Int, rise_y: Int }

// The position is within the square.
fn Plane.at(self, x: Int, y: Int, size: Int) -> Int {
  units = 2 * size * @fine + @rise_x * (2 * x + 1 - size) + @rise_y * (2 * y + 1 - size)
  divisor = 2 * size * @parts
  (@depth + (units * @step + divisor / 2).floor_div(divisor)).clamp(1, 65_535)
}

type Reader {
  input: Input,
  width: Int,
  height: Int,
  rungs: List<(Int, Int)>,
  rung: Int,
  depths: List<Int>,
}

// Returns the positions, within the square, of its pixels that aren't known to be missing.
fn Reader.measured(self, area: Area) -> List<(Int, Int)> {
  var pixels = List<(Int, Int)>()
  for y in area.y..min(area.y + area.size, @height) {
    for x in area.x..min(area.x + area.size, @width) {
      if @depths[y * @width + x] != 0 { pixels.push((x - area.x, y - area.y)) }
    }
  }

  pixels
}

fn Reader.holes(edit self, area: Area) {
  if @input.field(1) == 0 { return }
  is_mixed = @input.field(1) == 1
  if is_mixed and area.size > 4 {
    for quarter in area.quarters() { @holes(quarter) }
    return
  }

  bitmap = if is_mixed { @input.field(16) } else { 0 }
  for (x, y) in @measured(area) {
    if not is_mixed or (bitmap >> (4 * y + x)) % 2 == 0 {
      @depths[(area.y + y) * @width + area.x + x] = 0
    }
  }
}

fn Reader.plane(edit self, size: Int) -> Plane {
  @rung += @input.signed()
  parts = max(size / 4, 1)
  fine = @input.field((parts - 1).bit_width())
  rise_x = if size > 1 { @input.signed() } else { 0 }
  rise_y = if size > 1 { @input.signed() } else { 0 }
  Plane { depth: @rungs[@rung].0, step: @rungs[@rung].1, parts, fine, rise_x, rise_y }
}

fn Reader.patches(edit self, area: Area) {
  (pixels, size) = (@measured(area), area.size)
  if pixels.is_empty() { return }
  if size == 1 or @input.field(1) == 0 {
    plane = @plane(size)
    for (x, y) in pixels {
      @depths[(area.y + y) * @width + area.x + x] = plane.at(x, y, size)
    }
  } else if @input.field(1) == 0 {
    b = @input.natural()
    a = if b == 0 { 1 } else { @input.signed() }
    c = min(a, 0) * (size - 1) + 1 + @input.field(((a.abs() + b) * (size - 1) - 1).bit_width())
    before = @plane(size)
    beyond = @plane(size)
    for (x, y) in pixels {
      plane = if a * x + b * y >= c { beyond } else { before }
      @depths[(area.y + y) * @width + area.x + x] = plane.at(x, y, size)
    }
  } else {
    for quarter in area.quarters() { @patches(quarter) }
  }
}

fn read_plainly(file: [u8]) -> List<u16> {
  var input = Input { bytes: copy file, at: 32 }
  [width, height, base, linear, square] = List.filled_by(5, _ => input.field(16)) else panic("five")
  if input.field(1) == 1 { input.at += 4 * 32 }
  if file[3] == '2' { input.at += 16 }
  columns = width.ceil_div(64)
  sizes = List.filled_by(columns * height.ceil_div(64), _ => input.natural())

  var rungs = List<(Int, Int)>(), depth = 1
  while depth <= 65_535 {
    step = (base + (1000 * linear * depth + square * depth * depth) / 1_000_000).clamp(1, 65_535)
    rungs.push((depth, step))
    depth += step
  }

  var start = input.at.round_up(8)
  var reader = Reader {
    input,
    width,
    height,
    rungs,
    rung: 0,
    depths: List.filled(width * height, 1),
  }

  for i, size in sizes {
    tile = Area { x: i % columns * 64, y: i / columns * 64, size: 64 }
    reader.input.at = start
    reader.rung = 0
    reader.holes(tile)
    reader.patches(tile)
    start += 8 * size
    expect reader.input.at.round_up(8) == start
  }

  expect start / 8 + 4 == file.size
  reader.depths.map(each_depth => u16(each_depth))
}

type SmallSide = Int where 0 <= it <= 100

test "the plain reader agrees on every pixel" (
  width: SmallSide,
  height: SmallSide,
  seed: u32,
  terms: [SmallTerm; 3],
) {
  file = depthplanes.pack(cluttered(width, height, seed), tolerance_of(terms))
  expect read_plainly(file) == Scan.open(file).unpack().depths
}

// The surveyors' old files have to stay readable, whatever a later packer would write. This one is
// the demo's room, at 80 by 60.
const first_version: [u8] = embed "first_version.dpl"

test "a file from the first version still reads the same" {
  scan = Scan.open(first_version)
  expect scan.unpack().depths == read_plainly(first_version)
  expect scan.camera() == Sensor { width: 80, height: 60 }.camera()
  expect scan.depth_at(40, 30) == 3549
}

test "a file from the first version gets a narrow margin too" {
  // The depths are 3693 and 3794, whose leeways of 39 and 41 can change the length by 15.51.
  expect "{Scan.open(first_version).measure((20, 20), (45, 20))}" == "1455 ± 16 mm"
}
