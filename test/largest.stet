// Runs the widest and the tallest pictures, and a large photo's size, through each call, and
// then the pictures on each side of the limit for unpacking. Last, it measures a doorway and
// blanks a corner in pictures that are over that limit.

import depthplanes { Camera, Picture, Scan, Tolerance, TooLarge }
import /tests/sensors { surveyor }

fn main() {
  try_size(65_535, 70)
  try_size(70, 65_535)
  try_size(4032, 3024)
  try_the_limit()
  try_a_doorway()
  try_blanking()
}

fn empty_scan(width: Int, height: Int) -> Scan {
  Scan.open(depthplanes.pack(Picture.new(width, height, List.filled(width * height, u16(0)))))
}

fn try_the_limit() {
  if empty_scan(10_000, 5000).unpack().depths.size != 50_000_000 { panic("pixels were lost") }

  over = empty_scan(10_000, 5001)
  if over.depth_at(9999, 5000) is not none { panic("an empty picture has a reading") }
  if over.unpack(50_010_000).depths.size != 50_010_000 { panic("pixels were lost") }
  _ = over.unpack() catch TooLarge(refusal) {
    if refusal != (TooLarge { width: 10_000, height: 5001, limit: 50_000_000 }) {
      panic("{refusal}")
    }

    return
  }

  panic("a picture over the limit was unpacked")
}

fn try_a_doorway() {
  depths =
    List.filled_by(10_000 * 5001, i => u16(if 261 <= i % 10_000 <= 378 { 4700 } else { 3200 }))
  scan =
    Scan.open(depthplanes.pack(Picture.new(10_000, 5001, depths), Tolerance.standard(), surveyor))
  width = scan.measure_opening((240, 240), (400, 240))
  if not (728.0 <= width.least <= 748.8 and width.most is some(most) and 761.6 <= most <= 782.0) {
    panic("the doorway is {width}")
  }

  _ = scan.unpack() catch TooLarge(_) { return }
  panic("a picture over the limit was unpacked")
}

fn try_blanking() {
  wall = Picture.new(10_000, 5001, List.filled(10_000 * 5001, u16(2000)))
  before = Scan.open(depthplanes.pack(wall, Tolerance.exact()))
  after = Scan.open(before.blank((9990, 4990), (9999, 5000)))
  if after.depth_at(9999, 5000) is not none { panic("a blanked pixel has a reading") }
  if after.depth_at(9989, 5000) != 2000 { panic("the wall has moved") }

  emptied = Scan.open(after.blank((0, 0), (9999, 5000)))
  if not emptied.outlines().is_empty() { panic("a blanked picture has a reading") }
  _ = after.unpack() catch TooLarge(_) { return }
  panic("a picture over the limit was unpacked")
}

// Sloping stripes at three distances, with a pattern of holes.
fn depth_at(x: Int, y: Int) -> u16 {
  if (7 * x + 13 * y) % 1009 == 1 {
    0
  } else {
    u16(1000 + (3 * x + y) / 500 % 3 * 900 + x / 9 + y / 5)
  }
}

fn try_size(width: Int, height: Int) {
  picture =
    Picture.new(width, height, List.filled_by(width * height, i => depth_at(i % width, i / width)))
  camera = Camera { focal_x: 3000.0, focal_y: 3000.0, center_x: 0.0, center_y: 0.0 }
  file = depthplanes.pack(picture, Tolerance.standard(), camera)
  scan = Scan.open(file)
  stored = scan.unpack()
  (right, bottom) = (width - 1, height - 1)
  if not picture.is_kept_by(stored, Tolerance.standard()) { panic("a pixel is out of tolerance") }
  if scan.depth_at(right, bottom) != stored.depths[stored.depths.size - 1] {
    panic("the last pixel differs")
  }

  if 50 * file.size > 2 * width * height { panic("the file is over 2% of the picture") }

  framed = Scan.open(scan.blank((1, 1), (right - 1, bottom - 1))).unpack()
  for i, depth in framed.depths {
    is_blanked = 0 < i % width < right and 0 < i / width < bottom
    if depth != if is_blanked { 0 } else { stored.depths[i] } {
      panic("a pixel is blanked wrongly")
    }
  }

  diagonal = scan.measure((0, 0), (right, bottom))
  gap = scan.measure_opening((0, 0), (right, bottom))
  thing = scan.measure_thing((0, 0), (right / 50, bottom / 50), Int.max_value())
  if thing.most is not none { panic("a thing that fills the picture is {thing}") }
  Console.print("its widest gap is {gap}, and it's {thing} long")
  Console.print(
    "{width} by {height}: {file.size} bytes, {scan.outlines().size} squares, {diagonal} across"
  )
}
