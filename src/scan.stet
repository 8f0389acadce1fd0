// A packed picture that's open for reading.

import ./bits { Reader }
import ./camera { Camera, Length, Reading, length_between }
import ./canvas { Canvas }
import ./container { Container, tiles_along }
import ./damaged { Damaged }
import ./holes
import ./ladder { Ladder }
import ./patches { PatchReader }
import ./picture { Picture, Side }
import ./square { Mask, has_its_turns, tile_area, tile_size, top_left, turn }
import ./tolerance { Tolerance }

pub type Scan { file: Container, ladder: Ladder }

// A pixel that was asked for isn't in the picture.
pub data Outside { x: Int, y: Int }

Outside is Shown {
  fn text(self) -> Text { "the pixel ({@x}, {@y}) is outside the picture" }
}

pub type Unmeasurable = no_camera | no_reading(Int, Int)

Unmeasurable is Shown {
  fn text(self) -> Text {
    match self {
      :no_camera => "the scan was packed without its camera, so it can't give lengths"
      :no_reading(x, y) => "the pixel ({x}, {y}) has no reading"
    }
  }
}

// A square that has a reading and wasn't split. It may reach past the picture's border.
pub data Outline { x: Int, y: Int, size: Int, plane_count: Int }

// Checks the file's checksum and reads its index. It doesn't decode any tile.
pub fn Scan.open(bytes: [u8]) -> Scan fails Damaged {
  claim never panics
  claim terminates

  file = Container.read(bytes)
  Scan { ladder: Ladder.new(file.header.tolerance), file }
}

pub fn Scan.width(self) -> Side { @file.header.width }
pub fn Scan.height(self) -> Side { @file.header.height }
pub fn Scan.tolerance(self) -> Tolerance { @file.header.tolerance }
pub fn Scan.camera(self) -> Camera? { @file.header.camera }

// Returns a pixel's depth in millimeters, or none if it has no reading. It reads one tile, as far
// as the pixel's patch, and works out no other pixel.
pub fn Scan.depth_at(self, x: Int, y: Int) -> u16? fails Damaged | Outside {
  claim never panics
  claim terminates
  claim if succeeds { result != some(0) }

  if not (0 <= x < @width() and 0 <= y < @height()) { fail Outside { x, y } }
  (column, row) = (x % tile_size, y % tile_size)
  var (measured, patches) = @open_tile(x - column, y - row)
  if (measured[row] >> column) & 1 == 0 { return none }
  while patches.next(@ladder, measured) is some((square, patch)) {
    invariant patches.passed() <= turn(column, row)
    decreases tile_area - patches.passed()

    proof has_its_turns(square)
    if square.has(column, row) { return patch.depth_at(column, row) }
  }

  panic("the patches cover every measured pixel")
}

// Returns the straight distance in the room between what two pixels show. Each is given as (x, y).
pub fn Scan.measure(self, from: (Int, Int), to: (Int, Int)) -> Length
    fails Damaged | Outside | Unmeasurable {
  claim never panics
  claim terminates

  camera = @camera() else fail Unmeasurable.no_camera
  length_between(camera, @reading(from.0, from.1), @reading(to.0, to.1))
}

fn Scan.reading(self, x: Int, y: Int) -> Reading {
  depth = @depth_at(x, y) else fail Unmeasurable.no_reading(x, y)
  Reading { x, y, depth, margin: @tolerance().margin(depth) }
}

// Lists the squares that the picture was divided into, tile by tile.
pub fn Scan.outlines(self) -> List<Outline> fails Damaged {
  claim never panics
  claim terminates

  var outlines = List<Outline>()
  for top in 0..@height() by tile_size {
    for left in 0..@width() by tile_size {
      var (measured, patches) = @open_tile(left, top)
      while patches.next(@ladder, measured) is some((square, patch)) {
        decreases tile_area - patches.passed()

        (x, y) = (left + square.x, top + square.y)
        outlines.push(Outline { x, y, size: square.size, plane_count: patch.plane_count() })
      }
    }
  }

  outlines
}

// Decodes every pixel. A blank picture takes 2 bytes a pixel here and almost nothing in the file,
// so look at the width and the height first if the file comes from a stranger.
pub fn Scan.unpack(self) -> Picture fails Damaged {
  claim never panics
  claim terminates

  (width, height) = (@width(), @height())
  var depths = List.filled(width * height, u16(0)), canvas = Canvas.new()
  for top in 0..height by tile_size {
    for left in 0..width by tile_size {
      var (measured, patches) = @open_tile(left, top)
      while patches.next(@ladder, measured) is some((square, patch)) {
        decreases tile_area - patches.passed()

        canvas.paint(square, patch)
      }

      for y in 0..min(height - top, tile_size) {
        start = (top + y) * width + left
        end = start + min(width - left, tile_size)
        canvas.copy_row(y, measured[y], edit depths[start..end])
      }
    }
  }

  Picture.of(width, height, depths)
}

// Reads the holes of the tile whose top left pixel is (left, top), and stops before its patches.
fn Scan.open_tile(self, left: Size, top: Size) -> (Mask, PatchReader) fails Damaged {
  require left < @width(), top < @height()

  inside = top_left(min(@width() - left, tile_size), min(@height() - top, tile_size))
  var input = Reader.new(@file.tiles[top / tile_size * tiles_along(@width()) + left / tile_size])
  measured = holes.read(inside, edit input)
  (measured, PatchReader.new(input))
}
