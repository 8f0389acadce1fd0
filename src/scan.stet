// A packed picture that's open for reading. This file opens one and gives a pixel's depth, and each
// other job has a part in scan/.

part scan/blank, scan/lengths, scan/outlines, scan/taps, scan/tap_specs, scan/tiles, scan/unpack
part proofs/blank

import ./bits { Reader }
import ./camera { Camera, Length, Reading, is_narrow, length_between }
import ./canvas { Canvas }
import ./container { Container, Header, TileBytes, is_sealed, tiles_along }
import ./damaged { Damaged }
import ./divide
import ./division { Division, can_cover, is_covered, is_kept_by_all }
import ./frame { Frame, Point, Spot, are_sane, could_be, frames_are_sane, is_sane_ray }
import ./holes
import ./ladder { Ladder }
import ./opening
import ./patches { Patch, PatchReader, tile_depth }
import ./picture { Picture, Side, is_kept }
import ./pixel { Pixel, is_inside }
import ./range { Range }
import ./rectangle { Rectangle, is_between }
import ./square { Mask, Place, Square, has_its_turns, is_in, tile_area, tile_size, top_left, turn }
import ./thing { OriginalRun, Run }
import ./tile { Tile }
import ./tolerance { Tolerance }
import ./track { Track }

pub type Scan { file: Container, ladder: Ladder }
  claim @ladder == Ladder.new(@file.header.tolerance)

// The depth that the file gives a pixel, which is 0 if it has no reading, and none if its tile
// breaks the format before then. No other tile's bytes come into it.
pub spec fn stored_depth(file: Container, x: Int, y: Int) -> u16? {
  opaque
  Header { width, height, tolerance, .. } = file.header
  if not (0 <= x < width and 0 <= y < height) { return none }
  (column, row) = (x % tile_size, y % tile_size)
  inside = top_left(min(width - (x - column), tile_size), min(height - (y - row), tile_size))
  tile = file.tiles[y / tile_size * tiles_along(width) + x / tile_size]
  tile_depth(tile, Ladder.new(tolerance), inside, column, row)
}

// This isn't a method, which would make Container part of the package's interface.
pub spec fn contents_of(scan: Scan) -> Container { scan.file }

pub spec fn Scan.stored(self, x: Int, y: Int) -> u16? { stored_depth(@file, x, y) }

// A pixel that was asked for isn't in the picture.
pub data Outside { x: Int, y: Int }

Outside is Shown {
  fn text(self) -> Text { "the pixel ({@x}, {@y}) is outside the picture" }
}

// Checks the file's checksum and reads its index. It doesn't decode any tile.
pub fn Scan.open(bytes: [u8]) -> Scan fails Damaged {
  claim never panics
  claim terminates
  claim if succeeds { is_sealed(bytes) }
  claim every held: Container {
    if held.is_held_by(bytes) { succeeds and identical(contents_of(result), held) }
  }

  file = Container.read(bytes)
  Scan { ladder: Ladder.new(file.header.tolerance), file }
}

pub fn Scan.width(self) -> Side { @file.header.width }
pub fn Scan.height(self) -> Side { @file.header.height }
pub fn Scan.tolerance(self) -> Tolerance { @file.header.tolerance }
pub fn Scan.camera(self) -> Camera? { @file.header.camera }

// No reading of the picture that was packed was further than this.
fn Scan.furthest_reading(self) -> u16 { @file.header.furthest else 65_535 }

// Returns a pixel's depth in millimeters, or none if it has no reading. It reads one tile, as far
// as the pixel's patch, and works out no other pixel.
pub fn Scan.depth_at(self, x: Int, y: Int) -> u16? fails Damaged | Outside {
  claim never panics
  claim terminates
  claim if succeeds { result != some(0) }
  claim (fails Outside) == not (0 <= x < @width() and 0 <= y < @height())
  claim @stored(x, y) == if succeeds { some(result else 0) } else { none }

  if not (0 <= x < @width() and 0 <= y < @height()) { fail Outside { x, y } }
  (column, row) = (x % tile_size, y % tile_size)
  var (measured, patches) = @open_tile(x - column, y - row)
  if (measured[row] >> column) & 1 == 0 { return none }
  while patches.next(@ladder, measured) is some((square, patch)) {
    invariant patches.passed() <= turn(column, row)
    invariant patches.depth(@ladder, measured, column, row) == @stored(x, y)
    decreases tile_area - patches.passed()

    proof has_its_turns(square)
    if square.has(column, row) { return patch.depth_at(column, row) }
  }

  panic("the patches cover every measured pixel")
}
