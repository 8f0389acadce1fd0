// Stores how a tile is divided, and what covers each of its squares.
//
// A square with no readings takes no bits, and one of a single pixel is just a plane. Any other,
// starting with the whole tile, is written as one of these:
//
//   0      a plane follows (plane.stet)
//   1 0    an edge follows (edge.stet), then the plane before it, and then the plane beyond it
//   1 1    its four quarters follow

import ./bits { Reader, Writer }
import ./damaged { Damaged }
import ./edge { Edge }
import ./ladder { Ladder, RungIndex }
import ./plane { Plane }
import ./square { Mask, Place, Square, has_its_turns, is_in, passed, tile_area, turn }

// What covers a square that isn't split.
pub type Patch = one(Plane) | two(Edge, Plane, Plane)

pub fn Patch.plane_count(self) -> Int {
  if self is :one(_) { 1 } else { 2 }
}

pub inline fn Patch.depth_at(self, x: Place, y: Place) -> u16 {
  claim result != 0

  match self {
    :one(plane) => plane.depth_at(x, y)
    :two(edge, before, beyond) => if edge.is_beyond(x, y) {
      beyond.depth_at(x, y)
    } else {
      before.depth_at(x, y)
    }
  }
}

// Takes a tile's squares in order, each before its quarters.
pub type PatchWriter { output: Writer, last_rung: RungIndex }

pub fn PatchWriter.new(take output: Writer) -> PatchWriter { PatchWriter { output, last_rung: 0 } }

pub fn PatchWriter.split(edit self, square: Square) {
  require square.size > 1

  @output.field(0b11, 2)
}

pub fn PatchWriter.cover(edit self, square: Square, patch: Patch) {
  match patch {
    :one(plane) => {
      if square.size > 1 { @output.flag(false) }
      plane.write(square, edit @last_rung, edit @output)
    }
    :two(edge, before, beyond) => {
      @output.field(0b01, 2)
      edge.write(square, edit @output)
      before.write(square, edit @last_rung, edit @output)
      beyond.write(square, edit @last_rung, edit @output)
    }
  }
}

pub fn PatchWriter.finish(take self) -> List<u8> { (take @output).finish() }

pub type PatchReader { input: Reader, last_rung: RungIndex, next_square: Square? }

// How many of the tile's pixels the walk has passed.
pub spec fn PatchReader.passed(self) -> Int { passed(@next_square) }

pub fn PatchReader.new(take input: Reader) -> PatchReader {
  claim result.passed() == 0

  PatchReader { input, last_rung: 0, next_square: Square.whole_tile() }
}

// Whether no measured pixel has its turn in this part of the walk.
pub spec fn is_blank(measured: Mask, from: Int, to: Int) -> Bool {
  every x: Place, y: Place {
    if from <= turn(x, y) < to { not is_in(measured, x, y) }
  }
}

// Returns the next square that isn't split and has a reading, or none after the last.
pub inline fn PatchReader.next(edit self, ladder: Ladder, measured: Mask) -> (Square, Patch)?
    fails Damaged {
  spec from = (old self).passed()

  // Whatever the file says, the walk moves on, and passes over no measured pixel.
  claim if succeeds and result is some((found, _)) {
    from <= found.start() and @passed() == found.end() and is_blank(measured, from, found.start())
  }

  claim if succeeds and result is none { is_blank(measured, from, tile_area) }
  claim terminates

  var square = try @next_square
  loop {
    invariant from <= square.start() and is_blank(measured, from, square.start())
    decreases (tile_area - square.start(), square.size)

    if not square.meets(measured) {
      prove every x: Place, y: Place {
        square.has(x, y) == (square.start() <= turn(x, y) < square.end())
      } by {
        has_its_turns(square, x, y)
      }

      square = try square.next()
      continue
    }

    is_one_plane = square.size == 1 or not @input.flag()
    if not is_one_plane and @input.flag() {
      square = square.quarter(0)
      continue
    }

    @next_square = square.next()
    if is_one_plane { return (square, :one(@plane(ladder, square))) }
    edge = Edge.read(square, edit @input)
    before = @plane(ladder, square)
    return (square, :two(edge, before, @plane(ladder, square)))
  }
}

inline fn PatchReader.plane(edit self, ladder: Ladder, square: Square) -> Plane fails Damaged {
  Plane.read(ladder, square, edit @last_rung, edit @input)
}
