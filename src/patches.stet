// Stores how a tile is divided, and what covers each of its squares.
//
// A square with no readings takes no bits, and one of a single pixel is just a plane. Any other,
// starting with the whole tile, is written as one of these:
//
//   0      a plane follows (plane.stet)
//   1 0    an edge follows (edge.stet), then the plane before it, and then the plane beyond it
//   1 1    its four quarters follow

import ./bits { Reader, Writer }
import ./damaged { Damaged }
import ./edge { Edge }
import ./ladder { Ladder, RungIndex }
import ./plane { Plane }
import ./square { Mask, Place, Square }

// What covers a square that isn't split.
pub type Patch = one(Plane) | two(Edge, Plane, Plane)

pub fn Patch.plane_count(self) -> Int {
  if self is :one(_) { 1 } else { 2 }
}

pub inline fn Patch.depth_at(self, x: Place, y: Place) -> u16 {
  claim result != 0

  match self {
    :one(plane) => plane.depth_at(x, y)
    :two(edge, before, beyond) => if edge.is_beyond(x, y) {
      beyond.depth_at(x, y)
    } else {
      before.depth_at(x, y)
    }
  }
}

// Takes a tile's squares in order, each before its quarters.
pub type PatchWriter { output: Writer, last_rung: RungIndex }

pub fn PatchWriter.new(take output: Writer) -> PatchWriter { PatchWriter { output, last_rung: 0 } }

pub fn PatchWriter.split(edit self, square: Square) {
  require square.size > 1

  @output.field(0b11, 2)
}

pub fn PatchWriter.cover(edit self, square: Square, patch: Patch) {
  match patch {
    :one(plane) => {
      if square.size > 1 { @output.flag(false) }
      plane.write(square, edit @last_rung, edit @output)
    }
    :two(edge, before, beyond) => {
      @output.field(0b01, 2)
      edge.write(square, edit @output)
      before.write(square, edit @last_rung, edit @output)
      beyond.write(square, edit @last_rung, edit @output)
    }
  }
}

pub fn PatchWriter.finish(take self) -> List<u8> { (take @output).finish() }

pub type PatchReader { input: Reader, last_rung: RungIndex, next_square: Square? }

pub fn PatchReader.new(take input: Reader) -> PatchReader {
  PatchReader { input, last_rung: 0, next_square: Square.whole_tile() }
}

// Returns the next square that isn't split and has a reading, or none after the last.
pub inline fn PatchReader.next(edit self, ladder: Ladder, measured: Mask) -> (Square, Patch)?
    fails Damaged {
  var square = try @next_square
  loop {
    if not square.meets(measured) {
      square = try square.next()
      continue
    }

    is_one_plane = square.size == 1 or not @input.flag()
    if not is_one_plane and @input.flag() {
      square = square.quarter(0)
      continue
    }

    @next_square = square.next()
    if is_one_plane { return (square, :one(@plane(ladder, square))) }
    edge = Edge.read(square, edit @input)
    before = @plane(ladder, square)
    return (square, :two(edge, before, @plane(ladder, square)))
  }
}

inline fn PatchReader.plane(edit self, ladder: Ladder, square: Square) -> Plane fails Damaged {
  Plane.read(ladder, square, edit @last_rung, edit @input)
}
