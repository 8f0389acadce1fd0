// Stores how a tile is divided, and what covers each of its squares.
//
// A square with no readings takes no bits, and one of a single pixel is just a plane. Any other,
// starting with the whole tile, is written as one of these:
//
//   0      a plane follows (plane.stet)
//   1 0    an edge follows (edge.stet), then the plane before it, and then the plane beyond it
//   1 1    its four quarters follow

import ./bits { Reader, Writer, flag_at, longest_code }
import ./damaged { Damaged }
import ./edge { Edge, edge_at }
import ./holes { holes_at }
import ./ladder { Ladder, RungIndex }
import ./plane { Plane, plane_at }
import ./square { Mask, Place, Square, has_its_turns, is_in, passed, tile_area, turn }

// No patch takes more bits than this.
pub const longest_patch = 2 + 11 * longest_code

// What covers a square that isn't split.
pub type Patch = one(Plane) | two(Edge, Plane, Plane)

pub fn Patch.plane_count(self) -> Int {
  if self is :one(_) { 1 } else { 2 }
}

pub inline fn Patch.depth_at(self, x: Place, y: Place) -> u16 {
  claim result != 0

  match self {
    :one(plane) => plane.depth_at(x, y)
    :two(edge, before, beyond) => if edge.is_beyond(x, y) {
      beyond.depth_at(x, y)
    } else {
      before.depth_at(x, y)
    }
  }
}

pub spec fn Patch.is_for(self, ladder: Ladder, square: Square) -> Bool {
  match self {
    :one(plane) => plane.is_for(ladder, square)
    :two(edge, before, beyond) => square.size > 1
      and edge.is_for(square)
      and before.is_for(ladder, square)
      and beyond.is_for(ladder, square)
  }
}

pub spec fn Patch.last_rung(self) -> RungIndex {
  match self {
    :one(plane) | :two(_, _, plane) => plane.rung
  }
}

// If the file says here that a square is split, this is where its first quarter starts.
pub spec fn split_at(file: [u8], at: Int, square: Square) -> Int? {
  (is_more, after_first) = try flag_at(file, at)
  (is_split, end) = try flag_at(file, after_first)
  if square.size > 1 and is_more and is_split { end } else { none }
}

pub spec fn patch_at(
  file: [u8],
  at: Int,
  ladder: Ladder,
  square: Square,
  last_rung: RungIndex,
) -> (Patch, Int)? {
  opaque
  (is_more, after_first) = if square.size > 1 { try flag_at(file, at) } else { (false, at) }
  if not is_more {
    (plane, end) = try plane_at(file, after_first, ladder, square, last_rung)
    return (:one(plane), end)
  }

  (_, after_second) = try flag_at(file, after_first)
  (edge, after_edge) = try edge_at(file, after_second, square)
  (before, after_before) = try plane_at(file, after_edge, ladder, square, last_rung)
  (beyond, end) = try plane_at(file, after_before, ladder, square, before.rung)
  (:two(edge, before, beyond), end)
}

// How far a walk through a tile's bits and squares has got.
pub spec data Walk { at: Int, last_rung: RungIndex, next: Square? }

// The depth that the rest of the walk gives a measured pixel, or none if the file breaks the format
// before then. This is what both ways of reading, and the packer, are proved against.
pub spec fn Walk.depth(
  self,
  file: [u8],
  ladder: Ladder,
  measured: Mask,
  x: Place,
  y: Place,
) -> u16? {
  opaque

  decreases (tile_area - passed(@next), if @next is some(square) { square.size } else { 0 })

  square = try @next
  if not square.meets(measured) {
    return Walk { ..self, next: square.next() }.depth(file, ladder, measured, x, y)
  }

  if split_at(file, @at, square) is some(at) {
    return Walk { ..self, at, next: square.quarter(0) }.depth(file, ladder, measured, x, y)
  }

  (patch, end) = try patch_at(file, @at, ladder, square, @last_rung)
  if square.has(x, y) { return patch.depth_at(x, y) }
  Walk { at: end, last_rung: patch.last_rung(), next: square.next() }.depth(
    file, ladder, measured, x, y,
  )
}

// The depth that a tile's bytes give a pixel, which is 0 if it has no reading.
pub spec fn tile_depth(tile: [u8], ladder: Ladder, inside: Mask, x: Place, y: Place) -> u16? {
  opaque
  (measured, at) = try holes_at(tile, 0, Square.whole_tile(), inside)
  if not is_in(measured, x, y) { return 0 }
  Walk { at, last_rung: 0, next: Square.whole_tile() }.depth(tile, ladder, measured, x, y)
}

// Takes a tile's squares in order, each before its quarters.
pub type PatchWriter { pub readonly output: Writer, last_rung: RungIndex }

// The walk of a reader that has read all that was written, and has come to this square.
pub spec fn PatchWriter.walk(self, next: Square?) -> Walk {
  Walk { at: @output.position(), last_rung: @last_rung, next }
}

pub fn PatchWriter.new(take output: Writer) -> PatchWriter { PatchWriter { output, last_rung: 0 } }

pub fn PatchWriter.split(edit self, square: Square) {
  require square.size > 1
  claim @output.position() == (old @output).position() + 2
  claim every file: List<u8> {
    if @output.starts(file) {
      (old @output).starts(file)
        and split_at(file, (old @output).position(), square) == @output.position()
    }
  }

  @output.flag(true)
  @output.flag(true)
}

pub fn PatchWriter.cover(edit self, square: Square, patch: Patch) {
  proved require any ladder: Ladder { patch.is_for(ladder, square) }
  claim @last_rung == patch.last_rung()
  claim @output.position() <= (old @output).position() + longest_patch
  claim never panics
  claim every file: List<u8> {
    if @output.starts(file) { (old @output).starts(file) }
  }

  claim every file: List<u8>, ladder: Ladder {
    at = (old @output).position()
    if @output.starts(file) and patch.is_for(ladder, square) {
      split_at(file, at, square) is none
        and patch_at(file, at, ladder, square, old @last_rung) == some((patch, @output.position()))
    }
  }

  match patch {
    :one(plane) => {
      if square.size > 1 { @output.flag(false) }
      plane.write(square, edit @last_rung, edit @output)
    }
    :two(edge, before, beyond) => {
      @output.flag(true)
      @output.flag(false)
      edge.write(square, edit @output)
      before.write(square, edit @last_rung, edit @output)
      beyond.write(square, edit @last_rung, edit @output)
    }
  }
}

pub fn PatchWriter.finish(take self) -> List<u8> { (take @output).finish() }

pub type PatchReader { input: Reader, last_rung: RungIndex, next_square: Square? }

// How many of the tile's pixels the walk has passed.
pub spec fn PatchReader.passed(self) -> Int { passed(@next_square) }

pub spec fn PatchReader.file(self) -> [u8] { @input.bytes }

pub spec fn PatchReader.walk(self) -> Walk {
  Walk { at: @input.position, last_rung: @last_rung, next: @next_square }
}

pub spec fn PatchReader.depth(self, ladder: Ladder, measured: Mask, x: Place, y: Place) -> u16? {
  @walk().depth(@file(), ladder, measured, x, y)
}

pub fn PatchReader.new(take input: Reader) -> PatchReader {
  claim result.passed() == 0 and result.file() == (old input).bytes
  claim result.walk() == Walk { at: (old input).position, last_rung: 0, next: Square.whole_tile() }

  PatchReader { input, last_rung: 0, next_square: Square.whole_tile() }
}

// Whether no measured pixel has its turn in this part of the walk.
pub spec fn is_blank(measured: Mask, from: Int, to: Int) -> Bool {
  every x: Place, y: Place {
    if from <= turn(x, y) < to { not is_in(measured, x, y) }
  }
}

// Returns the next square that isn't split and has a reading, or none after the last.
pub inline fn PatchReader.next(edit self, ladder: Ladder, measured: Mask) -> (Square, Patch)?
    fails Damaged {
  spec from = (old self).passed()

  // Whatever the file says, the walk moves on, and passes over no measured pixel.
  claim if succeeds and result is some((found, _)) {
    from <= found.start() and @passed() == found.end() and is_blank(measured, from, found.start())
  }

  claim if succeeds and result is none { is_blank(measured, from, tile_area) }
  claim terminates

  // It reads what the format says, and fails only where that leaves a measured pixel with no depth.
  claim if succeeds and result is some((found, patch)) {
    every x: Place, y: Place {
      (old self).depth(ladder, measured, x, y)
        == if found.has(x, y) { some(patch.depth_at(x, y)) } else { @depth(ladder, measured, x, y) }
    }
  }

  claim if succeeds and result is some((found, patch)) { patch.is_for(ladder, found) }
  claim if fails { not is_blank(measured, from, tile_area) }
  claim if fails {
    every x: Place, y: Place { (old self).depth(ladder, measured, x, y) is none }
  }

  var square = try @next_square
  loop {
    invariant from <= square.start() and is_blank(measured, from, square.start())
    invariant every x: Place, y: Place {
      (old self).depth(ladder, measured, x, y)
        == Walk { ..@walk(), next: square }.depth(@file(), ladder, measured, x, y)
    }

    decreases (tile_area - square.start(), square.size)

    proof has_its_turns(square)
    if not square.meets(measured) {
      square = try square.next()
      continue
    }

    is_one_plane = square.size == 1 or not @input.flag()
    if not is_one_plane and @input.flag() {
      square = square.quarter(0)
      continue
    }

    @next_square = square.next()
    if is_one_plane { return (square, :one(@plane(ladder, square))) }
    edge = Edge.read(square, edit @input)
    before = @plane(ladder, square)
    return (square, :two(edge, before, @plane(ladder, square)))
  }
}

inline fn PatchReader.plane(edit self, ladder: Ladder, square: Square) -> Plane fails Damaged {
  Plane.read(ladder, square, edit @last_rung, edit @input)
}
