// Lists the outlines of a stranger's valid file of 6,400 by 6,400, with a square for each pixel.

import depthplanes { Scan, Tolerance, TooManySquares }
import /src/bits { Writer }
import /src/container { Container, Header, TileBytes }
import /src/holes
import /src/ladder { Ladder }
import /src/patches { PatchWriter }
import /src/plane { Plane }
import /src/square { Square, top_left }

fn main() {
  header = Header { width: 6400, height: 6400, tolerance: Tolerance.exact(), camera: none }
  scan = Scan.open(Container { header, tiles: List.filled(100 * 100, shattered_tile()) }.write())
  if scan.depth_at(6399, 6399) is none { panic("the last pixel has no reading") }
  outlines = scan.outlines() catch TooManySquares(refusal) {
    if refusal.limit != 3_000_000 { panic("{refusal}") }
    return
  }

  panic("{outlines.size} squares were listed")
}

fn shattered_tile() -> TileBytes {
  var bits = Writer.new()
  holes.write(top_left(64, 64), top_left(64, 64), edit bits)
  var output = PatchWriter.new(bits)
  shatter(Square.whole_tile(), Ladder.new(Tolerance.exact()), edit output)
  output.finish()
}

fn shatter(square: Square, ladder: Ladder, edit output: PatchWriter) {
  decreases square.size

  if square.size == 1 {
    return output.cover(square, :one(Plane.level(0, ladder, square)))
  }

  output.split(square)
  for i in 0..4 { shatter(square.quarter(i), ladder, edit output) }
}
