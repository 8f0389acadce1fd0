// Decides how a tile is divided into patches.

import ./bits { Writer }
import ./holes
import ./patches { Patch, PatchWriter, Walk, longest_patch, tile_depth }
import ./picture { is_kept }
import ./plane { Plane }
import ./square { Place, Square, has_its_turns, is_in, passed, quarters_are_in_order, turn }
import ./tile { Tile }
import ./two_planes

// What covers each of a tile's squares that isn't split.
pub type Division = Map<Square, Patch>

// Returns a tile's holes and then its patches, padded to a whole byte. If the tile's depths were
// decoded from `earlier`, its patches are tried as well, so that none of its squares is split.
pub fn pack_tile(tile: Tile, earlier: Division = Map()) -> List<u8> {
  proved require tile.has_readings_inside()
  proved require is_kept_by_all(tile, earlier), can_cover(tile, earlier, Square.whole_tile())
  claim 0 < result.size < 1 << 24
  claim never panics except ["deep recursion"]

  // A reader gets each pixel back from these bytes, as the promise says.
  claim every x: Place, y: Place {
    tile_depth(result, tile.ladder, tile.inside, x, y) is some(stored)
      and is_kept(tile.depth(x, y), stored, tile.tolerance)
  }

  var bits = Writer.new()
  holes.write(tile.measured, tile.inside, edit bits)
  var output = PatchWriter.new(bits)
  whole = Square.whole_tile()
  divide(tile, earlier, whole, tile.fit_plane(whole, tile.inside), edit output)
  output.finish()
}

// `one_plane` is the square's single plane, if one fits. The caller has had to find that already,
// because the search for two planes starts from the quarters that are flat.
fn divide(
  tile: Tile,
  earlier: Division,
  square: Square,
  one_plane: Plane?,
  edit output: PatchWriter,
) {
  proved require tile.has_readings_inside(), one_plane == tile.fit_plane(square, tile.inside)
  proved require is_kept_by_all(tile, earlier), can_cover(tile, earlier, square)

  // Each patch that's written keeps the promise at every pixel of its square.
  claim before PatchWriter.cover(_, covered, patch) { tile.is_kept_by(patch, covered) }

  // A square is split only after one plane and two planes have both been tried, and have failed.
  // The claims of the two searches say what they have to try.
  claim before PatchWriter.split(_, split) {
    tile.fit_plane(split, tile.inside) is none and two_planes.fit(square: split) returned none
  }

  claim before PatchWriter.split(_, split) { not earlier.has(split) }

  claim before two_planes.fit(_, tried, planes) {
    tried.size > 1
      and every i in 0..4 { planes[i] == tile.fit_plane(tried.quarter(i), tile.inside) }
  }

  claim every file: List<u8> {
    if output.output.starts(file) {
      (old output).output.starts(file)
        and keeps_between(tile, file, (old output).walk(square), output.walk(square.next()))
    }
  }

  claim output.output.position() <= (old output).output.position() + most_bits(square)
  claim never panics except ["deep recursion"]
  decreases square.size

  proof has_its_turns(square)
  if not square.meets(tile.measured) { return }
  if one_plane is some(plane) { return output.cover(square, :one(plane)) }

  // A plane that's no longer needed has to go, since it shows what was blanked.
  kept = earlier.get(square)
  if kept is some(patch) and tile.one_plane_of(patch, square) is some(plane) {
    prove every x: Place, y: Place {
      if square.has(x, y) { tile.allows(x, y, plane.depth_at(x, y)) }
    }

    return output.cover(square, :one(plane))
  }

  // A single pixel always fits one plane, new or earlier, so this square has quarters.
  proof if kept is none { can_cover_quarters(tile, earlier, square) }
  quarters = [
    tile.fit_plane(square.quarter(0), tile.inside),
    tile.fit_plane(square.quarter(1), tile.inside),
    tile.fit_plane(square.quarter(2), tile.inside),
    tile.fit_plane(square.quarter(3), tile.inside),
  ]

  if two_planes.fit(tile, square, quarters) is some(patch) { return output.cover(square, patch) }
  if kept is some(patch) { return output.cover(square, patch) }

  output.split(square)
  for index in 0..4 {
    invariant output.output.position()
      <= (old output).output.position() + 2 + index * most_bits(square.quarter(0))

    // The quarters so far take a reader from this square to the next of them.
    invariant every file: List<u8> {
      next = if index < 4 { some(square.quarter(index)) } else { square.next() }
      if output.output.starts(file) {
        (old output).output.starts(file)
          and keeps_between(tile, file, (old output).walk(square), output.walk(next))
      }
    }

    proof quarters_are_in_order(square, index)
    divide(tile, earlier, square.quarter(index), quarters[index], edit output)
  }
}

pub spec fn is_kept_by_all(tile: Tile, earlier: Division) -> Bool {
  opaque
  every square, patch in earlier { tile.is_kept_by(patch, square) }
}

// Whether splitting the square has to end, because any single pixel fits a plane, or else because
// each reading comes to an earlier square.
pub spec fn can_cover(tile: Tile, earlier: Division, square: Square) -> Bool {
  opaque
  tile.ladder.is_for(tile.tolerance) or every x: Place, y: Place {
    if square.has(x, y) and is_in(tile.measured, x, y) { is_covered(earlier, x, y, square.size) }
  }
}

// Whether the pixel is in an earlier square that's no larger than this.
pub spec fn is_covered(earlier: Division, x: Place, y: Place, size: Int) -> Bool {
  any part: Square { earlier.has(part) and part.has(x, y) and part.size <= size }
}

proof fn can_cover_quarters(tile: Tile, earlier: Division, square: Square) {
  require can_cover(tile, earlier, square), square.meets(tile.measured), not earlier.has(square)
  claim square.size > 1 or tile.ladder.is_for(tile.tolerance)
  claim if square.size > 1 {
    every index in 0..4 { can_cover(tile, earlier, square.quarter(index)) }
  }

  prove every x: Place, y: Place, part: Square {
    if square.has(x, y) and part.has(x, y) and part.size <= square.size {
      part == square or 2 * part.size <= square.size
    }
  }
}

// Whether a reader gets from one point of its walk to another, and each measured pixel on the way
// gets a depth that keeps the promise.
spec fn keeps_between(tile: Tile, file: [u8], from: Walk, to: Walk) -> Bool {
  passed(from.next) <= passed(to.next) and every x: Place, y: Place {
    depth = from.depth(file, tile.ladder, tile.measured, x, y)
    if is_in(tile.measured, x, y) and turn(x, y) >= passed(from.next) {
      if turn(x, y) < passed(to.next) {
        depth is some(stored) and tile.allows(x, y, stored)
      } else {
        depth == to.depth(file, tile.ladder, tile.measured, x, y)
      }
    }
  }
}

// At worst there's a patch for each pixel, and fewer splits than that.
spec fn most_bits(square: Square) -> Int { (longest_patch + 2) * square.size * square.size - 2 }
