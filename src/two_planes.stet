// Searches for two planes and a straight edge that cover a square.
//
// A large square has millions of possible edges, so they aren't tried one by one. The search
// guesses the two planes, sees which pixels need each, and looks for an edge between those. If that
// gives no fit, it fits each plane again to the pixels that were nearer to it. Guesses that miss no
// pixel are also tried as they are, which may show that one plane is enough after all.
// Comparing guesses only decides what's tried: Tile.fit_near tests each plane in full.

import ./edge { Edge }
import ./patches { Patch }
import ./plane { Estimate, Plane }
import ./square { Mask, Place, Square, tile_size }
import ./tile { Preferences, Tile }

const rounds = 3

// `quarters` has the single plane of each quarter that has one.
pub fn fit(tile: Tile, square: Square, quarters: [Plane?; 4]) -> Patch? {
  require square.size > 1
  claim if result is some(patch) { tile.is_kept_by(patch, square) }

  // If any quarter is flat or blank, it gives up only after starting from near and far, and from
  // each flat quarter. That holds for a square of any size.
  claim if result is none
      and any i in 0..4 { quarters[i] is not none or is_blank(tile, square.quarter(i)) } {
    (nearest, furthest) = tile.depth_range(square)
    refine(tile, square, Estimate.level(nearest), Estimate.level(furthest)) is none
      and every i in 0..4 {
        quarters[i] is none or grow(tile, square, square.quarter(i)) is none
      }
  }

  // It never gives up after seeing that its guesses were enough.
  claim if result is none { no_guesses_were_enough(tile, square) }

  // A straight edge crosses three quarters at most, so the fourth has to be flat or blank.
  is_clear = 4.any_below(i => quarters[i] is not none or not square.quarter(i).meets(tile.measured))
  if not is_clear { return none }

  // Where one thing stands in front of another, near and far tell them apart.
  (nearest, furthest) = tile.depth_range(square)
  if refine(tile, square, Estimate.level(nearest), Estimate.level(furthest)) is some(patch) {
    return patch
  }

  // Where two surfaces meet, as in a corner, a flat quarter shows one of them.
  for index, plane in quarters {
    if plane is not none and grow(tile, square, square.quarter(index)) is some(patch) {
      return patch
    }
  }

  none
}

spec fn is_blank(tile: Tile, square: Square) -> Bool {
  every x: Place, y: Place {
    if square.has(x, y) { tile.depth(x, y) == 0 }
  }
}

spec fn no_guesses_were_enough(tile: Tile, square: Square) -> Bool {
  every Tile.compare(_, _, first, second) returned pixels {
    not are_enough(tile, square, first, second, pixels)
  }
}

// Whether two guesses miss no pixel, and still keep the promise once they're rounded to the format.
// Either one does so alone, or each side of the edge between them has one that does.
spec fn are_enough(
  tile: Tile,
  square: Square,
  first: Estimate,
  second: Estimate,
  pixels: Preferences,
) -> Bool {
  if pixels.stray_count != 0 { return false }
  if either_fits(tile, square, first, second, tile.measured) { return true }
  edge = Edge.between(pixels.needs_first, pixels.needs_second, square) else return false
  (near_side, far_side) = edge.sides(square)
  either_fits(tile, square, first, second, near_side)
    and either_fits(tile, square, first, second, far_side)
}

spec fn either_fits(
  tile: Tile,
  square: Square,
  first: Estimate,
  second: Estimate,
  region: Mask,
) -> Bool {
  tile.fits_when_rounded(first, square, region) or tile.fits_when_rounded(second, square, region)
}

// Starts from a flat quarter's plane, and a second one through the pixels that it misses.
fn grow(tile: Tile, square: Square, quarter: Square) -> Patch? {
  proved require square.size > 1
  claim if result is some(patch) { tile.is_kept_by(patch, square) }
  claim if result is none { no_guesses_were_enough(tile, square) }

  var region = [u64(0); tile_size]
  region[quarter.y..quarter.y + quarter.size].fill(quarter.columns())
  first = try tile.estimate(square, region)

  // Against itself a plane is never nearer, so every pixel that it misses is in `needs_first`.
  pixels = tile.compare(square, first, first)
  second = if pixels.stray_count == 0 {
    first
  } else {
    try tile.estimate(square, pixels.needs_first)
  }

  refine(tile, square, first, second)
}

fn refine(tile: Tile, square: Square, first_guess: Estimate, second_guess: Estimate) -> Patch? {
  proved require square.size > 1
  claim if result is some(patch) { tile.is_kept_by(patch, square) }

  // It always tries the edge that the guesses suggest, and passes over no fit that it finds.
  claim if result is none {
    pixels = tile.compare(square, first_guess, second_guess)
    if Edge.between(pixels.needs_first, pixels.needs_second, square) is some(edge) {
      fit_sides(tile, square, edge) is none
    }
  }

  claim if result is none {
    pixels = tile.compare(square, first_guess, second_guess)
    not are_enough(tile, square, first_guess, second_guess, pixels)
  }

  claim if result is none {
    every fit_sides(_) returned found { found is none }
  }

  claim if result is none { no_guesses_were_enough(tile, square) }

  var first = first_guess, second = second_guess, last_stray_count = Int.max_value()
  for _ in 0..rounds {
    pixels = tile.compare(square, first, second)
    edge = Edge.between(pixels.needs_first, pixels.needs_second, square)
    if edge is some(found) and fit_sides(tile, square, found) is some(patch) { return patch }
    if pixels.stray_count == 0 and fit_guesses(tile, square, first, second, edge) is some(patch) {
      return patch
    }

    if pixels.stray_count >= last_stray_count { break }

    last_stray_count = pixels.stray_count
    first = try tile.estimate(square, complement(pixels.nearer_second, square))
    second = try tile.estimate(square, pixels.nearer_second)
  }

  none
}

fn fit_sides(tile: Tile, square: Square, edge: Edge) -> Patch? {
  proved require square.size > 1, edge.is_for(square)
  claim if result is some(patch) { tile.is_kept_by(patch, square) }
  claim if result is none {
    (near_side, far_side) = edge.sides(square)
    tile.fit_plane(square, near_side) is none or tile.fit_plane(square, far_side) is none
  }

  (before, beyond) = edge.sides(square)
  :two(edge, try tile.fit_plane(square, before), try tile.fit_plane(square, beyond))
}

// Least squares can tilt a plane out of the tolerance where the guess that led to it was within.
fn fit_guesses(
  tile: Tile,
  square: Square,
  first: Estimate,
  second: Estimate,
  between: Edge?,
) -> Patch? {
  proved require square.size > 1, if between is some(edge) { edge.is_for(square) }
  claim if result is some(patch) { tile.is_kept_by(patch, square) }
  claim if result is none {
    every pixels: Preferences {
      if between == Edge.between(pixels.needs_first, pixels.needs_second, square) {
        not are_enough(tile, square, first, second, pixels)
      }
    }
  }

  edge = between else return :one(try fit_either(tile, square, first, second, tile.measured))
  (before, beyond) = edge.sides(square)
  :two(
    edge,
    try fit_either(tile, square, first, second, before),
    try fit_either(tile, square, first, second, beyond),
  )
}

fn fit_either(
  tile: Tile,
  square: Square,
  first: Estimate,
  second: Estimate,
  region: Mask,
) -> Plane? {
  tile.fit_near(first, square, region) else tile.fit_near(second, square, region)
}

fn complement(pixels: Mask, square: Square) -> Mask {
  var others = [u64(0); tile_size]
  for y in square.y..square.y + square.size { others[y] = ~pixels[y] }
  others
}
