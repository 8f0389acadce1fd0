// Stores depth pictures as flat patches that are split along straight edges.
//
// `pack` turns a Picture into the bytes of a file, and `Scan.open` reads them. The format is
// described at the top of src/container.stet, and in the files that it names.

pub module

part src/proofs/pack

import ./src/camera
import ./src/container { Container, Header, TileBytes, tiles_along }
import ./src/damaged
import ./src/divide
import ./src/ladder { Ladder }
import ./src/patches { tile_depth }
import ./src/picture
import ./src/pixel { Pixel, is_inside }
import ./src/range
import ./src/rectangle { is_between }
import ./src/scan
import ./src/square { Place, tile_size, top_left }
import ./src/tile { Tile }
import ./src/tolerance
import ./src/track { Track }
import ./src/verdict

pub type Picture = picture.Picture
pub type Side = picture.Side
pub type WrongSize = picture.WrongSize
pub type Tolerance = tolerance.Tolerance
pub type Camera = camera.Camera
pub type BadCalibration = camera.BadCalibration
pub type Length = camera.Length
pub type Scan = scan.Scan
pub type Outline = scan.Outline
pub type Outside = scan.Outside
pub type TooLarge = scan.TooLarge
pub type TooManySquares = scan.TooManySquares
pub type Unmeasurable = scan.Unmeasurable
pub type BadTaps = scan.BadTaps
pub type Damaged = damaged.Damaged
pub type Range = range.Range
pub type BadRange = range.BadRange
pub type Verdict = verdict.Verdict
pub type NegativeSpare = verdict.NegativeSpare

// Returns the bytes of a file that holds the picture to within the tolerance. The file can only
// give lengths if it has the camera that took the picture.
pub fn pack(
  original: Picture,
  allowed: Tolerance = Tolerance.standard(),
  taken_by: Camera? = none,
) -> List<u8> {
  claim original.is_kept_by(Scan.open(result).unpack(original.depths.size), allowed)
  claim Scan.open(result).tolerance() == allowed and identical(Scan.open(result).camera(), taken_by)
  claim has_none_beyond(original, scan.contents_of(Scan.open(result)).header.furthest)

  // The only recursion is `divide`, which is at most seven calls deep.
  claim never panics except ["deep recursion"]
  claim terminates

  file = pack_unchecked(original, allowed, taken_by)

  // The original is likely to be thrown away, so the promise is checked on the very bytes.
  // This is proved never to fail, and is kept in case of a fault in the machine.
  stored = Scan.open(file).unpack(original.depths.size) catch _ {
    panic("a packed picture can be read")
  }

  if not original.is_kept_by(stored, allowed) { panic("a packed picture is within the tolerance") }
  file
}

// Says whether a thing with these three sides goes straight through an opening, with `spare`
// millimeters left over in both width and height. The sides may be in any order.
pub fn judge(sides: [Range; 3], width: Range, height: Range, spare: Int = 0) -> Verdict
    fails NegativeSpare {
  verdict.judge(sides, width, height, spare)
}

// Every picture comes back within the tolerance, with any limit that admits it.
pub proof fn pictures_survive_packing(
  original: Picture,
  allowed: Tolerance,
  taken_by: Camera?,
  limit: Int,
) {
  spec opened = Scan.open(pack(original, allowed, taken_by))

  require limit >= original.width * original.height

  claim original.is_kept_by(opened.unpack(limit), allowed)

  higher_limit_gives_the_same(opened, original.depths.size, limit)
}

// Any two pixels with readings can be measured, and the same length in the original picture is
// within the margin.
pub proof fn lengths_survive_packing(
  original: Picture,
  allowed: Tolerance,
  lens: Camera,
  from: Pixel,
  to: Pixel,
) {
  spec opened = Scan.open(pack(original, allowed, lens))
  spec (first, second) =
    (original.depth_or_zero(from.0, from.1), original.depth_or_zero(to.0, to.1))

  require first != 0, second != 0

  claim opened.measure(from, to).covers(lens, from, first, to, second)

  // Each end's measured depth is one that its stored depth could stand for.
  one_pixel_is_kept(original, opened, from)
  one_pixel_is_kept(original, opened, to)
}

// An opening or a thing can be measured from any two pixels with readings, and its range contains
// the one that the original picture gives.
pub proof fn ranges_survive_packing(
  original: Picture,
  allowed: Tolerance,
  lens: Camera,
  from: Pixel,
  to: Pixel,
  reach: Int,
) {
  spec opened = Scan.open(pack(original, allowed, lens))

  require original.depth_or_zero(from.0, from.1) != 0, original.depth_or_zero(to.0, to.1) != 0
  require from != to, 1 <= reach <= Int.max_value()

  claim scan.contains_opening(
    opened.measure_opening(from, to, reach),
    original,
    lens,
    Track.through(from, to),
    reach,
  )
  claim scan.contains_thing(
    opened.measure_thing(from, to, reach),
    original,
    lens,
    Track.through(from, to),
    reach,
  )

  one_pixel_is_kept(original, opened, from)
  one_pixel_is_kept(original, opened, to)
  track_can_be_read(original, opened, Track.through(from, to))
}

// What `pack` returns could be of its picture, which is all that `measure`, `measure_opening` and
// `measure_thing` need to be right about that picture.
pub proof fn packing_is_faithful(original: Picture, allowed: Tolerance, taken_by: Camera?) {
  claim Scan.open(pack(original, allowed, taken_by)).could_be_of(original)
}

// Blanking such a file works, and adds no error. The new file could be of the same picture without
// the rectangle's readings, so this goes on holding however often it's blanked.
pub proof fn blanking_is_faithful(
  opened: Scan,
  original: Picture,
  from: Pixel,
  to: Pixel,
  rest: Picture,
) {
  spec (width, height) = (original.width, original.height)

  require opened.could_be_of(original), is_inside(from, width, height), is_inside(to, width, height)
  require rest.width == width, rest.height == height
  require every x in 0..width, y in 0..height {
    rest.depth_or_zero(x, y)
      == if is_between(from, to, x, y) { 0 } else { original.depth_or_zero(x, y) }
  }

  claim Scan.open(opened.blank(from, to)).could_be_of(rest)
}

fn pack_unchecked(original: Picture, allowed: Tolerance, taken_by: Camera?) -> List<u8> {
  // The file opens, unpacks and keeps the promise, so the check in `pack` never fails.
  claim original.is_kept_by(Scan.open(result).unpack(original.depths.size), allowed)
  claim Scan.open(result).tolerance() == allowed and identical(Scan.open(result).camera(), taken_by)
  claim has_none_beyond(original, scan.contents_of(Scan.open(result)).header.furthest)

  var tile = Tile.new(allowed), tiles = List<TileBytes>()
  spec across = tiles_along(original.width)
  for top in 0..original.height by tile_size {
    invariant tiles.size == top / tile_size * across and keeps_tiles(tiles, original, allowed)

    for left in 0..original.width by tile_size {
      invariant tiles.size == top / tile_size * across + left / tile_size
        and keeps_tiles(tiles, original, allowed)

      tile.load(original, left, top)
      bytes: TileBytes = divide.pack_tile(tile)
      proof one_more_tile(tiles, bytes, original, allowed, left, top)
      tiles.push(bytes)
    }
  }

  header = Header {
    width: original.width,
    height: original.height,
    tolerance: allowed,
    camera: taken_by,
    furthest: furthest_to_record(original, allowed),
  }

  contents = Container { header, tiles }
  file = contents.write()
  proof reads_back(file, contents, original)
  file
}

// A leeway has to allow for any reading that a stored depth could stand for, and under a steep
// tolerance that includes one at 65 m. Recording the furthest reading rules those out. The first
// version can't read such a file, so it's left out unless that could more than double a leeway.
fn furthest_to_record(original: Picture, allowed: Tolerance) -> u16? {
  claim has_none_beyond(original, result)

  furthest = try original.depths.max()
  if allowed.needs_limit(furthest) { furthest } else { none }
}
