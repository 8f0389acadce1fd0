// A packed picture that's open for reading.

part blank, proofs/blank, proofs/scan

import ./bits { Reader }
import ./camera { Camera, Length, Reading, is_narrow, length_between }
import ./canvas { Canvas }
import ./container { Container, Header, TileBytes, is_sealed, tiles_along }
import ./damaged { Damaged }
import ./divide { Division, can_cover, is_covered, is_kept_by_all }
import ./frame { Frame, Point, Spot, are_sane, could_be, frames_are_sane, is_sane_ray }
import ./holes
import ./ladder { Ladder }
import ./opening
import ./patches { Patch, PatchReader, tile_depth }
import ./picture { Picture, Side, is_kept }
import ./range { Range }
import ./rectangle { Rectangle, is_between }
import ./square { Mask, Place, Square, has_its_turns, is_in, tile_area, tile_size, top_left, turn }
import ./thing
import ./tile { Tile }
import ./tolerance { Tolerance }
import ./track { Pixel, Track, is_inside }

pub type Scan { file: Container, ladder: Ladder }
  claim @ladder == Ladder.new(@file.header.tolerance)

// The depth that the file gives a pixel, which is 0 if it has no reading, and none if its tile
// breaks the format before then. No other tile's bytes come into it.
pub spec fn stored_depth(file: Container, x: Int, y: Int) -> u16? {
  opaque
  Header { width, height, tolerance, .. } = file.header
  if not (0 <= x < width and 0 <= y < height) { return none }
  (column, row) = (x % tile_size, y % tile_size)
  inside = top_left(min(width - (x - column), tile_size), min(height - (y - row), tile_size))
  tile = file.tiles[y / tile_size * tiles_along(width) + x / tile_size]
  tile_depth(tile, Ladder.new(tolerance), inside, column, row)
}

// This isn't a method, which would make Container part of the package's interface.
pub spec fn contents_of(scan: Scan) -> Container { scan.file }

pub spec fn Scan.stored(self, x: Int, y: Int) -> u16? { stored_depth(@file, x, y) }

// A pixel that was asked for isn't in the picture.
pub data Outside { x: Int, y: Int }

Outside is Shown {
  fn text(self) -> Text { "the pixel ({@x}, {@y}) is outside the picture" }
}

pub type Unmeasurable = no_camera | no_reading(Int, Int)

Unmeasurable is Shown {
  fn text(self) -> Text {
    match self {
      :no_camera => "the scan was packed without its camera, so it can't give lengths"
      :no_reading(x, y) => "the pixel ({x}, {y}) has no reading"
    }
  }
}

// Why two taps that have readings still can't be measured from.
pub type BadTaps = one_pixel | short_reach(Int)

BadTaps is Shown {
  fn text(self) -> Text {
    match self {
      :one_pixel => "the two taps are on one pixel"
      :short_reach(reach) => "the reach has to be at least 1 mm, and is {reach}"
    }
  }
}

// The picture has more pixels than `unpack` was allowed to build. The file may be sound.
pub data TooLarge { width: Int, height: Int, limit: Int }

TooLarge is Shown {
  fn text(self) -> Text {
    "a picture of {@width} by {@height} is over the limit of {@limit} pixels for unpacking"
  }
}

// The file has more squares than `outlines` was allowed to list. It may be sound.
pub data TooManySquares { limit: Int }

TooManySquares is Shown {
  fn text(self) -> Text {
    "the file is over the limit of {@limit} squares for listing outlines"
  }
}

// A square that has a reading and wasn't split. It may reach past the picture's border.
pub data Outline { x: Int, y: Int, size: Int, plane_count: Int }

// Checks the file's checksum and reads its index. It doesn't decode any tile.
pub fn Scan.open(bytes: [u8]) -> Scan fails Damaged {
  claim never panics
  claim terminates
  claim if succeeds { is_sealed(bytes) }
  claim every held: Container {
    if held.is_held_by(bytes) { succeeds and identical(contents_of(result), held) }
  }

  file = Container.read(bytes)
  Scan { ladder: Ladder.new(file.header.tolerance), file }
}

pub fn Scan.width(self) -> Side { @file.header.width }
pub fn Scan.height(self) -> Side { @file.header.height }
pub fn Scan.tolerance(self) -> Tolerance { @file.header.tolerance }
pub fn Scan.camera(self) -> Camera? { @file.header.camera }

// No reading of the picture that was packed was further than this.
fn Scan.limit(self) -> u16 { @file.header.furthest else 65_535 }

// Returns a pixel's depth in millimeters, or none if it has no reading. It reads one tile, as far
// as the pixel's patch, and works out no other pixel.
pub fn Scan.depth_at(self, x: Int, y: Int) -> u16? fails Damaged | Outside {
  claim never panics
  claim terminates
  claim if succeeds { result != some(0) }
  claim (fails Outside) == not (0 <= x < @width() and 0 <= y < @height())
  claim @stored(x, y) == if succeeds { some(result else 0) } else { none }

  if not (0 <= x < @width() and 0 <= y < @height()) { fail Outside { x, y } }
  (column, row) = (x % tile_size, y % tile_size)
  var (measured, patches) = @open_tile(x - column, y - row)
  if (measured[row] >> column) & 1 == 0 { return none }
  while patches.next(@ladder, measured) is some((square, patch)) {
    invariant patches.passed() <= turn(column, row)
    invariant patches.depth(@ladder, measured, column, row) == @stored(x, y)
    decreases tile_area - patches.passed()

    proof has_its_turns(square)
    if square.has(column, row) { return patch.depth_at(column, row) }
  }

  panic("the patches cover every measured pixel")
}

// Returns the straight distance in the room between what two pixels show. Each is given as (x, y).
pub fn Scan.measure(self, from: (Int, Int), to: (Int, Int)) -> Length
    fails Damaged | Outside | Unmeasurable {
  claim never panics
  claim terminates
  claim succeeds == (@camera() is not none and @has_reading(from) and @has_reading(to))

  // The margin covers every pair of measured depths that the two stored ones could stand for. One
  // pixel had just one depth.
  claim every first: u16, second: u16 {
    if succeeds
        and @could_have_been(from, first)
        and @could_have_been(to, second)
        and (from != to or first == second) {
      @camera() is some(lens) and result.covers(lens, from, first, to, second)
    }
  }

  // It's no wider than the two leeways can make the error, and one pixel has no error.
  claim if succeeds {
    @camera() is some(lens) and is_narrow(result, lens, @reading_at(from), @reading_at(to))
  }

  claim if succeeds and from == to { result.millimeters == 0.0 and result.margin == 0.0 }

  camera = @camera() else fail Unmeasurable.no_camera
  length_between(camera, @reading(from.0, from.1), @reading(to.0, to.1))
}

pub spec fn Scan.has_reading(self, pixel: (Int, Int)) -> Bool {
  @stored(pixel.0, pixel.1) is some(depth) and depth != 0
}

pub spec fn Scan.could_have_been(self, pixel: (Int, Int), measured: u16) -> Bool {
  @stored(pixel.0, pixel.1) is some(depth)
    and is_kept(measured, depth, @tolerance())
    and measured <= @limit()
}

// A pixel's stored depth, with the leeway that the file's tolerance gives it.
spec fn Scan.reading_at(self, pixel: (Int, Int)) -> Reading {
  depth = @stored(pixel.0, pixel.1) else 0
  Reading { x: pixel.0, y: pixel.1, depth, leeway: @tolerance().margin(depth, @limit()) }
}

fn Scan.reading(self, x: Int, y: Int) -> Reading {
  claim succeeds == @has_reading((x, y))
  claim if succeeds { result == @reading_at((x, y)) }
  claim every measured: u16 {
    if succeeds and @could_have_been((x, y), measured) { result.could_be(measured) }
  }

  depth = @depth_at(x, y) else fail Unmeasurable.no_reading(x, y)
  @with_leeway(x, y, depth)
}

fn Scan.with_leeway(self, x: Int, y: Int, depth: u16) -> Reading {
  Reading { x, y, depth, leeway: @tolerance().margin(depth, @limit()) }
}

const default_reach = 150

// Returns the size of the gap between two taps, which are on either side of it. A reading is part
// of an edge if it's within `reach` millimeters of the line through what the taps show.
pub fn Scan.measure_opening(
  self,
  from: (Int, Int),
  to: (Int, Int),
  reach: Int = default_reach,
) -> Range fails Damaged | Outside | Unmeasurable | BadTaps {
  claim never panics
  claim terminates

  // No pixel off the track can make it fail.
  claim succeeds == (@accepts(from, to, reach) and @can_read(Track.through(from, to).between()))
  claim every original: Picture {
    if succeeds and @could_be_of(original) {
      @camera() is some(lens)
        and contains_opening(result, original, lens, Track.through(from, to), reach)
    }
  }

  (track, frame) = @survey(from, to, reach)
  opening.measure(frame, @spots(frame, track.between()), reach)
}

// Returns the size of a thing, along the line through two taps that are on one face of it, near its
// ends. It's followed outward from each tap while its readings are within `reach` millimeters of
// that line. The least goes no further than the first missing pixel, where the thing may have
// ended. There's no most if an end is hidden, or beyond the picture.
pub fn Scan.measure_thing(
  self,
  from: (Int, Int),
  to: (Int, Int),
  reach: Int = default_reach,
) -> Range fails Damaged | Outside | Unmeasurable | BadTaps {
  claim never panics
  claim terminates

  // No pixel off the track can make it fail, and nor can one between the taps.
  claim succeeds
    == (@accepts(from, to, reach)
      and @can_read(Track.through(from, to).reversed().onward(@width(), @height()))
      and @can_read(Track.through(from, to).onward(@width(), @height())))

  claim every original: Picture {
    if succeeds and @could_be_of(original) {
      @camera() is some(lens)
        and contains_thing(result, original, lens, Track.through(from, to), reach)
    }
  }

  (track, frame) = @survey(from, to, reach)
  first = @spots(frame, track.reversed().onward(@width(), @height()))
  second = @spots(frame, track.onward(@width(), @height()))
  thing.measure(frame, first, second, reach)
}

pub spec fn Scan.accepts(self, from: Pixel, to: Pixel, reach: Int) -> Bool {
  @camera() is not none and @has_reading(from) and @has_reading(to) and from != to and reach >= 1
}

pub spec fn Scan.can_read(self, pixels: [Pixel]) -> Bool {
  every pixel in pixels { @stored(pixel.0, pixel.1) is not none }
}

// Whether the file could have been packed from this picture.
pub spec fn Scan.could_be_of(self, original: Picture) -> Bool {
  original.width == @width() and original.height == @height() and every pixel: Pixel {
    if is_inside(pixel, @width(), @height()) {
      @could_have_been(pixel, original.depth_or_zero(pixel.0, pixel.1))
    }
  }
}

// Whether a range contains the one that the original's own depths give. These two say nothing if
// the track goes beyond 89.9 degrees from the axis.
pub spec fn contains_opening(
  range: Range,
  original: Picture,
  lens: Camera,
  track: Track,
  reach: Int,
) -> Bool {
  (frame, pixels) = (Frame.new(lens, track), track.between())
  not sees_all(lens, pixels)
    or opening.is_contained(points_of(original, frame, pixels), frame, reach, range)
}

pub spec fn contains_thing(
  range: Range,
  original: Picture,
  lens: Camera,
  track: Track,
  reach: Int,
) -> Bool {
  (frame, width, height) = (Frame.new(lens, track), original.width, original.height)
  if not (is_inside(track.from, width, height) and is_inside(track.to, width, height)) {
    return false
  }

  (first, second) = (track.reversed().onward(width, height), track.onward(width, height))
  not (sees_all(lens, first) and sees_all(lens, second))
    or thing.is_contained(
      points_of(original, frame, first),
      points_of(original, frame, second),
      frame,
      reach,
      range,
    )
}

spec fn sees_all(lens: Camera, pixels: [Pixel]) -> Bool {
  every pixel in pixels { lens.sees(pixel) }
}

// The original's readings at these pixels, without the missing ones.
spec fn points_of(original: Picture, frame: Frame, pixels: [Pixel]) -> [Point] {
  pixel = pixels.last() else return []
  depth = original.depth_or_zero(pixel.0, pixel.1)
  before = points_of(original, frame, pixels[..pixels.size - 1])
  if depth == 0 { return before }
  before + [Point { ray: frame.ray(pixel), depth, is_past_a_hole: before.size < pixels.size - 1 }]
}

// Checks a call's taps and reach.
fn Scan.survey(self, from: Pixel, to: Pixel, reach: Int) -> (Track, Frame) {
  claim succeeds == @accepts(from, to, reach)
  claim if succeeds { result.0 == Track.through(from, to) }
  claim if succeeds {
    @camera() is some(lens) and identical(result.1, Frame.new(lens, result.0))
  }

  claim every pixel: Pixel {
    if succeeds
        and @camera() is some(lens)
        and lens.sees(from)
        and lens.sees(to)
        and lens.sees(pixel) {
      result.1.is_sane() and is_sane_ray(result.1.ray(pixel))
    }
  } by {
    if @camera() is some(lens) { frames_are_sane(lens, result.0, pixel) }
  }

  camera = @camera() else fail Unmeasurable.no_camera
  _ = @reading(from.0, from.1)
  _ = @reading(to.0, to.1)
  if from == to { fail BadTaps.one_pixel }
  if reach < 1 { fail BadTaps.short_reach(reach) }
  track = Track.through(from, to)
  (track, Frame.new(camera, track))
}

// Returns a spot for each of these pixels that has a reading.
fn Scan.spots(self, frame: Frame, pixels: [Pixel]) -> List<Spot> {
  claim succeeds == @can_read(pixels)
  claim if succeeds and pixels.size >= 1 and @has_reading(pixels[0]) { result.size >= 1 }
  claim if succeeds
      and pixels.size >= 2
      and @has_reading(pixels[0])
      and @has_reading(pixels[pixels.size - 1]) {
    result.size >= 2
  }

  claim if succeeds and every pixel in pixels { is_sane_ray(frame.ray(pixel)) } { are_sane(result) }
  claim every original: Picture {
    if succeeds and @could_be_of(original) { could_be(result, points_of(original, frame, pixels)) }
  }

  var spots = List<Spot>()
  for i, (x, y) in pixels {
    invariant @can_read(pixels[..i])
    invariant if i >= 1 and @has_reading(pixels[0]) { spots.size >= 1 }
    invariant if i >= 2 and @has_reading(pixels[0]) and @has_reading(pixels[i - 1]) {
      spots.size >= 2
    }

    invariant if every pixel in pixels { is_sane_ray(frame.ray(pixel)) } { are_sane(spots) }
    invariant every original: Picture {
      if @could_be_of(original) { could_be(spots, points_of(original, frame, pixels[..i])) }
    }

    depth = @depth_at(x, y) else continue
    spots.push(Spot { ..frame.spot(@with_leeway(x, y, depth)), is_past_a_hole: spots.size < i })
  }

  spots
}

// Lists the squares that the picture was divided into, tile by tile. A square takes 32 bytes here
// and can take under 2 bits in the file, so a file with more than `limit` of them is refused.
pub fn Scan.outlines(self, limit: Int = 3_000_000) -> List<Outline> fails Damaged | TooManySquares {
  claim never panics
  claim terminates

  // Whatever the file says, no more squares are held than the limit, even for a moment.
  claim before add_outline(listed, _) { listed.size < limit }
  claim if succeeds { result.size <= limit }

  if limit < 0 { fail TooManySquares { limit } }
  var outlines = List<Outline>()
  for top in 0..@height() by tile_size {
    for left in 0..@width() by tile_size {
      var (measured, patches) = @open_tile(left, top)
      while patches.next(@ladder, measured) is some((square, patch)) {
        decreases tile_area - patches.passed()

        if outlines.size >= limit { fail TooManySquares { limit } }
        (x, y) = (left + square.x, top + square.y)
        outline = Outline { x, y, size: square.size, plane_count: patch.plane_count() }
        add_outline(edit outlines, outline)
      }
    }
  }

  outlines
}

// This is all the memory that `outlines` takes. It has a name so that a claim can limit it.
fn add_outline(edit outlines: List<Outline>, outline: Outline) { outlines.push(outline) }

// Decodes every pixel. A blank picture takes 2 bytes a pixel here and almost nothing in the file,
// so one of more than `limit` pixels is refused.
pub fn Scan.unpack(self, limit: Int = 50_000_000) -> Picture fails Damaged | TooLarge {
  claim never panics
  claim terminates

  // Whatever the file says, no room is made for more pixels than the limit, even for a moment.
  claim before blank_depths(count) { count <= limit }
  claim (fails TooLarge) == (@width() * @height() > limit)

  claim if succeeds { result.width == @width() and result.height == @height() }
  claim if succeeds {
    every x in 0..@width(), y in 0..@height() { @stored(x, y) == result.depth_or_zero(x, y) }
  }

  claim if fails Damaged(_) {
    any x in 0..@width(), y in 0..@height() { @stored(x, y) is none }
  }

  (width, height) = (@width(), @height())
  if width * height > limit { fail TooLarge { width, height, limit } }
  var depths = blank_depths(width * height), canvas = Canvas.new()
  for top in 0..height by tile_size {
    invariant depths.size == width * height and @is_unpacked(depths, 0, top, 0)

    for left in 0..width by tile_size {
      // The tiles to the left and above are done.
      invariant @is_unpacked(depths, left, top, 0)

      measured = @paint_tile(left, top, edit canvas)
      for y in 0..min(height - top, tile_size) {
        @copy_row(canvas, measured, left, top, y, edit depths)
      }
    }
  }

  Picture.of(width, height, depths)
}

// This is all the memory that `unpack` takes. It has a name so that a claim can limit it.
fn blank_depths(count: Size) -> List<u16> { List.filled(count, u16(0)) }

// Unless the caller raises the limit, no file unpacks to more than 50,000,000 pixels.
pub proof fn unpack_is_limited(scan: Scan) {
  claim if scan.unpack() returns whole { whole.depths.size <= 50_000_000 }
}

// Where the whole picture can be unpacked, asking for any one pixel gives the same depth.
pub proof fn depth_at_agrees_with_unpack(scan: Scan, limit: Int, x: Int, y: Int) {
  require 0 <= x < scan.width(), 0 <= y < scan.height()
  claim if scan.unpack(limit) returns whole {
    depth = whole.depths[y * whole.width + x]
    scan.depth_at(x, y) == if depth == 0 { none } else { some(depth) }
  }
}

// Returns the pixels of the tile that have readings, which are then right on the canvas.
fn Scan.paint_tile(self, left: Size, top: Size, edit canvas: Canvas) -> Mask fails Damaged {
  require left < @width(), top < @height()
  proved require left % tile_size == 0, top % tile_size == 0
  claim never panics
  claim terminates
  claim if succeeds { @is_painted(canvas, result, left, top) }
  claim if succeeds {
    every x: Place, y: Place {
      if is_in(result, x, y) { left + x < @width() and top + y < @height() }
    }
  }

  claim fails == @is_broken(left, top)

  var (measured, patches) = @open_tile(left, top)
  spec first = patches
  while patches.next(@ladder, measured) is some((square, patch)) {
    invariant every x: Place, y: Place {
      if is_in(measured, x, y) {
        first.depth(@ladder, measured, x, y)
          == if turn(x, y) < patches.passed() {
            some(canvas.rows[y][x])
          } else {
            patches.depth(@ladder, measured, x, y)
          }
      }
    }

    decreases tile_area - patches.passed()

    proof has_its_turns(square)
    canvas.paint(square, patch)
  }

  measured
}

inline fn Scan.copy_row(
  self,
  canvas: Canvas,
  measured: Mask,
  left: Size,
  top: Size,
  y: Place,
  edit depths: [u16],
) {
  require left < @width(), top + y < @height(), depths.size == @width() * @height()
  proved require @is_painted(canvas, measured, left, top), @is_unpacked(depths, left, top, y)
  claim @is_unpacked(depths, left, top, y + 1)

  start = (top + y) * @width() + left
  end = start + min(@width() - left, tile_size)
  canvas.copy_row(y, measured[y], edit depths[start..end])
}

// Reads the holes of the tile whose top left pixel is (left, top), and stops before its patches.
fn Scan.open_tile(self, left: Size, top: Size) -> (Mask, PatchReader) fails Damaged {
  require left < @width(), top < @height()
  proved require left % tile_size == 0, top % tile_size == 0
  claim if succeeds { result.1.passed() == 0 }
  claim if succeeds {
    every x: Place, y: Place {
      if is_in(result.0, x, y) { left + x < @width() and top + y < @height() }
    }
  }

  claim every x: Place, y: Place {
    if left + x < @width() and top + y < @height() {
      @stored(left + x, top + y)
        == if succeeds {
          if is_in(result.0, x, y) { result.1.depth(@ladder, result.0, x, y) } else { some(0) }
        } else {
          none
        }
    }
  }

  var input = Reader.new(@file.tiles[top / tile_size * tiles_along(@width()) + left / tile_size])
  measured = holes.read(@inside(left, top), edit input)
  (measured, PatchReader.new(input))
}

// Returns the pixels that the picture covers, in the tile whose top left pixel is (left, top).
inline fn Scan.inside(self, left: Size, top: Size) -> Mask {
  require left < @width(), top < @height()

  top_left(min(@width() - left, tile_size), min(@height() - top, tile_size))
}
