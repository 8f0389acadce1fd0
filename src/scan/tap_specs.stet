// The terms in which taps.stet claims when a call succeeds, and what its range contains. They work
// from the original picture, and are kept apart from the code that they check.

part of scan

pub spec fn Scan.accepts(self, from: Pixel, to: Pixel, reach: Int) -> Bool {
  @camera() is not none and @has_reading(from) and @has_reading(to) and from != to and reach >= 1
}

pub spec fn Scan.can_read(self, pixels: [Pixel]) -> Bool {
  every pixel in pixels { @stored(pixel.0, pixel.1) is not none }
}

spec fn Scan.stores(self, depths: [u16], pixels: [Pixel]) -> Bool {
  depths.size == pixels.size and every i, pixel in pixels { @stored(pixel.0, pixel.1) == depths[i] }
}

// Whether the file could have been packed from this picture.
pub spec fn Scan.could_be_of(self, original: Picture) -> Bool {
  original.width == @width() and original.height == @height() and every pixel: Pixel {
    if is_inside(pixel, @width(), @height()) {
      @could_have_been(pixel, original.depth_or_zero(pixel.0, pixel.1))
    }
  }
}

// Whether a range contains the one that the original's own depths give. These two say nothing if
// the track goes beyond 89.9 degrees from the axis.
pub spec fn contains_opening(
  range: Range,
  original: Picture,
  lens: Camera,
  track: Track,
  reach: Int,
) -> Bool {
  (frame, pixels) = (Frame.new(lens, track), track.between())
  not sees_all(lens, pixels)
    or opening.is_contained(points_of(original, frame, pixels), frame, reach, range)
}

pub spec fn contains_thing(
  range: Range,
  original: Picture,
  lens: Camera,
  track: Track,
  reach: Int,
) -> Bool {
  (frame, width, height) = (Frame.new(lens, track), original.width, original.height)
  if not (is_inside(track.from, width, height) and is_inside(track.to, width, height)) {
    return false
  }

  (first, second) = (track.reversed().onward(width, height), track.onward(width, height))
  not (sees_all(lens, first) and sees_all(lens, second))
    or thing.is_contained(
      run_of(original, frame, first),
      run_of(original, frame, second),
      frame,
      reach,
      range,
    )
}

spec fn sees_all(lens: Camera, pixels: [Pixel]) -> Bool {
  every pixel in pixels { lens.sees(pixel) }
}

// The original's readings at these pixels, without the missing ones.
spec fn points_of(original: Picture, frame: Frame, pixels: [Pixel]) -> [Point] {
  pixel = pixels.last() else return []
  depth = original.depth_or_zero(pixel.0, pixel.1)
  before = points_of(original, frame, pixels[..pixels.size - 1])
  if depth == 0 { return before }
  before + [Point { ray: frame.ray(pixel), depth }]
}

// The same, with how many of them come before the first missing pixel.
spec fn run_of(original: Picture, frame: Frame, pixels: [Pixel]) -> OriginalRun {
  first_missing = pixels.find_where(((x, y)) => original.depth_or_zero(x, y) == 0)
  OriginalRun {
    points: points_of(original, frame, pixels),
    unbroken_count: first_missing else pixels.size,
  }
}
