// Measures an opening or a thing from two rough taps. The terms that the claims use are in
// tap_specs.stet.

part of scan

// Why two taps that have readings still can't be measured from.
pub type BadTaps = one_pixel | short_reach(Int)

BadTaps is Shown {
  fn text(self) -> Text {
    match self {
      :one_pixel => "the two taps are on one pixel"
      :short_reach(reach) => "the reach has to be at least 1 mm, and is {reach}"
    }
  }
}

const default_reach = 150

// Returns the size of the gap between two taps, which are on either side of it. A reading is part
// of an edge if it's within `reach` millimeters of the line through what the taps show.
pub fn Scan.measure_opening(
  self,
  from: (Int, Int),
  to: (Int, Int),
  reach: Int = default_reach,
) -> Range fails Damaged | Outside | Unmeasurable | BadTaps {
  claim never panics
  claim terminates

  // No pixel off the track can make it fail.
  claim succeeds == (@accepts(from, to, reach) and @can_read(Track.through(from, to).between()))
  claim every original: Picture {
    if succeeds and @could_be_of(original) {
      @camera() is some(lens)
        and contains_opening(result, original, lens, Track.through(from, to), reach)
    }
  }

  (track, frame) = @survey(from, to, reach)
  pixels = track.between()
  opening.measure(frame, @spots(frame, pixels, @depths_at(pixels)), reach)
}

// Returns the size of a thing, along the line through two taps that are on one face of it, near its
// ends. It's followed outward from each tap while its readings are within `reach` millimeters of
// that line. The least goes no further than the first missing pixel, where the thing may have
// ended. There's no most if an end is hidden, or beyond the picture.
pub fn Scan.measure_thing(
  self,
  from: (Int, Int),
  to: (Int, Int),
  reach: Int = default_reach,
) -> Range fails Damaged | Outside | Unmeasurable | BadTaps {
  claim never panics
  claim terminates

  // No pixel off the track can make it fail, and nor can one between the taps.
  claim succeeds
    == (@accepts(from, to, reach)
      and @can_read(Track.through(from, to).reversed().onward(@width(), @height()))
      and @can_read(Track.through(from, to).onward(@width(), @height())))

  claim every original: Picture {
    if succeeds and @could_be_of(original) {
      @camera() is some(lens)
        and contains_thing(result, original, lens, Track.through(from, to), reach)
    }
  }

  (track, frame) = @survey(from, to, reach)
  first = @run(frame, track.reversed().onward(@width(), @height()))
  second = @run(frame, track.onward(@width(), @height()))
  thing.measure(frame, first, second, reach)
}

// Checks a call's taps and reach.
fn Scan.survey(self, from: Pixel, to: Pixel, reach: Int) -> (Track, Frame) {
  claim succeeds == @accepts(from, to, reach)
  claim if succeeds { result.0 == Track.through(from, to) }
  claim if succeeds {
    @camera() is some(lens) and identical(result.1, Frame.new(lens, result.0))
  }

  claim every pixel: Pixel {
    if succeeds
        and @camera() is some(lens)
        and lens.sees(from)
        and lens.sees(to)
        and lens.sees(pixel) {
      result.1.is_sane() and is_sane_ray(result.1.ray(pixel))
    }
  } by {
    if @camera() is some(lens) { frames_are_sane(lens, result.0, pixel) }
  }

  camera = @camera() else fail Unmeasurable.no_camera
  _ = @reading(from)
  _ = @reading(to)
  if from == to { fail BadTaps.one_pixel }
  if reach < 1 { fail BadTaps.short_reach(reach) }
  track = Track.through(from, to)
  (track, Frame.new(camera, track))
}

// The pixels go outward from a tap.
fn Scan.run(self, frame: Frame, pixels: [Pixel]) -> Run {
  proved require pixels.size >= 1, @has_reading(pixels[0])
  claim succeeds == @can_read(pixels)
  claim if succeeds and every pixel in pixels { is_sane_ray(frame.ray(pixel)) } {
    are_sane(result.spots)
  }

  claim every original: Picture {
    if succeeds and @could_be_of(original) { result.has(run_of(original, frame, pixels)) }
  }

  depths = @depths_at(pixels)
  Run { spots: @spots(frame, pixels, depths), unbroken_count: depths.find(0) else depths.size }
}

// Returns each pixel's depth, which is 0 if it has no reading.
fn Scan.depths_at(self, pixels: [Pixel]) -> List<u16> {
  claim succeeds == @can_read(pixels)
  claim if succeeds { @stores(result, pixels) }

  pixels.map(((x, y)) => @depth_at(x, y) else 0)
}

// Returns a spot for each of these pixels that has a reading.
fn Scan.spots(self, frame: Frame, pixels: [Pixel], depths: [u16]) -> List<Spot> {
  proved require @stores(depths, pixels)
  claim result.size >= (depths.find(0) else depths.size)
  claim if depths.size >= 2 and depths[0] != 0 and depths[depths.size - 1] != 0 { result.size >= 2 }
  claim if every pixel in pixels { is_sane_ray(frame.ray(pixel)) } { are_sane(result) }
  claim every original: Picture {
    if @could_be_of(original) { could_be(result, points_of(original, frame, pixels)) }
  }

  var spots = List<Spot>()
  for i, depth in depths {
    invariant spots.size >= min(i, depths.find(0) else depths.size)
    invariant if i >= 2 and depths[0] != 0 and depths[i - 1] != 0 { spots.size >= 2 }
    invariant if every pixel in pixels { is_sane_ray(frame.ray(pixel)) } { are_sane(spots) }
    invariant every original: Picture {
      if @could_be_of(original) { could_be(spots, points_of(original, frame, pixels[..i])) }
    }

    if depth != 0 { spots.push(frame.spot(@with_leeway(pixels[i], depth))) }
  }

  spots
}
