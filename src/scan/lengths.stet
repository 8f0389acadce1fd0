// Measures the length between two exact pixels.

part of scan

pub type Unmeasurable = no_camera | no_reading(Int, Int)

Unmeasurable is Shown {
  fn text(self) -> Text {
    match self {
      :no_camera => "the scan was packed without its camera, so it can't give lengths"
      :no_reading(x, y) => "the pixel ({x}, {y}) has no reading"
    }
  }
}

// Returns the straight distance in the room between what two pixels show. Each is given as (x, y).
pub fn Scan.measure(self, from: (Int, Int), to: (Int, Int)) -> Length
    fails Damaged | Outside | Unmeasurable {
  claim never panics
  claim terminates
  claim succeeds == (@camera() is not none and @has_reading(from) and @has_reading(to))

  // The margin covers every pair of measured depths that the two stored ones could stand for. One
  // pixel had just one depth.
  claim every first: u16, second: u16 {
    if succeeds
        and @could_have_been(from, first)
        and @could_have_been(to, second)
        and (from != to or first == second) {
      @camera() is some(lens) and result.covers(lens, from, first, to, second)
    }
  }

  // It's no wider than the two leeways can make the error, and one pixel has no error.
  claim if succeeds {
    @camera() is some(lens) and is_narrow(result, lens, @reading_at(from), @reading_at(to))
  }

  claim if succeeds and from == to { result.millimeters == 0.0 and result.margin == 0.0 }

  camera = @camera() else fail Unmeasurable.no_camera
  length_between(camera, @reading(from), @reading(to))
}

pub spec fn Scan.has_reading(self, pixel: Pixel) -> Bool {
  @stored(pixel.0, pixel.1) is some(depth) and depth != 0
}

pub spec fn Scan.could_have_been(self, pixel: Pixel, measured: u16) -> Bool {
  @stored(pixel.0, pixel.1) is some(depth)
    and is_kept(measured, depth, @tolerance())
    and measured <= @furthest_reading()
}

// A pixel's stored depth, with the leeway that the file's tolerance gives it.
spec fn Scan.reading_at(self, pixel: Pixel) -> Reading {
  depth = @stored(pixel.0, pixel.1) else 0
  Reading { pixel, depth, leeway: @tolerance().margin(depth, @furthest_reading()) }
}

fn Scan.reading(self, pixel: Pixel) -> Reading {
  claim succeeds == @has_reading(pixel)
  claim if succeeds { result == @reading_at(pixel) }
  claim every measured: u16 {
    if succeeds and @could_have_been(pixel, measured) { result.could_be(measured) }
  }

  (x, y) = pixel
  depth = @depth_at(x, y) else fail Unmeasurable.no_reading(x, y)
  @with_leeway(pixel, depth)
}

fn Scan.with_leeway(self, pixel: Pixel, depth: u16) -> Reading {
  Reading { pixel, depth, leeway: @tolerance().margin(depth, @furthest_reading()) }
}
