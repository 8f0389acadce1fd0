// Turns pixels and their depths into lengths in the room.

part proofs/camera

import vectors { Vec3 }
import ./pixel { Pixel }

// A pinhole camera, as its calibration gives it. All four are in pixels.
pub data Camera { focal_x: F32, focal_y: F32, center_x: F32, center_y: F32 }
  where is_calibration(focal_x, focal_y, center_x, center_y)

// Names a number that no camera could have.
pub type BadCalibration = focal_x | focal_y | center_x | center_y

BadCalibration is Shown {
  fn text(self) -> Text {
    match self {
      :focal_x | :focal_y => "the camera's {@name} has to be positive and finite"
      :center_x | :center_y => "the camera's {@name} has to be finite"
    }
  }
}

// Fails where building the record would panic, and names the first wrong number.
pub fn Camera.new(focal_x: F32, focal_y: F32, center_x: F32, center_y: F32) -> Camera
    fails BadCalibration {
  spec are_focals_right = is_focal_length(focal_x) and is_focal_length(focal_y)

  claim never panics
  claim succeeds == is_calibration(focal_x, focal_y, center_x, center_y)
  claim if succeeds {
    identical(result, Camera { focal_x, focal_y, center_x, center_y })
  }

  // A failure names the first wrong number.
  claim (fails :focal_x) == not is_focal_length(focal_x)
  claim (fails :focal_y) == (is_focal_length(focal_x) and not is_focal_length(focal_y))
  claim (fails :center_x) == (are_focals_right and not center_x.is_finite())

  if not (focal_x > 0.0 and focal_x.is_finite()) { fail :focal_x }
  if not (focal_y > 0.0 and focal_y.is_finite()) { fail :focal_y }
  if not center_x.is_finite() { fail :center_x }
  if not center_y.is_finite() { fail :center_y }
  Camera { focal_x, focal_y, center_x, center_y }
}

// Whether a camera could have these numbers.
pub fn is_calibration(focal_x: F32, focal_y: F32, center_x: F32, center_y: F32) -> Bool {
  is_focal_length(focal_x)
    and is_focal_length(focal_y)
    and center_x.is_finite()
    and center_y.is_finite()
}

fn is_focal_length(focal: F32) -> Bool { focal > 0.0 and focal.is_finite() }

// Both are in millimeters. The same length in the picture that was packed is within the margin.
pub data Length { millimeters: F64, margin: F64 }

Length is Shown {
  // The margin is widened by what rounding the length loses.
  fn text(self) -> Text {
    rounded = @millimeters.round()
    "{rounded.to_fixed(0)} ± {(@margin + (rounded - @millimeters).abs()).ceil().to_fixed(0)} mm"
  }
}

// A pixel, its depth along the camera's axis, and how far off that depth may be.
pub data Reading { pixel: Pixel, depth: u16, leeway: u16 }

pub fn length_between(camera: Camera, from: Reading, to: Reading) -> Length {
  // Whatever depths the two leeways allow, the length between them is within the result's margin.
  // If both ends are the same reading, they had the same depth.
  claim every first: u16, second: u16 {
    if from.could_be(first) and to.could_be(second) and (from != to or first == second) {
      result.covers(camera, from.pixel, first, to.pixel, second)
    }
  } by {
    (start, end) = (ray_through(camera, from.pixel), ray_through(camera, to.pixel))
    if is_in_view(start) and is_in_view(end) {
      if from == to {
        no_distance(start, first)
      } else {
        within_margin(start, end, from, to, first, second)
      }
    }
  }

  // The margin is no wider than what some move within the two leeways does to the length.
  claim is_narrow(result, camera, from, to) by {
    (start, end) = (ray_through(camera, from.pixel), ray_through(camera, to.pixel))
    if is_in_view(start) and is_in_view(end) { reaches_a_limit(result, camera, from, to) }
  }

  claim if from == to { result.millimeters == 0.0 and result.margin == 0.0 }

  if from == to { return Length { millimeters: 0.0, margin: 0.0 } }
  (start, end) = (ray_of(camera, from.pixel), ray_of(camera, to.pixel))
  millimeters = span(start, from.depth, end, to.depth)

  // A length is a convex function of its two depths. So it grows most with each end at one limit of
  // its leeway, and no move shortens it by more than the opposite move lengthens it.
  margin = max(
    max(
      (span(start, from.nearest(), end, to.nearest()) - millimeters).abs(),
      (span(start, from.nearest(), end, to.furthest()) - millimeters).abs(),
    ),
    max(
      (span(start, from.furthest(), end, to.nearest()) - millimeters).abs(),
      (span(start, from.furthest(), end, to.furthest()) - millimeters).abs(),
    ),
  )

  prove identical(margin, worst_change(start, end, from, to))
  Length { millimeters, margin }
}

// These may be outside the range of readings. Cutting one short would make the margin too narrow,
// since it also stands for the opposite move.
pub fn Reading.nearest(self) -> Int { Int(@depth) - @leeway }
pub fn Reading.furthest(self) -> Int { Int(@depth) + @leeway }

pub spec fn Reading.could_be(self, depth: Int) -> Bool { (Int(@depth) - depth).abs() <= @leeway }

// Whether the distance between two pixels at these depths is within the margin, plus a thousandth
// of a millimeter for the rounding of floats. It says nothing if a ray is out of view.
pub spec fn Length.covers(
  self,
  camera: Camera,
  from: Pixel,
  first: u16,
  to: Pixel,
  second: u16,
) -> Bool {
  opaque
  (start, end) = (ray_through(camera, from), ray_through(camera, to))
  if not (is_in_view(start) and is_in_view(end)) { return true }
  (@millimeters - distance(start, first, end, second)).abs() <= @margin + 0.001
}

// Whether moving each end along its ray, by no more than its leeway, can change the length by the
// whole margin, give or take a hundredth of a millimeter. It says nothing if a ray is out of view.
pub spec fn is_narrow(length: Length, camera: Camera, from: Reading, to: Reading) -> Bool {
  opaque
  (start, end) = (ray_through(camera, from.pixel), ray_through(camera, to.pixel))
  if not (is_in_view(start) and is_in_view(end)) { return true }
  any first: Int, second: Int {
    from.could_be(first)
      and to.could_be(second)
      and length.margin <= change(start, end, from, to, first, second) + 0.01
  }
}

// How much the length between two readings changes if they move to these depths.
spec fn change(start: Ray, end: Ray, from: Reading, to: Reading, first: Int, second: Int) -> F64 {
  (distance(start, first, end, second) - distance(start, from.depth, end, to.depth)).abs()
}

// This is kept apart from `ray_of`, so that a slip there can't change the claims too.
spec fn ray_through(camera: Camera, pixel: Pixel) -> Ray {
  Vec3 {
    x: (F64(pixel.0) - F64(camera.center_x)) / F64(camera.focal_x),
    y: (F64(pixel.1) - F64(camera.center_y)) / F64(camera.focal_y),
    z: 1.0,
  }
}

// That includes every ray within 89.9 degrees of the camera's axis.
spec fn is_in_view(ray: Ray) -> Bool { ray.x.abs() <= 1000.0 and ray.y.abs() <= 1000.0 }

pub spec fn Camera.sees(self, pixel: Pixel) -> Bool { is_in_view(ray_through(self, pixel)) }

spec fn distance(start: Ray, first: Int, end: Ray, second: Int) -> F64 {
  between(start, first, end, second).length()
}

// How far a pixel's ray goes along each of three axes for each millimeter of depth.
pub type Ray = Vec3<F64>

// Returns a pixel's ray along the camera's own axes, which go right, down and forward. This isn't a
// method, which would make it part of the package's interface.
pub fn ray_of(camera: Camera, pixel: Pixel) -> Ray {
  Vec3 {
    x: (F64(pixel.0) - F64(camera.center_x)) / F64(camera.focal_x),
    y: (F64(pixel.1) - F64(camera.center_y)) / F64(camera.focal_y),
    z: 1.0,
  }
}

// Returns the length between the points at these depths on two rays from `ray_of`.
fn span(start: Ray, first: Int, end: Ray, second: Int) -> F64 {
  claim identical(result, distance(start, first, end, second))

  across = end.x * F64(second) - start.x * F64(first)
  down = end.y * F64(second) - start.y * F64(first)
  deep = F64(second) - F64(first)
  (across * across + down * down + deep * deep).sqrt()
}
