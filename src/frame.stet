// Axes that suit two taps. Whatever their depths, the tape is in the plane through their two rays.
//
// The x axis is the first tap's ray. The y axis is in that plane, toward the second tap, and the z
// axis is at right angles to the plane. The camera is at the origin.

part proofs/frame

import vectors { Vec3 }
import ./camera { Camera, Ray, Reading, ray_of }
import ./interval { Interval }
import ./pixel { Pixel }
import ./track { Track }

pub type Frame {
  camera: Camera,
  axes: [Vec3<F64>; 3],

  // The length of the first tap's ray.
  pub readonly stretch: F64,

  // The tape's x rises by `slope + slope_per_share * share` for each unit of y, where `share` is
  // how much of the second tap's depth is beyond the first's.
  pub readonly slope: F64,
  pub readonly slope_per_share: F64,
}

// Whether nothing that's worked out from these can overflow, which holds within 89.9 degrees.
pub spec fn Frame.is_sane(self) -> Bool {
  0.0 <= @stretch <= 1e12 and -1e50 <= @slope <= 1e50 and 0.0 <= @slope_per_share <= 1e50
}

pub spec fn is_sane_ray(ray: Ray) -> Bool {
  opaque
  is_within(ray, 2e12)
}

pub fn Frame.new(camera: Camera, track: Track) -> Frame {
  (first, step) = (ray_of(camera, track.from), step_of(camera, track))
  size = max(step.x.abs(), step.y.abs())
  heading = step / size
  normal = first.cross(heading)
  (stretch, area) = (first.length(), normal.length())
  (x, z) = (first / stretch, normal / area)
  Frame {
    camera,
    axes: [x, z.cross(x), z],
    stretch,
    slope: first.dot(heading) / area,
    slope_per_share: first.dot(first) / area / size,
  }
}

// The second tap's ray less the first's. Subtracting the two could give 0, with a long enough lens.
fn step_of(camera: Camera, track: Track) -> Vec3<F64> {
  Vec3 {
    x: F64(track.to.0 - track.from.0) / F64(camera.focal_x),
    y: F64(track.to.1 - track.from.1) / F64(camera.focal_y),
    z: 0.0,
  }
}

// Returns a pixel's ray along this frame's axes.
pub fn Frame.ray(self, pixel: Pixel) -> Ray {
  ray = ray_of(@camera, pixel)
  Vec3 { x: ray.dot(@axes[0]), y: ray.dot(@axes[1]), z: ray.dot(@axes[2]) }
}

// The depths that a reading could have had in the original picture.
pub data Depths { nearest: u16, furthest: u16 } where 1 <= nearest <= furthest

pub spec fn Depths.has(self, depth: u16) -> Bool { @nearest <= depth <= @furthest }

pub fn Depths.interval(self) -> Interval { Interval { low: F64(@nearest), high: F64(@furthest) } }

pub fn Depths.hull(self, other: Depths) -> Depths {
  Depths { nearest: min(@nearest, other.nearest), furthest: max(@furthest, other.furthest) }
}

pub fn Depths.spread(self) -> u16 { @furthest - @nearest }

pub fn Depths.near_half(self) -> Depths { Depths { ..self, furthest: @nearest + @spread() / 2 } }

pub fn Depths.far_half(self) -> Depths {
  require @nearest < @furthest

  Depths { ..self, nearest: @nearest + @spread() / 2 + 1 }
}

// The part of a ray where a reading could have been.
pub data Spot { ray: Ray, depths: Depths }

// A reading as it was in the original picture.
pub spec data Point { ray: Ray, depth: u16 }

pub spec fn Spot.has(self, point: Point) -> Bool {
  identical(@ray, point.ray) and @depths.has(point.depth)
}

// Whether the points could be the originals of the spots, one for one.
pub spec fn could_be(spots: [Spot], points: [Point]) -> Bool {
  spots.size == points.size and every i, spot in spots { spot.has(points[i]) }
}

pub spec fn are_sane(spots: [Spot]) -> Bool {
  every spot in spots { is_sane_ray(spot.ray) }
}

pub fn Frame.spot(self, reading: Reading) -> Spot {
  require reading.depth != 0
  claim identical(result.ray, @ray(reading.pixel))
  claim every depth: u16 {
    result.depths.has(depth) == (depth != 0 and reading.could_be(depth))
  }

  nearest = u16(max(reading.nearest(), 1))
  furthest = u16(min(reading.furthest(), 65_535))
  Spot { ray: @ray(reading.pixel), depths: Depths { nearest, furthest } }
}
