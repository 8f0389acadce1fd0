// Why a frame's numbers are far from overflowing, for pixels within 89.9 degrees of the axis.

part of frame

spec fn is_within(v: Vec3<F64>, limit: F64) -> Bool {
  -limit <= v.x <= limit and -limit <= v.y <= limit and -limit <= v.z <= limit
}

pub proof fn frames_are_sane(camera: Camera, track: Track, pixel: Pixel) {
  spec frame = Frame.new(camera, track)

  require camera.sees(track.from), camera.sees(track.to), camera.sees(pixel)

  claim frame.is_sane() and is_sane_ray(frame.ray(pixel))

  (first, step) = (ray_of(camera, track.from), step_of(camera, track))
  step_is_sane(track.from.0, track.to.0, camera.center_x, camera.focal_x)
  step_is_sane(track.from.1, track.to.1, camera.center_y, camera.focal_y)
  size = max(step.x.abs(), step.y.abs())
  heading_is_sane(step, size)
  normal_is_sane(first, step / size)
  unit_is_sane(first)
  unit_is_sane(first.cross(step / size))
  slopes_are_sane(first, step / size, first.cross(step / size).length(), size)
  ray_is_sane(ray_of(camera, pixel), frame.axes[0], frame.axes[2])
}

spec fn is_long(v: Vec3<F64>) -> Bool { v.x.abs() >= 0.5 or v.y.abs() >= 0.5 or v.z == 1.0 }

proof fn step_is_sane(from: Int, to: Int, center: F32, focal: F32) {
  spec step = F64(to - from) / F64(focal)

  require 0 <= from <= 65_535, 0 <= to <= 65_535, focal > 0.0, focal.is_finite(), center.is_finite()
  require ((F64(from) - F64(center)) / F64(focal)).abs() <= 1000.0
  require ((F64(to) - F64(center)) / F64(focal)).abs() <= 1000.0

  claim -1e9 <= step <= 1e9
  claim from == to or step.abs() >= 1e-39

  prove 1e-46 <= F64(focal) <= 1e39
  prove -1e39 <= F64(center) <= 1e39
  if from != to {
    prove (F64(from) - F64(center)).abs() >= 0.4 or (F64(to) - F64(center)).abs() >= 0.4
    prove F64(focal) >= 1e-4
    prove F64(focal) <= 4e38
  }
}

proof fn heading_is_sane(step: Vec3<F64>, size: F64) {
  require 1e-39 <= size <= 1e9, step.x.abs() <= size, step.y.abs() <= size, step.z == 0.0
  require step.x.abs() == size or step.y.abs() == size
  claim is_within(step / size, 2.0) and (step / size).z == 0.0
  claim (step / size).x.abs() >= 0.6 or (step / size).y.abs() >= 0.6
}

proof fn normal_is_sane(first: Vec3<F64>, heading: Vec3<F64>) {
  require is_within(first, 1000.0), first.z == 1.0, is_within(heading, 2.0), heading.z == 0.0
  require heading.x.abs() >= 0.6 or heading.y.abs() >= 0.6
  claim is_within(first.cross(heading), 5000.0) and is_long(first.cross(heading))
}

proof fn unit_is_sane(v: Vec3<F64>) {
  require is_within(v, 5000.0), is_long(v)
  claim 0.4 <= v.length() <= 10_000.0 and is_within(v / v.length(), 13_000.0)
}

proof fn slopes_are_sane(first: Vec3<F64>, heading: Vec3<F64>, area: F64, size: F64) {
  require is_within(first, 1000.0), is_within(heading, 2.0)
  require 0.4 <= area <= 10_000.0, 1e-39 <= size <= 1e9
  claim -1e50 <= first.dot(heading) / area <= 1e50
  claim 0.0 <= first.dot(first) / area / size <= 1e50
}

proof fn ray_is_sane(ray: Vec3<F64>, x: Vec3<F64>, z: Vec3<F64>) {
  require is_within(ray, 1000.0), is_within(x, 13_000.0), is_within(z, 13_000.0)
  claim is_sane_ray(Vec3 { x: ray.dot(x), y: ray.dot(z.cross(x)), z: ray.dot(z) })
}
