// A made-up depth camera in a made-up living room, so that the demo needs no sensor.
//
// Lengths are in millimeters. In the room, x goes right, y down from the ceiling, and z forward.

import depthplanes { Camera, Picture }
import random

pub type Point = [F64; 3]

fn point_of(coordinate: fn(Int) -> F64) -> Point { [coordinate(0), coordinate(1), coordinate(2)] }

data Block { low: Point, high: Point }

// The sofa is 2,000 wide, and the doorway is 820 by 2,030.
const blocks = [
  Block { low: [-3000.0, 2500.0, -1000.0], high: [3000.0, 2600.0, 7000.0] },  // Floor
  Block { low: [-3000.0, -100.0, -1000.0], high: [3000.0, 0.0, 7000.0] },     // Ceiling
  Block { low: [-2100.0, 0.0, -1000.0], high: [-2000.0, 2500.0, 7000.0] },    // Left wall
  Block { low: [2500.0, 0.0, -1000.0], high: [2600.0, 2500.0, 7000.0] },      // Right wall
  Block { low: [-2000.0, 0.0, 3800.0], high: [900.0, 2500.0, 3920.0] },       // Far wall
  Block { low: [1720.0, 0.0, 3800.0], high: [2500.0, 2500.0, 3920.0] },
  Block { low: [900.0, 0.0, 3800.0], high: [1720.0, 470.0, 3920.0] },
  Block { low: [-2000.0, 0.0, 5400.0], high: [2500.0, 2500.0, 5500.0] },    // Hallway
  Block { low: [-1500.0, 2050.0, 2850.0], high: [500.0, 2420.0, 3750.0] },  // Sofa
  Block { low: [-1500.0, 1650.0, 3500.0], high: [500.0, 2050.0, 3750.0] },
  Block { low: [-1500.0, 1870.0, 2850.0], high: [-1300.0, 2050.0, 3500.0] },
  Block { low: [300.0, 1870.0, 2850.0], high: [500.0, 2050.0, 3500.0] },
  Block { low: [-1200.0, 700.0, 3550.0], high: [100.0, 740.0, 3800.0] },  // Shelf
  Block { low: [-900.0, 450.0, 3600.0], high: [-600.0, 700.0, 3800.0] },
  Block { low: [1000.0, 1950.0, 1900.0], high: [1500.0, 2500.0, 2300.0] },  // Packing case
]

const eye: Point = [0.0, 1150.0, 0.0]

// The projector is to the right of the lens, and what it can't light has no reading.
const projector: Point = [60.0, 1150.0, 0.0]

pub data Sensor { width: Int, height: Int }

pub fn Sensor.camera(self) -> Camera {
  focal = 0.8 * F32(@width)
  (center_x, center_y) = (F32(@width - 1) / 2.0, F32(@height - 1) / 2.0)
  Camera { focal_x: focal, focal_y: focal, center_x, center_y }
}

// The noise has a standard deviation of 1 mm, plus 0.5 mm times the square of the distance in
// meters. One pixel in a thousand drops out.
pub fn Sensor.capture(self) -> Picture {
  camera = @camera()
  var rng = random.new(1), depths = List<u16>()
  for y in 0..@height {
    for x in 0..@width {
      across = (F64(x) - F64(camera.center_x)) / F64(camera.focal_x)
      down = (F64(y) - F64(camera.center_y)) / F64(camera.focal_y)
      ray = point_of(i => across * view[0][i] + down * view[1][i] + view[2][i])
      depth = first_hit(eye, ray)
      beam = point_of(i => eye[i] + depth * ray[i] - projector[i])
      is_seen = first_hit(projector, beam) > 0.999 and not rng.chance(0.001)
      noisy = depth + rng.normal() * (1.0 + 0.5e-6 * depth * depth)
      depths.push(if is_seen { u16(noisy.round().to_int_clamped(1, 65_535)) } else { 0 })
    }
  }

  Picture.new(@width, @height, depths)
}

// Returns the pixel that shows a point of the room, as a surveyor would pick it on a screen.
pub fn Sensor.pixel_of(self, point: Point) -> (Int, Int) {
  camera = @camera()
  [across, down, depth] = point_of(axis => [0, 1, 2].sum(i => view[axis][i] * (point[i] - eye[i])))
  x = F64(camera.center_x) + F64(camera.focal_x) * across / depth
  y = F64(camera.center_y) + F64(camera.focal_y) * down / depth
  (x.round().to_int_clamped(), y.round().to_int_clamped())
}

// The camera's right, down and forward. It's held by hand, so it's turned, tipped and not level.
const view = [held([1.0, 0.0, 0.0]), held([0.0, 1.0, 0.0]), held([0.0, 0.0, 1.0])]

fn held(axis: Point) -> Point {
  turned(turned(turned(axis, 0, 1, 0.04), 2, 1, 0.14), 2, 0, 0.06)
}

fn turned(point: Point, from: Int, toward: Int, radians: F64) -> Point {
  var moved = point
  moved[from] = point[from] * radians.cos() - point[toward] * radians.sin()
  moved[toward] = point[from] * radians.sin() + point[toward] * radians.cos()
  moved
}

// Returns how many times `ray` fits between the start and the first block in its way.
fn first_hit(start: Point, ray: Point) -> F64 {
  var nearest = F64.infinity()
  for block in blocks {
    var enters = 0.0, leaves = nearest
    for i in 0..3 {
      (low, high) = ((block.low[i] - start[i]) / ray[i], (block.high[i] - start[i]) / ray[i])
      enters = max(enters, min(low, high))
      leaves = min(leaves, max(low, high))
    }

    if enters < leaves { nearest = enters }
  }

  nearest
}
