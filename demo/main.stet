// Packs a scan of a living room, and measures the sofa and the doorway from the packed bytes.

import depthplanes { Scan, Tolerance }
import ./room { Point, Sensor }

const sensor = Sensor { width: 640, height: 480 }

// The two points stand for a finger on the screen, so they're on solid things and not in the air.
data Thing { name: Text, real_length: F64, from: Point, to: Point }

const things = [
  Thing {
    name: "the sofa's width",
    real_length: 2000.0,
    from: [-1495.0, 2200.0, 2850.0],
    to: [495.0, 2200.0, 2850.0],
  },
  Thing {
    name: "the doorway's width",
    real_length: 820.0,
    from: [892.0, 1200.0, 3800.0],
    to: [1728.0, 1200.0, 3800.0],
  },
  Thing {
    name: "the doorway's height",
    real_length: 2030.0,
    from: [892.0, 470.0, 3800.0],
    to: [892.0, 2500.0, 3800.0],
  },
]

fn main() {
  // The surveyor packs the picture. These bytes are the whole file.
  picture = sensor.capture()
  file = depthplanes.pack(picture, Tolerance.standard(), sensor.camera())
  Console.print(
    "{(2 * picture.depths.size).with_commas()} bytes of depths became {file.size.with_commas()}"
  )

  // The mover opens it, and asks about a few pixels without unpacking the rest.
  scan = Scan.open(file)
  match scan.depth_at(320, 240) {
    some(depth) => Console.print("the middle of the picture is {depth} mm away")
    none => Console.print("the middle of the picture has no reading")
  }

  for thing in things {
    length = scan.measure(sensor.pixel_of(thing.from), sensor.pixel_of(thing.to))
    Console.print("{thing.name} measures {length}, and is really {thing.real_length}")
  }
}
