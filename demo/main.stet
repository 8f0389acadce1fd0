// Packs a scan of a living room, measures the sofa and the doorway from the packed bytes, and says
// whether one goes through the other. Last, it blanks a safe that the crew isn't to see.

import depthplanes { Range, Scan, Tolerance, Verdict }
import ./room { Point, Sensor }

const sensor = Sensor { width: 640, height: 480 }

// The two points stand for a finger on the screen, so they're on solid things and not in the air.
data Thing { name: Text, real_length: F64, from: Point, to: Point }

const things = [
  Thing {
    name: "the sofa's width",
    real_length: 2000.0,
    from: [-1495.0, 2200.0, 2850.0],
    to: [495.0, 2200.0, 2850.0],
  },
  Thing {
    name: "the doorway's width",
    real_length: 820.0,
    from: [892.0, 1200.0, 3800.0],
    to: [1728.0, 1200.0, 3800.0],
  },
  Thing {
    name: "the doorway's height",
    real_length: 2030.0,
    from: [892.0, 470.0, 3800.0],
    to: [892.0, 2500.0, 3800.0],
  },
]

// Each pair is a rough one, some centimeters from the edges that it's meant for.
data Taps { from: Point, to: Point }

const beside_the_doorway = Taps { from: [780.0, 1200.0, 3800.0], to: [1850.0, 1210.0, 3800.0] }
const above_and_below_it = Taps { from: [1000.0, 330.0, 3800.0], to: [1000.0, 2500.0, 3780.0] }
const along_the_sofa = Taps { from: [-1420.0, 2200.0, 2850.0], to: [430.0, 2210.0, 2850.0] }

fn opening_between(scan: Scan, taps: Taps) -> Range {
  scan.measure_opening(sensor.pixel_of(taps.from), sensor.pixel_of(taps.to))
}

fn thing_under(scan: Scan, taps: Taps) -> Range {
  scan.measure_thing(sensor.pixel_of(taps.from), sensor.pixel_of(taps.to))
}

// The sofa's depth and height come from its maker, who gives them to within 5 mm.
data Plan { name: Text, depth: F64, height: F64, spare: Int = 0 }

const plans = [
  Plan { name: "the sofa as it is", depth: 900.0, height: 770.0 },
  Plan { name: "with its back taken off", depth: 900.0, height: 550.0 },
  Plan { name: "in 100 mm of padding", depth: 900.0, height: 770.0, spare: 100 },
]

fn verdict_on(plan: Plan, length: Range, width: Range, height: Range) -> Verdict {
  depthplanes.judge([length, about(plan.depth), about(plan.height)], width, height, plan.spare)
}

fn about(size: F64) -> Range { Range.new(size - 5.0, size + 5.0) }

// The safe is on the shelf. The rectangle leaves some room around it, so that no edge of it shows.
const around_the_safe = Taps { from: [-970.0, 380.0, 3600.0], to: [-490.0, 790.0, 3600.0] }
const on_the_safe: Point = [-750.0, 570.0, 3600.0]

fn without_the_safe(scan: Scan) -> List<u8> {
  scan.blank(sensor.pixel_of(around_the_safe.from), sensor.pixel_of(around_the_safe.to))
}

fn reading_at(scan: Scan, pixel: (Int, Int)) -> Text {
  match scan.depth_at(pixel.0, pixel.1) {
    some(depth) => "is {depth} mm away"
    none => "has no reading"
  }
}

fn main() {
  // The surveyor packs the picture. These bytes are the whole file.
  picture = sensor.capture()
  file = depthplanes.pack(picture, Tolerance.standard(), sensor.camera())
  Console.print(
    "{(2 * picture.depths.size).with_commas()} bytes of depths became {file.size.with_commas()}"
  )

  // The mover opens it, and asks about a few pixels without unpacking the rest.
  scan = Scan.open(file)
  Console.print("the middle of the picture {reading_at(scan, (320, 240))}")

  for thing in things {
    length = scan.measure(sensor.pixel_of(thing.from), sensor.pixel_of(thing.to))
    Console.print("{thing.name} measures {length}, and is really {thing.real_length}")
  }

  // With rough taps, the package finds the edges itself.
  width = opening_between(scan, beside_the_doorway)
  height = opening_between(scan, above_and_below_it)
  length = thing_under(scan, along_the_sofa)
  Console.print("from rough taps, the doorway is {width} wide and {height} high")
  Console.print("the sofa is {length} long")

  for plan in plans {
    Console.print("{plan.name}: {verdict_on(plan, length, width, height)}")
  }

  // The office has only the file, and makes another one for the crew.
  for_the_crew = Scan.open(without_the_safe(scan))
  safe = sensor.pixel_of(on_the_safe)
  Console.print("the safe {reading_at(scan, safe)}")
  Console.print("once it's blanked, it {reading_at(for_the_crew, safe)}")
  Console.print("{scan.outlines().size} squares became {for_the_crew.outlines().size}")
  Console.print("the doorway is still {opening_between(for_the_crew, beside_the_doorway)} wide")
}
