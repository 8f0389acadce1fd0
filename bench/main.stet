// Times packing and reading, on a room and on the worst input, which is pure noise.

import depthplanes { Picture, Scan, Tolerance }
import random
import extra/timing
import /demo/room { Point, Sensor }

const sensor = Sensor { width: 640, height: 480 }

data Case { name: Text, picture: Picture, tolerance: Tolerance, file: List<u8> }

fn Case.new(name: Str, picture: Picture, tolerance: Tolerance) -> Case {
  Case { name, picture, tolerance, file: depthplanes.pack(picture, tolerance) }
}

fn taps_at(from: Point, to: Point) -> ((Int, Int), (Int, Int)) {
  (sensor.pixel_of(from), sensor.pixel_of(to))
}

fn main() {
  var rng = random.new(1)
  room = sensor.capture()
  noise = Picture.new(640, 480, List.filled_by(640 * 480, _ => u16(rng.below(8000))))
  cases = [
    Case("room", room, Tolerance.standard()),
    Case("room, tight", room, Tolerance { base: 2, per_meter: 1, per_square_meter: 1 }),
    Case("room, exact", room, Tolerance.exact()),
    Case("noise", noise, Tolerance.standard()),
  ]

  pixels = timing.inputs(List.filled_by(1000, _ => (rng.below(640), rng.below(480))))
  doorway = timing.inputs([taps_at([780.0, 1200.0, 3800.0], [1850.0, 1210.0, 3800.0])])
  sofa = timing.inputs([taps_at([-1420.0, 2200.0, 2850.0], [430.0, 2210.0, 2850.0])])
  person = timing.inputs([((290, 90), (349, 409))])
  for case in cases {
    scan = Scan.open(case.file)
    with_camera = Scan.open(depthplanes.pack(case.picture, case.tolerance, sensor.camera()))
    report = timing.run(timing.Options { rounds: 20 }, (edit bench) => {
      bench.time(
        "pack",
        timing.inputs([case.picture]),
        picture => depthplanes.pack(picture, case.tolerance),
      )
      bench.time("open", timing.inputs([case.file]), file => Scan.open(file).width())
      bench.time("unpack", timing.inputs([scan]), opened => opened.unpack())
      bench.time("one depth", pixels, ((x, y)) => scan.depth_at(x, y))
      bench.time("opening", doorway, ((from, to)) => with_camera.measure_opening(from, to))
      bench.time("thing", sofa, ((from, to)) => with_camera.measure_thing(from, to))
      bench.time("blank", person, ((from, to)) => scan.blank(from, to))
    })

    Console.print("{case.name}: {case.file.size.with_commas()} bytes\n{report.text()}")
  }
}
