// Times packing and reading, on a room and on the worst input, which is pure noise.

import depthplanes { Picture, Scan, Tolerance }
import random
import extra/timing
import /demo/room { Sensor }

const sensor = Sensor { width: 640, height: 480 }

data Case { name: Text, picture: Picture, tolerance: Tolerance, file: List<u8> }

fn Case.new(name: Str, picture: Picture, tolerance: Tolerance) -> Case {
  Case { name, picture, tolerance, file: depthplanes.pack(picture, tolerance) }
}

fn main() {
  var rng = random.new(1)
  room = sensor.capture()
  noise = Picture.new(640, 480, List.filled_by(640 * 480, _ => u16(rng.below(8000))))
  cases = [
    Case("room", room, Tolerance.standard()),
    Case("room, tight", room, Tolerance { base: 2, per_meter: 1, per_square_meter: 1 }),
    Case("room, exact", room, Tolerance.exact()),
    Case("noise", noise, Tolerance.standard()),
  ]

  pixels = timing.inputs(List.filled_by(1000, _ => (rng.below(640), rng.below(480))))
  for case in cases {
    scan = Scan.open(case.file)
    report = timing.run(timing.Options { rounds: 20 }, (edit bench) => {
      bench.time(
        "pack",
        timing.inputs([case.picture]),
        picture => depthplanes.pack(picture, case.tolerance),
      )
      bench.time("open", timing.inputs([case.file]), file => Scan.open(file).width())
      bench.time("unpack", timing.inputs([scan]), opened => opened.unpack())
      bench.time("one depth", pixels, ((x, y)) => scan.depth_at(x, y))
    })

    Console.print("{case.name}: {case.file.size.with_commas()} bytes\n{report.text()}")
  }
}
