# depthplanes
Stores depth pictures as flat patches that are split along straight edges, so that a mover can measure a sofa or a doorway from a tiny file. The demo's noisy 640 by 480 room goes from 614,400 bytes to 4,202.

Each 64 by 64 tile is covered by one sloping plane, or by two with an edge between them. If neither is within the tolerance, it's split in four, and so on. Missing pixels are stored exactly and apart from the planes, so a hole never splits a wall.

## Using it
Add this folder to your project with `stet add DIR movers/depthplanes`.

```stet
import movers/depthplanes { Camera, Picture, Scan, Tolerance }

fn main() {
  // Depths are in millimeters, row by row, and 0 means no reading. This is a wall 2 m away.
  picture = Picture.new(640, 480, List.filled(640 * 480, u16(2000)))
  camera = Camera { focal_x: 500.0, focal_y: 500.0, center_x: 319.5, center_y: 239.5 }
  file = depthplanes.pack(picture, Tolerance.standard(), camera)

  scan = Scan.open(file)
  if scan.depth_at(10, 20) is some(depth) { Console.print("{depth} mm away") }  // 2000 mm away
  Console.print("{scan.measure((220, 240), (420, 240))}")  // 800 ± 33 mm
}
```

| Call | What it does |
|-|-|
| `pack(picture, tolerance, camera)` | Returns the file's bytes. The last two can be left out, but measuring needs the camera. |
| `Scan.open(bytes)` | Checks the checksum and reads the index, or fails with `Damaged`. It decodes no tile. |
| `scan.depth_at(x, y)` | Returns one depth, or none for a missing pixel. It reads only that pixel's tile. |
| `scan.measure(from, to)` | Returns the distance in the room between two pixels, with a margin for what packing may have changed. The sensor's own error, and picking a pixel beside the edge, come on top of that. |
| `scan.unpack()` | Returns the whole picture. If a stranger sent the file, look at `width()` and `height()` first, since a blank picture of 8 GB packs to under 2 MB. |
| `scan.outlines()` | Lists the squares, and whether each has one plane or two. |

At m meters, a `Tolerance` allows `base + per_meter * m + per_square_meter * m * m` millimeters. The standard one is 4, 2 and 2, which is 8 mm at one meter and 28 mm at three. Set it to at least four times your sensor's standard deviation, or the file fills up with noise. `Tolerance.exact()` loses nothing.

demo/main.stet scans a made-up living room and measures its sofa and doorway. Build and run it with `stet build demo/main.stet -o tmp/demo && tmp/demo`. The format is described at the top of src/container.stet.

## Speed
These are from bench/main.stet, for 640 by 480 on one core of a Xeon server. No real sensor's pictures have been tried, and their ragged edges will take more room than the demo's.

| Picture | Bytes | Pack | Unpack | One depth |
|-|-:|-:|-:|-:|
| The room | 4,186 | 6 ms | 0.2 ms | 0.5 µs |
| The room, with half the tolerance | 28,688 | 38 ms | 1.1 ms | 5 µs |
| The room, exactly | 412,954 | 120 ms | 7 ms | 35 µs |
| Pure noise | 597,454 | 200 ms | 8 ms | 40 µs |

## How sure each promise is
**Checked on every call.** Every measured pixel comes back within the tolerance for its distance, missing pixels stay missing, and no measured pixel goes missing. `pack` unpacks its own bytes and compares them with the picture, and would panic rather than return a file that breaks this. It's proved that the comparison is exactly this rule, and that `pack` can't skip it. That `pack` never does panic is only tested.

**Proved.**
- A square is split only after the search for one plane and the search for two have both found nothing. That they find the fits that they should, and judge them rightly, is only tested.
- No bytes can make `open`, `unpack` or `outlines` panic, short of running out of memory. The same holds for `depth_at` and `measure`, apart from one assertion that the walk of a tile reaches every measured pixel, which is only tested. So is the fact that these calls end.
- The allowed error never shrinks with distance.
- `Tolerance.margin` is at least the distance from a stored depth to any measured one that it could stand for.

**Only tested.**
- `depth_at` agrees with `unpack`, and `unpack` with a slow reader that was written from the format's description.
- A measured length is within its margin of the same length in the original picture.
- Two surfaces with a straight step or corner between them aren't split, at any angle.
- A file with a flipped bit or a missing end is refused.
