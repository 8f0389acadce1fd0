# depthplanes
Stores depth pictures as flat patches that are split along straight edges, so that a mover can measure a sofa or a doorway from a tiny file. The demo's noisy 640 by 480 room goes from 614,400 bytes to 4,197.

Each 64 by 64 tile is covered by one sloping plane, or by two with an edge between them. If neither is within the tolerance, it's split in four, and so on. Missing pixels are stored exactly and apart from the planes, so a hole never splits a wall.

## Using it
Add this folder to your project with `stet add DIR movers/depthplanes`.

```stet
import movers/depthplanes { Camera, Picture, Scan, Tolerance }

fn main() {
  // Depths are in millimeters, row by row, and 0 means no reading. This is a wall 2 m away.
  picture = Picture.new(640, 480, List.filled(640 * 480, u16(2000)))
  camera = Camera.new(focal_x: 500.0, focal_y: 500.0, center_x: 319.5, center_y: 239.5)
  file = depthplanes.pack(picture, Tolerance.standard(), camera)

  scan = Scan.open(file)
  if scan.depth_at(10, 20) is some(depth) { Console.print("{depth} mm away") }  // 2000 mm away
  Console.print("{scan.measure((220, 240), (420, 240))}")  // 800 ± 7 mm
}
```

| Call | What it does |
|-|-|
| `Camera.new(focal_x, focal_y, center_x, center_y)` | Makes a camera, or fails with a `BadCalibration` that names the first wrong number. All four have to be finite, and the focal lengths positive. Writing the record, as in `Camera { … }`, works too, but panics on a wrong number. |
| `pack(picture, tolerance, camera)` | Returns the file's bytes. The last two can be left out, but measuring needs the camera. |
| `Scan.open(bytes)` | Checks the checksum and reads the index, or fails with `Damaged`. It decodes no tile. |
| `scan.depth_at(x, y)` | Returns one depth, or none for a missing pixel. It reads only that pixel's tile. |
| `scan.measure(from, to)` | Returns the distance in the room between two pixels, with a margin for what packing may have changed. The sensor's own error, and picking a pixel beside the edge, come on top of that. |
| `scan.unpack(limit)` | Returns the whole picture, at 2 bytes a pixel. One of more than `limit` pixels fails with `TooLarge`, which gives the width, the height and the limit. Left out, the limit is 50,000,000, since a blank picture of 8 GB packs to under 2 MB. No other call has a limit. |
| `scan.outlines()` | Lists the squares, and whether each has one plane or two. |

An end's *leeway* is the most that its stored depth can be off, which is 16 mm at 2 m with the standard tolerance. A length's margin is the most that it changes if each end moves along its own ray by up to its leeway. So a length across the view has a narrow margin, and one in depth or between neighboring pixels has about both leeways.

Picking a pixel that's one off costs 6 mm at 3 m, for each end, with the focal length of 500 above. That's the depth over the focal length, and it isn't in the margin. It's for a surface that faces the camera. One that slants away costs more, and a pixel that misses the object measures to whatever is behind it.

At m meters, a `Tolerance` allows `base + per_meter * m + per_square_meter * m * m` millimeters. The standard one is 4, 2 and 2, which is 8 mm at one meter and 28 mm at three. Set it to at least four times your sensor's standard deviation, or the file fills up with noise. `Tolerance.exact()` loses nothing, and its file can be larger than a very noisy picture.

If your sensor marks a bad reading as 65,535, change those to 0 first. With a `per_square_meter` of 15 or more, one such reading gives the room's lengths margins of over 100 m.

demo/main.stet scans a made-up living room and measures its sofa and doorway. Build and run it with `stet build demo/main.stet -o tmp/demo && tmp/demo`. The format is described at the top of src/container.stet.

## Speed
These are from bench/main.stet, for 640 by 480 on one core of a Xeon server. No real sensor's pictures have been tried, and their ragged edges will take more room than the demo's.

| Picture | Bytes | Pack | Unpack | One depth |
|-|-:|-:|-:|-:|
| The room | 4,181 | 7 ms | 0.2 ms | 0.5 µs |
| The room, with half the tolerance | 25,050 | 45 ms | 1.1 ms | 5 µs |
| The room, exactly | 412,954 | 110 ms | 7 ms | 35 µs |
| Pure noise | 597,464 | 230 ms | 8 ms | 40 µs |

## How sure each promise is
The proofs cover every picture, tolerance and file. They don't cover running out of memory or stack, and they take the claims of Stet's own libraries as given.

**Proved.**
- Whatever `pack` returns opens, unpacks with any limit that admits its size, and has the tolerance and the camera that were given. Every measured pixel comes back within the tolerance for its distance, missing pixels stay missing, and no measured pixel goes missing.
- `pack` ends and never panics. Its one recursion is seven calls deep, and that the stack has room for those is only tested.
- A square is split only after the searches for one plane and for two have both found nothing.
  - A plane is judged to fit exactly when each of its pixels is within the tolerance. If the plane that the sums give still fits after it's rounded to the format, it's used.
  - Two planes are tried in a square of any size that has a flat or a blank quarter, from its nearest and furthest depths and from each flat quarter. An edge that's tried is given up only if one of its sides gets no plane.
  - If the search sees that a guessed plane misses no pixel, or that two do with an edge that it finds, and they still fit after rounding, the square isn't split.
  - Choosing what to try is only tested (see below).
- If a file unpacks, even a stranger's, `depth_at` gives the same depth for every pixel. Its answer depends only on the header and that pixel's tile.
- If the file has a camera, any two pixels with readings can be measured, and the same length in the original picture is within the margin, plus 0.001 mm for the rounding of floats. That last part is proved for pixels within 89.9 degrees of the camera's axis.
- For the same pixels, the margin is no wider than some move within the two leeways changes the length, plus 0.01 mm. Any pixel with a reading is 0 ± 0 mm from itself.
- `unpack` fails with `TooLarge` just when the picture has more pixels than the limit, which is 50,000,000 unless another is given. Its list of depths is never larger than the limit, even in a call that then fails.
- No bytes can make `open`, `depth_at`, `measure`, `unpack` or `outlines` panic or run forever. `open` refuses a file whose signature or checksum is wrong.
- `Camera.new` never panics. It accepts just the numbers that a `Camera` can hold and keeps them as they are, or else names the first wrong one.
- The allowed error never shrinks with distance.

**Also checked on every call.** `pack` still unpacks its own bytes and compares them with the picture. That's proved never to fail, and is there in case of a fault in the machine.

**Only tested.**
- The search makes good choices. That covers the least-squares arithmetic, rounding a plane to the format, moving it nearer or further, guessing and refining two planes, seeing which pixels a guess misses, and finding an edge where there is one. A slip there would make files larger, and couldn't make a depth wrong. The tests have steps at any angle in squares of every size, corners in whole tiles, and the room's two smaller sizes above.
- The format is as it's described, and the first version's files still read the same. The proofs share the arithmetic of planes and edges with the code, so `unpack` is also compared with a slow reader that was written from the format's description, and on a saved file.
- In a file that this version packed, each end of a length adds to its margin at most twice the tolerance of the furthest reading that it could stand for, along its ray. The proof that a margin is narrow takes the leeways as `Tolerance.margin` gives them.
- A file that was packed exactly has margins of just 0.
- A margin also holds for pixels beyond 89.9 degrees, and when the length is rounded for printing.
- `outlines` lists the right squares.
- The checksum notices a flipped bit or a missing end.

The claims are at the top of each function, and `stet prove --list-claims` lists them. The longer lemmas are in src/proofs/.
