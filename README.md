# depthplanes
This package stores a room's depth picture in a tiny file, from which a mover can still measure a sofa and a doorway, and learn whether one goes through the other. The demo's noisy room of 640 by 480 pixels goes from 614,400 bytes to 4,197.

It divides the picture into *tiles* of 64 by 64 pixels, and covers each with one sloping plane, or with two that have a straight edge between them. If neither is close enough, it splits the square in four and tries again. Every reading comes back within a tolerance that you choose, and a pixel with no reading stays missing.

## Will the sofa go through the doorway?
Add this folder to your project with `stet add DIR movers/depthplanes`. Then save this program as src/main.stet, and start it with `stet run src/main.stet`.

```stet
import movers/depthplanes { Camera, Picture, Range, Scan, Tolerance }

// This stands in for a sensor. A depth is in millimeters, and 0 would mean no reading.
fn depth_at(x: Int, y: Int) -> u16 {
  if 30 <= x <= 425 and 290 <= y <= 439 { return 2400 }  // A sofa
  is_doorway = 460 <= x <= 584 and y >= 78
  wall = if is_doorway { 4700 } else { 3200 }
  floor = if y >= 240 { 960_000 / (2 * y - 479) } else { wall }
  u16(min(wall, floor))
}

fn main() {
  // The surveyor packs the picture, whose depths go row by row.
  picture = Picture.new(640, 480, List.filled_by(640 * 480, i => depth_at(i % 640, i / 640)))
  camera = Camera.new(focal_x: 500.0, focal_y: 500.0, center_x: 319.5, center_y: 239.5)
  file = depthplanes.pack(picture, Tolerance.standard(), camera)
  Console.print("The file has {file.size} bytes.")

  // The mover taps each side of the doorway, above and below it, and near each end of the sofa.
  scan = Scan.open(file)
  width = scan.measure_opening((440, 200), (600, 200))
  height = scan.measure_opening((520, 60), (520, 390))
  length = scan.measure_thing((50, 350), (400, 350))
  Console.print("The doorway is {width} wide and {height} high.")
  Console.print("The sofa is {length} long.")

  // The sofa's other two sides come from its maker.
  sides = [length, Range.new(880.0, 890.0), Range.new(715.0, 725.0)]
  Console.print("Verdict: {depthplanes.judge(sides, width, height, spare: 5)}")
}
```

It prints:

```text
The file has 905 bytes.
The doorway is 762 to 837 mm wide and 1951 to 2022 mm high.
The sofa is 1876 to 1926 mm long.
Verdict: passes
```

A *tap* is a pixel, given as (x, y), and it only has to be near an edge. The package stretches a *tape* in the room through what two taps show, and finds the edges along it. A reading is *solid* if it's within the *reach* of the tape, which is 150 mm unless you give another.

- **For an opening,** tap the wall or the frame on each side, straight across from each other. For a doorway's height, tap the wall above it and the floor at the threshold. The answer is the widest gap between the taps, so a post leaves the wider of its two sides.
- **For a thing,** tap one face of it near each end, such as the fronts of a sofa's arms. What's between the taps doesn't count. The thing is followed outward until a reading isn't solid.
- **Keep the taps well apart,** since close ones leave the tape's direction in doubt. They may be in either order.

Each answer is a `Range`, which has a `least` and a `most` in millimeters. It allows for packing, for the width of a pixel, and for edges that are hidden or have no readings, even on a wall that's seen at an angle. A thing has no most if it runs out of the picture, or if something in front may hide an end. It then prints as "at least 1881 mm".

A thing *passes* if two of its sides, each at its most plus the spare, are within the least width and height. It's *too large* if no two sides, each at its least plus the spare, are within the most width and height. Otherwise the verdict is *unsure*, and you should measure by hand.

For a longer example in a noisy room, run `stet build demo/main.stet -o tmp/demo && tmp/demo` in this folder.

### Limits
- The sensor's own error comes on top of a range.
- An obstacle in an opening counts as clear if it's hidden or has no readings, as a black post or one behind a person may.
- Glass isn't seen, so a glass door can measure as an opening.
- A closed door that's set back by less than the reach counts as solid.
- Slanted taps overstate a width. Taps that are 14 degrees off level add 23 mm to a doorway of 755, which could make a sofa seem to pass.
- A round thing can measure too small, since its sides curve out of reach. A drum of 900 mm measures about 860.
- One stray reading beyond a tap can end a thing there.
- Something solid that fills the gap between two things joins them.
- A thing ends where the readings come forward from it in steps of less than the reach, as the floor does at its foot. So a deep box that touches it can hide an end, and a sofa of 1905 mm can measure 1809 to 1815.
- A reach under twice the leeway (see below) may not find a flat wall solid, and then the range is wide.
- Tilting isn't tried, so a thing that's too large may still go through at an angle.

## Choosing a tolerance
At m meters, a `Tolerance` allows an error of `base + per_meter * m + per_square_meter * m * m` millimeters. The standard one is 4, 2 and 2, which is 8 mm at one meter and 28 mm at three. A stored depth's *leeway* is the most that it can be off, which is then 31 mm at 3.2 m. `Tolerance.margin` returns it.

- Allow at least four times your sensor's standard deviation, or the file fills up with noise.
- `Tolerance.exact()` loses nothing. Its file can be larger than a very noisy picture, and a hole can split a sloping wall, which costs bytes and no accuracy.
- If your sensor marks a bad reading as 65,535, change those to 0 first. With a `per_square_meter` of 15 or more, one such reading gives the room's lengths margins of over 100 m.

## Measuring between exact pixels
`scan.measure(from, to)` gives the distance between two pixels, such as "800 ± 7 mm". Its *margin* is the most that the length changes if each end moves along its line of sight by up to its leeway. So a length across the view has a narrow margin, and one in depth has about both leeways.

The margin leaves out the sensor's error, and picking the wrong pixel. With the camera above, a pixel that's one off costs 6 mm at 3 m, and more on a surface that slants away. One that misses the object measures to whatever is behind it.

An exact file has margins of 0, but it can still print a whole length as "768 ± 1 mm". Printing widens the margin by whatever rounding the length loses, even a float's tiny error.

## Blanking something private
`scan.blank((290, 90), (349, 409))` returns a new file that has no readings in the rectangle with those opposite corners, including its border. The corners may be in either order. Blanking removes a person or a safe, without the original picture. Every other pixel keeps just the depth that it had.

**A blanked obstacle is no longer seen, so an opening can measure wider than it is.** A doorway in which a post leaves 480 mm measures about 755 once the post is blanked. Measure before you blank, or tell the crew.

An exact file keeps nothing of the blanked readings. Any other can keep these traces:
- A wall may stay in pieces, which hint at where something stood.
- A plane or an edge that's still needed outside the rectangle may show how that surface went on inside. So leave some room around what's private. Whole tiles, which start at multiples of 64, leave neither this trace nor the first.
- With a steep tolerance, a file records its furthest reading. That number stays, even if the reading is blanked.

## The calls
`stet doc depthplanes.stet` gives their full signatures. Any call that comes to a break in the file's format fails with `Damaged`, and any that's given a pixel beyond the picture fails with `Outside`.

| Call | What it does |
|-|-|
| `Picture.new(width, height, depths)` | Makes a picture of up to 65,535 by 65,535, or fails with `WrongSize`. |
| `Camera.new(focal_x, focal_y, center_x, center_y)` | Makes a camera. All four have to be finite, and the focal lengths positive, or it fails with a `BadCalibration` that names the first wrong number. Writing `Camera { … }` panics instead. |
| `pack(picture, tolerance, camera)` | Returns the file's bytes. The tolerance is the standard one if it's left out, and only measuring needs the camera. |
| `Scan.open(bytes)` | Checks the checksum and reads the index, or fails with `Damaged`. |
| `scan.depth_at(x, y)` | Returns one depth, or none for a missing pixel. |
| `scan.measure(from, to)` | Returns a `Length`. It fails with `Unmeasurable` if there's no camera, or a pixel has no reading. |
| `scan.measure_opening(from, to, reach)` and `scan.measure_thing(from, to, reach)` | Return a `Range`. They fail as `measure` does, and with `BadTaps` for taps on one pixel or a reach under 1. |
| `Range.new(least, most)` | Makes a range, or fails with `BadRange` unless both are finite and 0 ≤ least ≤ most. |
| `judge(sides, width, height, spare)` | Returns `:passes`, `:too_large` or `:unsure`. The spare is 0 if it's left out, and a negative one fails with `NegativeSpare`. |
| `scan.blank(from, to)` | Returns the bytes of a new file, without a rectangle's readings. |
| `scan.unpack(limit)` | Returns the whole picture, or fails with `TooLarge` if it has more pixels than the limit. That's 50,000,000 if it's left out, since an empty picture of 8 GB packs to under 2 MB. The other calls work on a picture that's too large to unpack. |
| `scan.outlines(limit)` | Lists the squares, and whether each has one plane or two, or fails with `TooManySquares`. The limit is 3,000,000 squares if it's left out, and those take about 100 MB. |

## Speed
These times are from bench/main.stet, for 640 by 480 on one core of a Xeon server. No real sensor's pictures have been tried, and their ragged edges will take more room than the demo's.

| Picture | Bytes | Pack | Unpack | One depth |
|-|-:|-:|-:|-:|
| The room | 4,181 | 7 ms | 0.2 ms | 0.5 µs |
| The room, with half the tolerance | 25,050 | 45 ms | 1.1 ms | 5 µs |
| The room, exactly | 412,954 | 110 ms | 7 ms | 35 µs |
| Pure noise | 597,464 | 230 ms | 8 ms | 40 µs |

In the room, measuring from taps takes 1 to 10 ms, and blanking a person takes 1 ms. The slowest calls that were tried took 11 s to measure along 65,535 pixels of noise, and 10 s to blank nearly all of a wall of 65,535 by 65,535.

## What's proved
The proofs cover every picture, tolerance and file. They leave out running out of memory or stack, and take the claims of Stet's own libraries as given.

**Packing and reading**
- Whatever `pack` returns opens, has the tolerance and the camera that were given, and unpacks with any limit that admits it. Every reading comes back within the tolerance for its distance, missing pixels stay missing, and no reading goes missing.
- The allowed error never shrinks with distance.
- A square is split only after the searches for one plane and for two have both found nothing. They can miss a fit that exists.
- If a file unpacks, `depth_at` gives the same depth for every pixel, and its answer depends on no other tile.
- `unpack` refuses a picture as too large just when it's over the limit. Neither it nor `outlines` ever holds more than its limit.
- `open` refuses a file whose signature or checksum is wrong.

**Measuring.** These compare a file with the picture that was packed, and not with the real room. Margins and ranges are proved for pixels within 89.9 degrees of the camera's axis.
- Measuring fails only for the reasons under "The calls". `Camera.new` and `Range.new` accept just the numbers that are described there, and keep them as they are.
- The original picture's length is within the margin, give or take 0.001 mm. The margin is no wider than the two leeways can make the error, plus 0.01 mm, and a pixel is 0 ± 0 mm from itself.
- The range for an opening or a thing contains the one that the original's depths give by the same formulas, to 0.001 mm. A thing has a most only if the original's has.
- `judge` gives the verdict that's described above. For lengths under a kilometer that are written to thousandths of a millimeter, a tie fits and 0.001 mm more doesn't. Widening the ranges can change a verdict only to unsure.

**Blanking.** These are about the depths that the new file gives. It isn't proved that its bytes hide what was blanked.
- The new file opens, with the same size, tolerance and camera. No pixel of the rectangle has a reading, and every other pixel reads as it did before.
- Blanking fails just when a corner is outside the picture, or a tile that the rectangle touches can't be read.
- However often a packed file is blanked, each reading that's left is within the tolerance of what was measured. Margins and ranges then hold for the original without the blanked readings.

**Not crashing.** No input can make `pack`, `open`, `depth_at`, `unpack`, `outlines`, `blank` or the three measuring calls panic or run forever. `Camera.new`, `Range.new` and `judge` never panic.

`pack` also checks its own bytes against the picture on every call, in case of a fault in the machine. That check is proved never to fail.

## What's only tested
- A range holds the real size of a doorway or a square thing, give or take 2 mm, apart from the cases under "Limits". That's tested on drawn floor plans, seen from up to 60 degrees to either side, whose edges may be hidden or have no readings.
- The formulas for an opening or a thing follow the rules here and in NOTES.md. An exact file gives just the original's range, and an opening always has a most. They're compared with a slow version that was written from the rules.
- Any other file's range is little wider than the leeways force, which in the tests at 3.2 m means 8 mm at each end. It can be a leeway or more wider where readings are about a reach from the tape, and there a thing can, rarely, lose a most that every original has.
- Leeways are narrow, and an exact file's margins are 0.
- Beyond 89.9 degrees, a margin still holds, and a range's ends are finite and in order. Printing never narrows a margin or a range.
- The search for planes makes good choices. A slip there would make files larger, and couldn't make a depth wrong.
- The format is as it's described, and the first version's files still read the same. The proofs share the arithmetic of planes and edges with the code, so `unpack` is also compared with a slow reader that was written from the description.
- Blanking an exact file gives the bytes that packing the picture without those readings would. In any other, no square is split further, a flat wall whose pieces have one depth is joined, and a plane that no reading needs is dropped.
- `outlines` lists the right squares, and refuses only a file that's over its limit or damaged.
- The checksum notices a flipped bit or a missing end.
- There's stack enough for `pack` and `blank`, which recurse seven calls deep.

## Working on the package
Start from depthplanes.stet for packing, and from src/scan.stet for reading. The format is described at the top of src/container.stet, and NOTES.md has the rules that a change has to keep. Claims are at the top of each function, and the longer lemmas are in src/proofs/. Check a change with `stet prove --thorough`, and then `stet test --thorough --scripts`.
