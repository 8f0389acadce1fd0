# depthplanes
Stores depth pictures as flat patches that are split along straight edges, so that a mover can measure a sofa or a doorway from a tiny file. The demo's noisy 640 by 480 room goes from 614,400 bytes to 4,197.

Each 64 by 64 tile is covered by one sloping plane, or by two with an edge between them. If neither is within the tolerance, it's split in four, and so on. Missing pixels are stored exactly and apart from the planes, so a hole seldom splits a wall.

## Using it
Add this folder to your project with `stet add DIR movers/depthplanes`.

```stet
import movers/depthplanes { Camera, Picture, Scan, Tolerance }

fn main() {
  // Depths are in millimeters, row by row, and 0 means no reading. This is a wall 2 m away.
  picture = Picture.new(640, 480, List.filled(640 * 480, u16(2000)))
  camera = Camera.new(focal_x: 500.0, focal_y: 500.0, center_x: 319.5, center_y: 239.5)
  file = depthplanes.pack(picture, Tolerance.standard(), camera)

  scan = Scan.open(file)
  if scan.depth_at(10, 20) is some(depth) { Console.print("{depth} mm away") }  // 2000 mm away
  Console.print("{scan.measure((220, 240), (420, 240))}")  // 800 ± 7 mm
}
```

| Call | What it does |
|-|-|
| `Camera.new(focal_x, focal_y, center_x, center_y)` | Makes a camera, or fails with a `BadCalibration` that names the first wrong number. All four have to be finite, and the focal lengths positive. Writing the record, as in `Camera { … }`, works too, but panics on a wrong number. |
| `pack(picture, tolerance, camera)` | Returns the file's bytes. The last two can be left out, but measuring needs the camera. |
| `Scan.open(bytes)` | Checks the checksum and reads the index, or fails with `Damaged`. It decodes no tile. |
| `scan.depth_at(x, y)` | Returns one depth, or none for a missing pixel. It reads only that pixel's tile. |
| `scan.measure(from, to)` | Returns the distance in the room between two pixels, with a margin for what packing may have changed. The sensor's own error, and picking a pixel beside the edge, come on top of that. |
| `scan.measure_opening(from, to, reach)` | Returns a `Range` for the gap between two rough taps, such as a doorway (see below). |
| `scan.measure_thing(from, to, reach)` | Returns a `Range` for something that two rough taps are on, such as a sofa. |
| `Range.new(least, most)` | Makes a range from two known numbers, or fails with `BadRange` unless they're finite and 0 ≤ least ≤ most. |
| `judge(sides, width, height, spare)` | Says whether a thing with three sides goes through an opening. A negative spare fails with `NegativeSpare`. |
| `scan.unpack(limit)` | Returns the whole picture, at 2 bytes a pixel. One of more than `limit` pixels fails with `TooLarge`, which gives the width, the height and the limit. Left out, the limit is 50,000,000, since a blank picture of 8 GB packs to under 2 MB. |
| `scan.blank(from, to)` | Returns the bytes of a new file that has no readings in a rectangle (see below). |
| `scan.outlines(limit)` | Lists the squares, and whether each has one plane or two. A file with more than `limit` squares fails with `TooManySquares`, which gives the limit. Left out, it's 3,000,000, which take about 100 MB. |

An end's *leeway* is the most that its stored depth can be off, which is 16 mm at 2 m with the standard tolerance. A length's margin is the most that it changes if each end moves along its own ray by up to its leeway. So a length across the view has a narrow margin, and one in depth or between neighboring pixels has about both leeways.

Picking a pixel that's one off costs 6 mm at 3 m, for each end, with the focal length of 500 above. That's the depth over the focal length, and it isn't in the margin. It's for a surface that faces the camera. One that slants away costs more, and a pixel that misses the object measures to whatever is behind it.

At m meters, a `Tolerance` allows `base + per_meter * m + per_square_meter * m * m` millimeters. The standard one is 4, 2 and 2, which is 8 mm at one meter and 28 mm at three. Set it to at least four times your sensor's standard deviation, or the file fills up with noise. `Tolerance.exact()` loses nothing, and its file can be larger than a very noisy picture. One limit of an exact file is that a hole can split a sloping wall, which costs bytes and no accuracy.

If your sensor marks a bad reading as 65,535, change those to 0 first. With a `per_square_meter` of 15 or more, one such reading gives the room's lengths margins of over 100 m.

demo/main.stet scans a made-up living room, measures its sofa and doorway, says whether the sofa passes, and blanks a safe. Build and run it with `stet build demo/main.stet -o tmp/demo && tmp/demo`. The format is described at the top of src/container.stet.

## Will it pass?
`measure` needs each edge's exact pixel. These calls find the edges from rough taps.

```stet
import movers/depthplanes { Range, Scan }

fn report(scan: Scan) {
  width = scan.measure_opening((240, 240), (400, 240))  // Such as "748 to 762 mm"
  length = scan.measure_thing((130, 350), (505, 350))   // Or "at least 1881 mm", if an end is hidden
  sides = [length, Range.new(880.0, 890.0), Range.new(730.0, 740.0)]
  match depthplanes.judge(sides, width, Range.new(1966.0, 1979.0), spare: 5) {
    :passes => Console.print("it passes")
    :too_large => Console.print("it's too large")
    :unsure => Console.print("measure it by hand")
  }
}
```

The *tape* is the straight line in the room through what the two taps show. A reading along it is *solid* if it's within the *reach* of the tape, which is 150 mm unless you give another. A `Range` has a `least` and an optional `most`, in millimeters, and prints rounded outward. It allows for packing, for the width of a pixel, and for edges that are hidden or have no readings, even on a wall that's seen at an angle. The sensor's own error comes on top, and so do the limits below.

**Where to tap.** The taps may be in either order.
- For an opening, tap the wall or the frame on each side of it, straight across from each other. For a doorway's height, tap the wall above it and the floor at the threshold. The answer is the widest gap between the taps, so a post leaves the wider of its two sides. A closed door that's set back by less than the reach counts as solid.
- For a thing, tap one face of it near each end, such as the fronts of a sofa's two arms. What's between the taps doesn't count. It's followed outward until a reading isn't solid, though its least goes no further than the first pixel with no reading. There's no most if it runs out of the picture, or if something in front may hide an end.
- Keep the taps well apart, since close ones leave the tape's direction in doubt. Keep the reach above twice the leeway, which is 31 mm at 3.2 m with the standard tolerance. Otherwise a flat wall may not count as solid, and the range is wide.

Both calls fail as `measure` does, and with `BadTaps` for two taps on one pixel or a reach under 1. They read only tiles that the line through the taps crosses, so they work on a picture that's too large to unpack.

**The verdict.** A thing *passes* if two of its sides, each at its most plus the spare, are within the least width and height. It's *too large* if no two sides, each at its least plus the spare, are within the most width and height. Otherwise it's *unsure*. The spare is 0 unless you give another. Lengths under a kilometer that are written to thousandths of a millimeter count as exact, so a tie fits, and 0.001 mm more doesn't.

**Limits.**
- An obstacle in an opening counts as clear if it's hidden or has no readings, as a black post or one behind a person may.
- A round thing can measure too small, since its sides curve out of reach. A drum of 900 mm measured about 860.
- One stray reading beyond a tap can end a thing there.
- Something solid that fills the gap between two things joins them.
- A thing ends where the readings come forward from it in steps of less than the reach, as the floor does at its foot. So it can measure too short if a deep box that touches it hides an end.
- Slanted taps overstate a width, since the length is along the tape. Taps that are 14 degrees off level add 23 mm to a doorway of 755, which could make a sofa seem to pass.
- Glass isn't seen. A depth sensor looks through it or gets no reading, so a glass door can measure as an opening.
- Tilting isn't tried. The thing goes straight through with its sides square to the opening, so one that's too large may still go through at an angle.

## Blanking something private
`blank` removes a person or a safe from a file, without the original picture.

```stet
import movers/depthplanes { Scan }

fn for_the_crew(file: [u8]) -> List<u8> { Scan.open(file).blank((290, 90), (349, 409)) }
```

The two pixels are opposite corners, in either order. No pixel of the rectangle, including its border, has a reading in the new file. Every other pixel keeps just the depth that it had, so blanking adds no error, however often it's done. The size, the tolerance and the camera stay the same, and so does the scan that's open.

**A blanked obstacle is no longer seen, so an opening can measure wider than it is.** A doorway in which a post leaves 480 mm measures about 755 once the post is blanked, so a sofa that doesn't fit could seem to pass. Measure before you blank, or tell the crew.

Each tile that the rectangle touches is divided afresh, and the others are copied unread, so it works on a picture that's too large to unpack. It fails with `Outside` for a corner that isn't in the picture, and with `Damaged` if a tile that it touches breaks the format.

**What's left to see.** In a file that was packed exactly, the new tiles depend only on the readings that are left. Any other file can keep these traces:
- A wall's pieces are joined only where that moves no depth, since a depth may already be at the end of its tolerance. Pieces that remain hint at where something stood. In the tests, a wall of 80 tiles with a person in front goes from 116 squares to 86 with the standard tolerance, and to 80 if it's exact.
- A plane or an edge that's still needed outside the rectangle may be kept as it was, and shows how that surface went on inside, as far as its square reaches. So leave some room around what's private. Whole tiles, which start at multiples of 64, leave neither of these traces.
- With a steep tolerance, a file records its furthest reading for the sake of its margins. That number stays, even if the reading is blanked.

## Speed
These are from bench/main.stet, for 640 by 480 on one core of a Xeon server. No real sensor's pictures have been tried, and their ragged edges will take more room than the demo's.

| Picture | Bytes | Pack | Unpack | One depth |
|-|-:|-:|-:|-:|
| The room | 4,181 | 7 ms | 0.2 ms | 0.5 µs |
| The room, with half the tolerance | 25,050 | 45 ms | 1.1 ms | 5 µs |
| The room, exactly | 412,954 | 110 ms | 7 ms | 35 µs |
| Pure noise | 597,464 | 230 ms | 8 ms | 40 µs |

The room's doorway or sofa takes from 1 to 10 ms to measure from rough taps. That time goes by the number of pixels along the line, and the slowest that was tried took 11 s, for 65,535 pixels of noise.

Blanking 60 by 320 pixels takes 1 ms in the room, and 25 ms in pure noise. That time goes by the tiles that are touched, and nearly all of a wall of 65,535 by 65,535 took 10 s.

## How sure each promise is
The proofs cover every picture, tolerance and file. They don't cover running out of memory or stack, and they take the claims of Stet's own libraries as given.

**Proved, for packing and reading.**
- Whatever `pack` returns opens and unpacks, given a limit that admits its size, and has the tolerance and the camera that were given. Every measured pixel comes back within the tolerance for its distance, missing pixels stay missing, and no measured pixel goes missing.
- The allowed error never shrinks with distance.
- A square is split only after the searches for one plane and for two have both found nothing. They try the square's least-squares plane, and then pairs of planes if a quarter of it is flat or blank. They can miss a fit that exists, and how well they choose is only tested.
- If a file unpacks, even a stranger's, `depth_at` gives the same depth for every pixel. Its answer depends only on the header and that pixel's tile.
- `unpack` fails with `TooLarge` just when the picture has more pixels than the limit, which is 50,000,000 unless another is given. It never makes room for more depths than that.
- `outlines` never holds more squares than its limit, even in a call that fails.
- `open` refuses a file whose signature or checksum is wrong.

**Proved, for measuring.** These compare a file with the picture that was packed, and not with the real room. The rules on margins and ranges are proved for pixels within 89.9 degrees of the camera's axis.
- If the file has a camera, any two pixels with readings can be measured. The same length in the original picture is within the margin, give or take 0.001 mm.
- The margin is no wider than the two leeways can make the error, plus 0.01 mm. That the leeways themselves are narrow is only tested. A pixel with a reading is 0 ± 0 mm from itself.
- The range for an opening or a thing contains the one that the original's depths give by the same formulas, to 0.001 mm. A thing has a most only if the original's has. So packing never narrows a range, but that a range holds the real size is only tested, and has the exceptions under "Limits".
- Those two calls fail just when there's no camera, a tap has no reading or is outside the picture, the taps are one pixel, the reach is under 1, or a pixel that they need on the line can't be read.
- `judge` gives the verdict that's described above, and fails just for a negative spare. It lets a side be a billionth of a millimeter over, which makes it exact for thousandths under a kilometer. Widening the ranges can change a verdict only to unsure.
- `Camera.new` and `Range.new` accept just the numbers that are described above, and keep them as they are. `Camera.new` names the first wrong one.

**Proved, for blanking.** These are about the depths that the new file gives. It isn't proved that its bytes hide what was blanked, and they can keep traces (see "What's left to see").
- What `blank` returns opens, and has the same size, tolerance and camera. No pixel of the rectangle has a reading, and every other pixel reads just as it did before, even in a stranger's file.
- It fails just when a corner is outside the picture, or a tile that the rectangle touches can't be read.
- A file from `pack` can be blanked any number of times, and each reading that's left is still within the tolerance of what was measured. Its margins and ranges then hold for the original without the blanked readings.

**Proved not to crash.**
- No input can make `pack`, `open`, `depth_at`, `measure`, `measure_opening`, `measure_thing`, `unpack`, `outlines` or `blank` panic or run forever. `Camera.new`, `Range.new` and `judge` never panic.
- Memory and stack are left out. `pack` and `blank` recurse seven calls deep, and that there's room for those is only tested.

**Also checked on every call.** `pack` still unpacks its own bytes and compares them with the picture. That's proved never to fail, and is there in case of a fault in the machine.

**Only tested.**
- The search makes good choices. That covers the least-squares arithmetic, rounding a plane to the format, moving it nearer or further, guessing and refining two planes, seeing which pixels a guess misses, and finding an edge where there is one. A slip there would make files larger, and couldn't make a depth wrong. The tests have steps at any angle in squares of every size, corners in whole tiles, and the room's two smaller sizes above.
- The format is as it's described, and the first version's files still read the same. The proofs share the arithmetic of planes and edges with the code, so `unpack` is also compared with a slow reader that was written from the format's description, and on a saved file.
- In a file that this version packed, each end of a length adds to its margin at most twice the tolerance of the furthest reading that it could stand for, along its ray.
- A file that was packed exactly has margins of just 0.
- A margin also holds for pixels beyond 89.9 degrees, and when the length is rounded for printing.
- A range holds the real size of a doorway or a square thing, give or take 2 mm for depths that are whole millimeters. That's on drawn floor plans, seen from up to 60 degrees to either side. Their edges are in sight, behind a person or a shallow box, or without readings, and some things have a neighbor.
- The formulas for an opening or a thing follow the rules under "Will it pass?" and in NOTES.md. An exact file gives just the original's range, and an opening always has a most. That's compared with a slow version that was written from the rules, which also checks the line's pixels, the marks on the tape and which readings are solid.
- Any other file's range is little wider than the leeways force. In the tests' doorways and sofas at 3.2 m, each end is within 8 mm of the furthest that a search of possible originals could move it. It can be a leeway or more wider where readings are about a reach from the tape, and there a thing can, rarely, lose a most that every original has.
- A range prints rounded outward. Its ends are finite and in order with any camera, even beyond 89.9 degrees.
- Blanking an exact file gives the bytes that packing the picture without those readings would. In any other, no square is split further than it was, a flat wall whose pieces have one depth is joined, and a plane that no reading needs is dropped.
- `outlines` lists the right squares, and refuses only a file that's over its limit or damaged.
- The checksum notices a flipped bit or a missing end.

The claims are at the top of each function, and `stet prove --list-claims` lists them. The longer lemmas are in src/proofs/.
