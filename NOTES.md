# Notes

## Rules that must always hold
1. Every measured pixel comes back within the tolerance for the distance that was measured, however often the file has been blanked elsewhere.
2. A pixel with no reading stays missing, and no measured pixel becomes missing unless it's blanked.
3. A square is split only when none of the plane fits that were tried meets the tolerance. In blanking, a fit meets it only if it gives each reading just the depth that it had.
4. Asking for one pixel gives the same depth as unpacking the whole picture.
5. A length measured from the file is within its stated margin of the same length in the original picture. The margin is no wider than the two leeways can make the error, plus 0.01 mm. An end's leeway is the most that its stored depth can be off, which is `Tolerance.margin` for the file. Neither end adds more to the margin than twice the tolerance of the furthest reading that it could stand for, along its own ray.
6. The range that a file gives an opening or a thing contains the original picture's, so packing can change a verdict only to unsure. An exact file gives just the original's range, and any other is little wider than the leeways force. These hold to 0.01 mm, within 89.9 degrees of the camera's axis.
7. After blanking, no pixel of the rectangle has a reading, and a pixel outside it has just the depth that it had, if any. That comes before hiding the traces of what was blanked, which are acceptable. In rules 5 and 6, a blanked file's original is the picture without the blanked readings.
8. Every picture can be packed, at any tolerance, and comes back from `unpack` with any limit that admits it.
9. A damaged file is refused. No file, picture, tolerance, calibration, taps, reach or rectangle can crash or hang the call that it's given to.
10. No file makes `unpack` build more pixels, or `outlines` hold more squares, than its limit. Those are 50,000,000 and 3,000,000 unless the caller gives another.
11. Asking for one pixel reads only the tile that holds it. Measuring an opening or a thing reads only tiles that its track crosses, and blanking reads only tiles that its rectangle touches.
12. Files that were packed by the first version stay readable.

## Other rules
- A depth is taken along the camera's axis, and not along the pixel's own ray. Only measuring depends on that.
- A plane is linear in a pixel's column and row. Perspective bends a real floor slightly in those terms, so one that's seen at a low angle takes more squares.
- A picture's width or height may be 0.
- The tolerance is that of the depth that was measured, rounded down to a whole millimeter.
- The fits that are tried are the least-squares plane, that plane moved nearer or further, and then a few pairs of planes. Pairs are tried only if a quarter of the square is flat or blank. The planes that a pair starts from count as tried too, alone or together. It isn't a search of every possible plane.
- A surface steeper than 2,048 mm for each pixel isn't stored as one plane. A flat surface that fills only part of a square may not be either, mostly when its plane leaves the range of depths before the square's center. That's acceptable.
- A margin lets each end move by its whole leeway both ways, even where that's past the camera or beyond 65,535 mm.
- A track has the nearest pixel in each column, or in each row if it's steeper than 45 degrees. Ties go to the lower number.
- The two sides of a tape are divided by the plane that holds it and faces the camera squarely. That settles which is the camera's side when a pixel's ray passes beside the tape.
- A point's mark is the nearest point of the tape. To carry a solid reading to another pixel, follow that pixel's line of sight to the dividing plane, or as far beyond it as the reading is, and mark that point.
- An opening's most is the longest stretch without a solid reading's mark. For its least, each solid reading also marks the next pixel each way that's solid or behind, both at its own depth and by being carried there. It covers the tape between all of its marks, and the least is the longest stretch that's left. It's 0 if a line of sight never gets to the plane.
- A thing's stop is the first reading outward from a tap that isn't solid. Its least counts only the solid readings before the stop and before the first missing pixel. Its most counts every one before the stop, and marks the stop's pixel at the last solid reading's depth. If the stop is behind, that reading is also carried there.
- A reading that's just the reach from the tape is solid, and a stop that's just the reach from the last solid reading hides nothing.
- A measured range's ends are rounded to the nearest 0.001 mm, so that a gap of just 768 mm isn't printed or judged as a little more or less.
- An opening reads its track between the taps. A thing reads its track from each tap out to the picture's border, so a broken tile there fails it even if it's beyond the stop.
- If several things are wrong with a call for an opening or a thing, it fails as `measure` would, then for taps on one pixel, and then for the reach.
- The verdict lets a side be over by a billionth of a millimeter, for the rounding of floats. A length that's finer than thousandths isn't rounded to them.
- The two sides of a thing may go through an opening either way round. A range with no most never counts toward passing as a side, and never makes a thing too large as a width or a height.
- Opening a file decodes no tile. So one whose checksum is right but whose tile breaks the format opens, and then fails when that part of the tile is read.
- Blanking checks its first corner, then its second, and then each tile that it touches. Such a tile is read to its last patch, even if the rectangle covers all of it, and is divided afresh. The others are copied as they are.
- `unpack` compares the size with its limit before it reads any tile, so a file that's too large and also breaks the format fails as too large. A negative limit admits no picture.
- `outlines` reads the tiles in order, and fails for whichever it meets first: a break in the format, or a square that's over its limit. A negative limit admits no file, even one with no squares.
- A file records the picture's furthest reading only when its margins need that, which is never with the standard or the exact tolerance. Such a file starts with DPL2, and the first version refuses it. Blanking keeps that number, even if the reading was in the rectangle, since the margins still need it.
