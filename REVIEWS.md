# Reviews

## 2027-01-07, of 2b82390
Unless a case says otherwise, the picture is 640 by 480 with all rows alike, and the camera has focal lengths of 500 and its center at (319.5, 239.5).

### Bugs
**1. On a wall that's seen at an angle, a hidden or missing edge makes a doorway measure too wide, and a sofa that doesn't fit passes.**
- Input: a wall at 45 degrees, whose depth in column x is 1,600,000 / (819.5 − x), rounded. A doorway at 9000 fills columns 275 to 357. A person at 1500 stands in columns 356 to 377, and hides the far jamb. Measure the opening from (245, 240) to (390, 240). Then judge a thing of 790 by 1900 by 1900 against that width and a height of 2000.
- Right answer: a range that holds the doorway's width, and so not "passes". Without the person, the exact file gives 746.0 to 755.1 and "too large". README.md says that a range allows "for edges that are hidden or have no readings", and it does on a wall that faces the camera.
- What it did: 855.1 to 977.2 from an exact file, and 801.7 to 1029.8 at the standard tolerance. Both times the verdict was **passes**.
- With no person, but no readings in columns 358 to 377, the least is 865.4 (811.9 at the standard tolerance), and it passes too. Blanking those columns does the same, though they're only wall.
- A thing comes out too short. Give columns 272 to 360 that wall's depths and the rest 9000, and tap (280, 240) and (340, 240). The exact file gives 791.7 to 800.8. With no readings in columns 346 to 360 it gives 636.1 to 716.5 (588.0 to 766.7 at the standard tolerance).
- In exact files, it also showed at 30 degrees, where a doorway of 750 had a least of 772, and at 60 degrees with nothing hidden, where its least was 767.
- The ticket on rough taps (6fa825e) has an edge marked at the last solid reading's own depth, and these answers seem to follow it. So a cure needs the owner to change that rule.

**2. A hole can split a flat wall in an exact file.** No depth is wrong, and the file is only larger.
- Input: a bare wall whose depth is 2000 + x / 8, rounded down, packed exactly. It's 80 squares. Blank from (290, 90) to (349, 409), or pack it with those pixels missing.
- Right answer: 80 squares, since each tile's plane still fits what's left. README.md says that "a hole never splits a wall".
- What it did: 104 squares, both ways. It's also 104 if the blanking ticket's person stood in that rectangle, where the ticket says that the wall "goes back to whole squares".
- The worst that I saw is a picture of 64 by 64 with depths of 3724 + 3x + 35y / 16, rounded down. Blanking from (1, 44) to (58, 49) takes it from 1 square and 46 bytes to 66 squares and 675 bytes.
- It happened in 7 of 1,488 drawn tiles that were packed exactly, and in none of 1,500 at the standard tolerance.

### For the owner to decide
1. **An obstacle that the sensor didn't see counts as clear.** README.md warns of glass and of blanking, but a black post or one behind a person is the same. With a wall at 3200 and a doorway at 4700 in columns 261 to 378, a post at 3200 in columns 300 to 303 leaves 473.6 to 486.4. If those columns are missing, or are hidden by something at 1500, it's 748.8 to 761.6. The ticket's rules ask for that. Should such a stretch lower the least?
2. **Blanking leaves traces in a file that isn't exact** (NOTES.md's open question). In the ticket's case 1 at the standard tolerance, eight half-size squares remain around the person's head. A flat wall behind a small box went back to one square at 370 of 729 distances. The ticket says that it always does.
3. **A DPL2 file can keep a blanked depth.** With a tolerance of 4, 2 and 16, a wall at 2000 and a recess at 7000, the header still says 7000 after the recess's whole tiles are blanked.
4. **`outlines` has no limit.** A forged but valid file of 8.6 MB, 6,400 by 6,400 with a square for each pixel, took 1.26 GB to list. A larger one could end the reader's program, against rule 6.

### What else I tried, and found right
- Blanking the demo's room at seven tolerances, with 84 drawn rectangles. Just the rectangle went missing, no other depth moved, no square was split further, and blanking again gave the same bytes.
- Reading 1,500 blanked files with a parser of my own, after a tight rectangle around a box or a disc. None kept a plane at the blanked thing's depth.
- 3,000 drawn pairs of taps in the demo's room. The standard file's range always contained the exact file's.
- 1,000 pairs of rough taps on its sofa, doorway and safe. The standard file's range always held the real size, though the safe, whose front is 200 mm from the wall, never had a most.
- A search for a thing that loses a most which every original has, as README.md says can happen. I found none.
- Margins at 1,200 drawn tolerances, verdicts that tie at a fraction of a millimeter, files cut short, doubled or lengthened, and README.md's examples from another project.

## 2027-01-07, a second look, of 270449e
The code, the picture's size and the camera are as in the review above. Every wall here faces the camera squarely, as README.md asks. "The sofa" is case 4 of the ticket on rough taps (6fa825e): 2400 in columns 122 to 169 and 470 to 518, 2900 between them, and 3200 elsewhere. It measures 1900.8 to 1910.4. The numbers go on from the review above.

### Bugs
Bugs 3 and 4 seem to follow that ticket's rules, as bug 1 does, so a cure needs the owner to change them.

**3. Something shallow that hides an edge is taken for the edge, and a sofa that doesn't fit passes.**
- Input: a wall at 3200 and a doorway at 4700 in columns 508 to 624, packed exactly. A radiator at 3060 fills columns 470 to 507. It stands 140 mm out from the wall and ends 53 mm short of the jamb, so it just hides that strip of wall. Measure the opening from (455, 240) to (632, 240). Then judge a thing of 790 by 1900 by 1900 against that width and a height of 2000.
- Right answer: a range that holds the doorway's 749 mm, and so not "passes". Without the radiator it's 742.4 to 755.2 and "too large", and with the radiator at 3049 it's 742.4 to 998.4. README.md says that a range allows "for edges that are hidden".
- What it did: 795.2 to 807.7, and **passes**. A radiator that stands out only 40 mm gave a least of 757.5. At the standard tolerance, the leeways covered the error in these doorways.
- A thing comes out too short, and that shows at the standard tolerance too. Put a box at 2310 in the sofa's columns 500 to 518, and tap (130, 350) and (490, 350). README.md says that there's no most "if something in front may hide an end". It gave 1865.1 to 1874.5 from an exact file, and 1845.5 to 1894.4 from a standard one. With other sides of 700 and 2200, both **pass** an opening of 750 by 1895.

**4. Blanking, or a stretch with no readings, joins a thing to its neighbor, and a sofa that fits is too large.**
- Input: the sofa, with a cabinet at 2400 in columns 540 to 620, which is 100 mm from its end. A person at 1500 stands in columns 519 to 539. Blank from (519, 0) to (539, 479), and measure the thing from (130, 350) to (505, 350). Judge it, with other sides of 700 and 2200, against an opening of 750 by 2000.
- Right answer: a range that holds the sofa's length. It's "at least 1900 mm" before blanking, and with no person it's 1900.8 to 1910.4 and passes. README.md says that a range allows for edges that "have no readings", and only that a neighbor that *touches* is counted. Its warning about blanking is only about openings.
- What it did: 2390.4 to 2400.0 (2366.2 to 2423.9 at the standard tolerance), and **too large**. It's the same with no person and no blanking if those columns have no readings, as when the wall in a narrow gap is in the sensor's shadow.

**5. Minor: an exact fit with room to spare can be "too large".**
- Input: judge a thing of 510.16 by 1900 by 2500 against an opening of 515.16 by 2000, with 5 to spare. Each range has the same least and most.
- Right answer: "passes", since 510.16 and 5 are within 515.16. With 510.15 and 515.15 it does pass.
- What it did: **too large**. It happened in 840 of 7,992 ties in thousandths of a millimeter, most of them chosen to straddle a power of two, and in no tie in tenths.

**6. Minor: a whole length in an exact file can print with a margin.**
- Input: a wall at 3200, packed exactly. Measure from (250, 240) to (370, 240).
- Right answer: "768 ± 0 mm", as it prints from (260, 240) to (380, 240). The margin is 0, and the length is just 768.
- What it did: "768 ± 1 mm". So did 1,263 of 5,839 whole lengths on that wall.

### For the owner to decide
5. **A round thing measures too small, and passes.** A drum that's 900 across has its center on the axis at 2450, with 4000 behind it. From (235, 240) to (404, 240), it's 854.0 to 863.2 (837.8 to 865.0 at the standard tolerance), and it passes a doorway of 880. Taps 30 pixels in from each side give a most of 787.3. README.md says to tap "one face", but "Limits" doesn't mention curves. Should a surface that bends away past the reach have a most?
6. **One stray reading ends a thing.** With 2600 at just (507, 350), the sofa from (130, 350) to (505, 350) is 1843.2 to 1852.8 (1824.3 to 1870.1 at the standard tolerance). README.md says that the sensor's error comes on top, but here one pixel costs all the way from the tap to the end.

### What else I tried, and found right
- 2,500 drawn pictures with odd sizes, holes and depths from 1 to 65,535, at ten tolerances. `pack` gave the same bytes as before the blanking ticket, and files from the first version (96194bd) read the same. Blanking those old files 10,000 times removed just the rectangles.
- 4,800 blankings of exact files, which each gave the bytes of packing afresh.
- 7,500 tiles made from one plane, a step or a crease, at the standard tolerance. Each was one square.
- Rough taps in 24 rooms with no noise, four sizes of picture, and a camera that's tipped and rolled. A standard file's range always held the real size. An exact file's most was under the doorway's real height nearly every time, but by no more than 3.4 mm.
- Whether the search for a range stops too soon. In rooms from 3.2 to 6.5 m, a copy with 20,000 cuts in place of 256 moved no end by more than 11 mm.
- 12,000 files with flipped bits and a right checksum, which were measured and blanked if they opened. None crashed or gave a range out of order.
- Checkerboards, blinds and scattered readings at 1920 by 1080, which packed in under 3 s, and tracks of 65,535 pixels, which took under 5 s.
- 64 tasks that packed, blanked and measured with one open scan, which gave the same answers as one at a time.
