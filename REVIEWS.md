# Reviews

## 2027-01-07, of 2b82390
Unless a case says otherwise, the picture is 640 by 480 with all rows alike, and the camera has focal lengths of 500 and its center at (319.5, 239.5).

### Bugs
**1. On a wall that's seen at an angle, a hidden or missing edge makes a doorway measure too wide, and a sofa that doesn't fit passes.**
- Input: a wall at 45 degrees, whose depth in column x is 1,600,000 / (819.5 − x), rounded. A doorway at 9000 fills columns 275 to 357. A person at 1500 stands in columns 356 to 377, and hides the far jamb. Measure the opening from (245, 240) to (390, 240). Then judge a thing of 790 by 1900 by 1900 against that width and a height of 2000.
- Right answer: a range that holds the doorway's width, and so not "passes". Without the person, the exact file gives 746.0 to 755.1 and "too large". README.md says that a range allows "for edges that are hidden or have no readings", and it does on a wall that faces the camera.
- What it did: 855.1 to 977.2 from an exact file, and 801.7 to 1029.8 at the standard tolerance. Both times the verdict was **passes**.
- With no person, but no readings in columns 358 to 377, the least is 865.4 (811.9 at the standard tolerance), and it passes too. Blanking those columns does the same, though they're only wall.
- A thing comes out too short. Give columns 272 to 360 that wall's depths and the rest 9000, and tap (280, 240) and (340, 240). The exact file gives 791.7 to 800.8. With no readings in columns 346 to 360 it gives 636.1 to 716.5 (588.0 to 766.7 at the standard tolerance).
- In exact files, it also showed at 30 degrees, where a doorway of 750 had a least of 772, and at 60 degrees with nothing hidden, where its least was 767.
- The ticket on rough taps (6fa825e) has an edge marked at the last solid reading's own depth, and these answers seem to follow it. So a cure needs the owner to change that rule.

**2. A hole can split a flat wall in an exact file.** No depth is wrong, and the file is only larger.
- Input: a bare wall whose depth is 2000 + x / 8, rounded down, packed exactly. It's 80 squares. Blank from (290, 90) to (349, 409), or pack it with those pixels missing.
- Right answer: 80 squares, since each tile's plane still fits what's left. README.md says that "a hole never splits a wall".
- What it did: 104 squares, both ways. It's also 104 if the blanking ticket's person stood in that rectangle, where the ticket says that the wall "goes back to whole squares".
- The worst that I saw is a picture of 64 by 64 with depths of 3724 + 3x + 35y / 16, rounded down. Blanking from (1, 44) to (58, 49) takes it from 1 square and 46 bytes to 66 squares and 675 bytes.
- It happened in 7 of 1,488 drawn tiles that were packed exactly, and in none of 1,500 at the standard tolerance.

### For the owner to decide
1. **An obstacle that the sensor didn't see counts as clear.** README.md warns of glass and of blanking, but a black post or one behind a person is the same. With a wall at 3200 and a doorway at 4700 in columns 261 to 378, a post at 3200 in columns 300 to 303 leaves 473.6 to 486.4. If those columns are missing, or are hidden by something at 1500, it's 748.8 to 761.6. The ticket's rules ask for that. Should such a stretch lower the least?
2. **Blanking leaves traces in a file that isn't exact** (NOTES.md's open question). In the ticket's case 1 at the standard tolerance, eight half-size squares remain around the person's head. A flat wall behind a small box went back to one square at 370 of 729 distances. The ticket says that it always does.
3. **A DPL2 file can keep a blanked depth.** With a tolerance of 4, 2 and 16, a wall at 2000 and a recess at 7000, the header still says 7000 after the recess's whole tiles are blanked.
4. **`outlines` has no limit.** A forged but valid file of 8.6 MB, 6,400 by 6,400 with a square for each pixel, took 1.26 GB to list. A larger one could end the reader's program, against rule 6.

### What else I tried, and found right
- Blanking the demo's room at seven tolerances, with 84 drawn rectangles. Just the rectangle went missing, no other depth moved, no square was split further, and blanking again gave the same bytes.
- Reading 1,500 blanked files with a parser of my own, after a tight rectangle around a box or a disc. None kept a plane at the blanked thing's depth.
- 3,000 drawn pairs of taps in the demo's room. The standard file's range always contained the exact file's.
- 1,000 pairs of rough taps on its sofa, doorway and safe. The standard file's range always held the real size, though the safe, whose front is 200 mm from the wall, never had a most.
- A search for a thing that loses a most which every original has, as README.md says can happen. I found none.
- Margins at 1,200 drawn tolerances, verdicts that tie at a fraction of a millimeter, files cut short, doubled or lengthened, and README.md's examples from another project.
