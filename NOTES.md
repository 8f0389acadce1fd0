# Notes

## Open questions
- **Which curve does the allowed error follow?** SPEC.md only says that it grows with distance, as the sensor's does. The caller gives a constant, a linear and a quadratic term, which covers the usual sensors. The default is a guess, and should be set from the surveyors' real sensor.
- **Is a pixel's distance taken along the camera's axis, or along the pixel's own ray?** Measuring assumes the axis, which is what most depth cameras report. Packing doesn't depend on it.
- **How is "no reading" marked?** It's taken to be a depth of 0, with readings from 1 to 65,535 mm.

## Rules that must always hold
1. Every measured pixel comes back within the tolerance for the distance that was measured.
2. A pixel with no reading stays missing, and no measured pixel becomes missing.
3. A square is split only when none of the plane fits that were tried meets the tolerance.
4. Asking for one pixel gives the same depth as unpacking the whole picture, and decodes only the tile that holds it.
5. A length measured from the file is within its stated margin of the same length in the original picture.
6. A damaged file is refused, and no file can crash the program that reads it.
