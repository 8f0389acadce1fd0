// The sensors that the tests use. This isn't a .tests file, so that a script can import it too.

import depthplanes { Camera, Tolerance }

// This is README.md's camera.
pub const surveyor = Camera { focal_x: 500.0, focal_y: 500.0, center_x: 319.5, center_y: 239.5 }

// This is four times the noise of a stereo camera whose deviation is 4 mm at one meter. At 65 m, it
// allows more than the distance itself.
pub const stereo = Tolerance { base: 4, per_meter: 2, per_square_meter: 16 }
