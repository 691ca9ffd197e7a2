// Completes a fine gear from the list of all its rotations, as a program that saved that list
// would.

import math { tau }
import orientations { Limits, Rotation, Symmetry }
import vectors { vec3 }

const size = 4000

// It takes a few seconds.
const time_limit = 40s

fn main() -> u8 {
  z_axis = vec3(0.0, 0.0, 1.0)
  saved = List.filled_by(size, at => Rotation.from_axis_angle(z_axis, tau * F64(at) / F64(size)))
  start = Clock.monotonic()
  found = Symmetry.generated_by(saved, Limits { max_size: size }).rotations()?.size else 0
  time = Clock.monotonic() - start
  if found == size and time <= time_limit { return 0 }
  Log.line("{found} rotations in {time}")
  1
}
