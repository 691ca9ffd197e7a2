// Completes fine gears from the lists of all their rotations, as a program that saved those would.
// Each would take over a minute if every product were compared with the whole list.

import math { tau }
import orientations { Limits, Rotation, Symmetry }
import random
import ./inputs { any_vector, x_axis }

const size = 4000

// A case takes a few seconds.
const time_limit = 40s

// Each rotation is off by up to `error`.
data Case { is_prism: Bool, error: F64 }

// Lists the rotations in any order, with the gear at any angle to its own axes.
fn saved_rotations(case: Case, edit rng: random.Rng) -> List<Rotation> {
  sides = if case.is_prism { size / 2 } else { size }
  axis = any_vector(edit rng)
  flip = Rotation.from_axis_angle(axis.cross(x_axis), tau / 2.0)
  var saved = List.filled_by(size, at => {
    spin = Rotation.from_axis_angle(axis, tau * F64(at) / F64(sides))
    exact = if at < sides { spin } else { spin.times(flip) }
    any_axis = any_vector(edit rng)
    exact.times(Rotation.from_axis_angle(any_axis, case.error * rng.float()))
  })

  rng.shuffle(edit saved)
  saved
}

fn main() -> u8 {
  var rng = random.new(1)
  for is_prism in [false, true] {
    for error in [0.0, 2e-6] {
      case = Case { is_prism, error }
      saved = saved_rotations(case, edit rng)
      start = Clock.monotonic()
      found = Symmetry.generated_by(saved, Limits { max_size: size }).rotations()?.size else 0
      time = Clock.monotonic() - start
      if found != size or time > time_limit {
        Log.line("{case}: {found} rotations in {time}")
        return 1
      }
    }
  }

  0
}
