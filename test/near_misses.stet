// Groups dense clusters of measurements that are just too far apart to join. Each case would take
// many minutes if every member of one cluster were compared with the whole of the other.

import math { pi }
import orientations { Gap, Rotation, Symmetry }
import random
import vectors { vec3 }

const count = 200_000

// A fast run takes a fraction of a second.
const time_limit = 10s

// Whether the measurements at even and odd positions are found to be two groups, in good time.
fn are_told_apart(name: Str, symmetry: Symmetry, measurements: [Rotation], max_gap: Gap) -> Bool {
  start = Clock.monotonic()
  groups = symmetry.groups(measurements, max_gap)
  time = Clock.monotonic() - start
  is_right = groups == [0, 1].map(first => List.filled_by(count / 2, at => first + 2 * at))
  if not is_right or time > time_limit { Log.line("{name}: {groups.size} groups in {time}") }
  is_right and time <= time_limit
}

fn main() -> u8 {
  (x_axis, z_axis) = (vec3(1.0, 0.0, 0.0), vec3(0.0, 0.0, 1.0))
  cube =
    Symmetry.generated_by([x_axis, z_axis].map(axis => Rotation.from_axis_angle(axis, pi / 2.0)))
  apart = F64(5).to_radians()
  heaps = List.filled_by(count, at => Rotation.from_axis_angle(z_axis, apart * F64(at % 2)))

  var rng = random.new(1)
  shell = List.filled_by(count, at => {
    axis = vec3(rng.normal(), rng.normal(), rng.normal())
    Rotation.from_axis_angle(axis, if at % 2 == 0 { 1e-5 * rng.float() } else { apart })
  })

  passes = [
    are_told_apart("two repeated readings", cube, heaps, apart - 1e-9),
    are_told_apart("a cluster inside a shell", cube, shell, 0.98 * apart),
  ]

  if passes.has(false) { 1 } else { 0 }
}
