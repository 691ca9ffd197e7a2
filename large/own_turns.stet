// Finds least turns in the object's own axes, for each case that README.md gives a time for. Exits
// with 1 if an answer is wrong or takes too long.

import math { pi, tau }
import orientations { Limits, Rotation, Symmetry, Vector }
import random
import vectors { vec3 }
import ./inputs { any_rotation, x_axis, z_axis }

// The slowest case takes under 2 s.
const time_limit = 15s

// Each pair is one boundary, in any pose and between any equivalents. The axis is the one that
// should be found.
fn is_found(name: Str, symmetry: Symmetry, count: Size, axis: Vector, angle: F64) -> Bool {
  turns = symmetry.rotations() else [Rotation.identity()]
  boundary = Rotation.from_axis_angle(axis, angle)
  var rng = random.new(1)
  pairs = List.filled_by(count, _ => {
    pose = any_rotation(edit rng)
    (first, second) = (turns[rng.below(turns.size)], turns[rng.below(turns.size)])
    (pose.times(first), pose.times(boundary).times(second))
  })

  start = Clock.monotonic()
  found = pairs.map(((from, to)) => symmetry.least_own_turn(from, to))
  time = Clock.monotonic() - start

  wrong = found.count(turn => {
    own = turn.axis else return true
    not ((turn.angle - angle).abs() < 1e-12 and (own - axis / axis.length()).length() < 1e-9)
  })

  Console.print("{name}: {count} pairs in {time}, with {wrong} wrong")
  wrong == 0 and time <= time_limit
}

fn main() -> u8 {
  cube = inputs.cube()

  // Four least turns tie when two cubes are as far apart as they can be.
  corner = vec3(1.0, 1.0, F64(2).sqrt() - 1.0)
  farthest = 2.0 * (corner.length() * corner.z).atan()

  // All of a gear's turns tie when it's upside down.
  step = Rotation.from_axis_angle(z_axis, tau / 10_000.0)
  gear = Symmetry.generated_by([step], Limits { max_size: 10_000 })

  verdicts = [
    is_found("cubes", cube, 1_000_000, vec3(3.0, 2.0, 1.0), 0.3),
    is_found("twins", cube, 1_000_000, vec3(1.0, 1.0, 1.0), pi / 3.0),
    is_found("farthest cubes", cube, 1_000_000, corner, farthest),
    is_found("rods", Symmetry.round(z_axis, :alike), 1_000_000, x_axis, 0.3),
    is_found("fine gears", gear, 100, x_axis, 0.3),
    is_found("fine gears, upside down", gear, 100, x_axis, pi),
  ]

  if verdicts.has(false) { 1 } else { 0 }
}
