// Groups and averages 200,000 measurements of cubes. Half of them are one repeated reading, which
// would take minutes if each were compared with all of its neighbors.

import math { pi }
import orientations { Rotation }
import random
import ./inputs { any_vector, x_axis, z_axis }

const count = 200_000

fn main() -> u8 {
  cube = inputs.cube()
  turns = cube.rotations() else panic("a cube isn't round")

  // The noisy center is where two standard representatives meet.
  centers = [Rotation.from_axis_angle(x_axis, 0.3), Rotation.from_axis_angle(z_axis, pi / 4.0)]
  var rng = random.new(1)
  measurements = List.filled_by(count, at => {
    axis = any_vector(edit rng)
    error = Rotation.from_axis_angle(axis, if at % 2 == 0 { 0.0 } else { 0.02 * rng.float() })
    centers[at % 2].times(error).times(turns[rng.below(turns.size)])
  })

  groups = cube.groups(measurements, 0.01)
  if groups != [0, 1].map(first => List.filled_by(count / 2, at => first + 2 * at)) {
    Log.line("the {groups.size} groups aren't the two that were measured")
    return 1
  }

  for at, members in groups {
    average = cube.average(members.map(member => measurements[member])) else return 1
    miss = cube.distance(average.orientation, centers[at])
    if miss > 2e-4 {
      Log.line("the average of group {at} is {miss} radians from its center")
      return 1
    }
  }

  0
}
