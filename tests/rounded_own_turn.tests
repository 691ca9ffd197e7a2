// What README.md promises about an own turn's axis when the generators were rounded.

import orientations { Rotation, Symmetry, Vector }
import vectors { vec3 }
import ./samples { quaternion, turn, x_axis, z_axis }

// Returns the axis from no turn to 20° about (6, 1, 2), to three places.
fn example_axis(generators: [Rotation]) -> Vector {
  to = turn(vec3(6.0, 1.0, 2.0), 20.0)
  found = Symmetry.generated_by(generators).least_own_turn(Rotation.identity(), to)
  expect found.angle.to_degrees().round_to(9) == 20.0
  (found.axis else panic("the poses differ")).map(part => part.round_to(3))
}

// A six-sided prism whose half turn's axis is some way from x.
fn prism_spun_by(radians: F64) -> List<Rotation> {
  [turn(z_axis, 60.0), turn(vec3(radians.cos(), radians.sin(), 0.0), 180.0)]
}

test "six-place generators don't flip an axis" {
  flip = quaternion(0.0, 0.866025, 0.5, 0.0)
  generators: List<Rotation> = each(
    [turn(z_axis, 60.0), turn(x_axis, 180.0)],
    [quaternion(0.866025, 0.0, 0.0, 0.5), flip],
    [flip, quaternion(0.0, 1.0, 0.0, 0.0)],
    [quaternion(0.809017, 0.0, 0.309017, 0.5), quaternion(0.5, 0.5, 0.5, 0.5)],
  )

  expect example_axis(generators) == vec3(0.937, 0.156, 0.312)
}

test "a tilt that's plainly meant is kept" {
  expect example_axis(prism_spun_by(F64(1).to_radians())) == vec3(0.942, -0.123, -0.312)
}
