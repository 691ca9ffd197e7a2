// What the large checks and the benchmark make their inputs from. The checks' expected answers
// depend on the order in which random numbers are drawn here.

import math { pi }
import orientations { Quaternion, Rotation, Symmetry, Vector }
import random
import vectors { vec3 }

pub const x_axis: Vector = vec3(1.0, 0.0, 0.0)
pub const z_axis: Vector = vec3(0.0, 0.0, 1.0)

pub fn cube() -> Symmetry {
  Symmetry.generated_by([x_axis, z_axis].map(axis => Rotation.from_axis_angle(axis, pi / 2.0)))
}

pub fn any_vector(edit rng: random.Rng) -> Vector { vec3(rng.normal(), rng.normal(), rng.normal()) }

// Every rotation is equally likely.
pub fn any_rotation(edit rng: random.Rng) -> Rotation {
  parts = Quaternion { w: rng.normal(), x: rng.normal(), y: rng.normal(), z: rng.normal() }
  Rotation.from_quaternion(parts)
}

// Returns readings that are spread evenly among some grains, each as any of its equivalents.
// `noise` is about each axis, in degrees.
pub fn scan(
  symmetry: Symmetry,
  count: Size,
  grains: Size,
  noise: F64,
  edit rng: random.Rng,
) -> List<Rotation> {
  turns = symmetry.rotations() else [Rotation.identity()]
  centers = List.filled_by(grains, _ => any_rotation(edit rng))
  List.filled_by(count, at => {
    axis = any_vector(edit rng)
    error = Rotation.from_axis_angle(axis, noise.to_radians() * axis.length())
    centers[at % grains].times(error).times(turns[rng.below(turns.size)])
  })
}
